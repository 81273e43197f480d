import time { Date, DayNumber }

test "a date is read in the order that's given, and never guessed" {
  expect as_iso("1.2.2025", :dmy) == "2025-02-01" and as_iso("1.2.2025", :mdy) == "2025-01-02"
  expect as_iso("2025-1-2", :ymd) == "2025-01-02"
  expect as_iso("31/01/2025 9:05", :dmy) == "2025-01-31 09:05"
  expect as_iso("2025-01-31 9:05:00", :ymd) == "2025-01-31 09:05:00"
  expect as_iso("31/01/2025", none) == "31/01/2025" and as_iso("31/01/2025", :mdy) == "31/01/2025"
}

test "ISO dates keep their meaning and their spelling, in any order" {
  date = each("2025", "2025-01", "2025-01-02", "20250102", "2025-01-02 09:05", "2025-01-02T09:05Z")
  expect as_iso(date, each(DateOrder.all)) == date
}

test "what's impossible, or only nearly a date, is left as it is" {
  cell = each(
    "",
    "29/02/2025",
    "0/1/2025",
    "1/13/2025",
    "1/2/25",
    "1/2/02025",
    "001/2/2025",
    "+1/2/2025",
    "1/2",
    "1/2/2025/3",
    "1-2/2025",
    "1//2025",
    "2025/1/2",
    "1/2/2025 9",
    "1/2/2025 9:5",
    "1/2/2025 25:00",
    "1/2/2025 9:60",
    "1/2/2025 9:05 pm",
    "1/2/2025 9:05:3",
    "1/2/2025T09:05",
  )
  expect as_iso(cell, :dmy) == cell
}

test "every day reads back, however it's written" (number: DayNumber, is_padded: Bool) {
  date = Date.from_day_number(number)
  width = if is_padded { 2 } else { 1 }
  (year, month, day) = (date.year.zero_pad(4), date.month.zero_pad(width), date.day.zero_pad(width))
  for mark in ["/", ".", "-"] {
    expect as_iso("{day}{mark}{month}{mark}{year}", :dmy) == "{date}"
    expect as_iso("{month}{mark}{day}{mark}{year}", :mdy) == "{date}"
    expect as_iso("{year}{mark}{month}{mark}{day}", :ymd) == "{date}"
  }
}

fn written(date: Str) -> Text {
  days = written_days(date) else return "refused"
  "{days.first} to {days.last}"
}

test "a year or a month has all of its days" {
  expect written("2024") == "2024-01-01 to 2024-12-31"
  expect written("2024-02") == "2024-02-01 to 2024-02-29"
  expect written("9999") == "9999-01-01 to 9999-12-31"
  expect written(
    each("", "2025-13", "2025-02-29", "2025031", "2025-01-31T25:00", "2025-01 10:00", "2025-Q1")
  ) == "refused"
}

test "a timestamp belongs to the day that's written in it" {
  date = each(
    "2025-01-31",
    "20250131",
    "2025-031",
    "2025-W05-5",
    "2025-01-31T00:30+14:00",
    "2025-01-31 23:30 -12:00",
    "2025-01-31t24:00",
    "2025-01-31T23:59:60Z",
    "20250131T240000Z",
    "2025-01-31T23:59:59,9999999999",
  )
  expect written(date) == "2025-01-31 to 2025-01-31"
}

fn labels(date: Str) -> Text {
  day = Date.parse(date) else panic("not a day: {date}")
  Period.all.map(period => period.label(day)).join(" ")
}

test "periods are named as ISO names them, and a week by its Thursday's year" {
  expect labels("2025-03-09") == "2025-03-09 2025-W10 2025-03 2025-Q1 2025"
  expect labels("2024-12-30") == "2024-12-30 2025-W01 2024-12 2024-Q4 2024"
  expect labels("2027-01-03") == "2027-01-03 2026-W53 2027-01 2027-Q1 2027"
  expect labels("0987-04-01") == "0987-04-01 0987-W13 0987-04 0987-Q2 0987"
}

fn check_periods_from(start: Date) {
  var day = start
  for _ in 0..800 {
    next = day.plus_days(1) else return
    for period in Period.all {
      expect period.number(day) <= period.number(next)
      expect (period.number(day) == period.number(next))
        == (period.label(day) == period.label(next))
    }

    day = next
  }
}

test "a period's number rises just when its name changes" (number: DayNumber) {
  check_periods_from(Date.from_day_number(number))
}

test "a period's number rises just when its name changes, in the years 0 and 9999" {
  check_periods_from(Date { year: each(0, 9999), month: 1, day: 1 })
}

test "a date fits in the periods that are at least as long" {
  (date, shortest) =
    each(("2025-01-31T24:00", Period.day), ("2021-02", Period.month), ("2025", Period.year))
  days = written_days(date) else panic("it's a date")
  for period in Period.all {
    expect period.can_hold(days) == (Int(period) >= Int(shortest))
  }
}
