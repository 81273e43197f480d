test "ISO dates are put in order, and other dates stay as they are unless they're newest first" {
  (early, late) = each(
    ("2024", "2025"),
    ("2024-09", "2024-10"),
    ("2024-09-30", "2024-10-01"),
    ("2024-09-30 09:00:00", "2024-09-30 10:00:00"),
    ("2024-09-30T12:00:00+05:00", "2024-09-30T10:00:00Z"),
    ("2025-01-01T10:00", "2025-01-02T10:00"),
    ("2025-01-01 10:00", "2025-01-01 10:01"),
    ("2025-01-01T12:00+05:00", "2025-01-01T10:00Z"),
    ("2025-01-01T10:00Z", "2025-01-01T06:00-0500"),
    ("2025-01-01T09", "2025-01-01T10"),
    ("2025-01-01t10:00:00z", "2025-01-01t11:00z"),
    ("2025-01-01T10:00:00.0001", "2025-01-01T10:00:00.0002"),
    ("2025-01-01T10:00:00.000000001Z", "2025-01-01T10:00:00.000000002Z"),
    ("2025-01-01T10:00:00.1000000000", "2025-01-01T10:00:00.2000000000Z"),
    ("20241231", "20250101"),
    ("20250101T090000Z", "20250101T100000Z"),
    ("2025-01", "2025-01-01T00:01"),
    ("0001", "9999-12-31T23:59"),
  )
  expect reading("date,a,b,c\n{late},4,5,6\n{early},1,2,3")
    == "a b c | {early}: 1 2 3 | {late}: 4 5 6"

  text = "date,a,b,c\n2/1/25,4,5,6\n1/1/25,1,2,3"
  expect reading(text) == "a b c | 2/1/25: 4 5 6 | 1/1/25: 1 2 3"
  expect reading(text, Choice { is_newest_first: true }) == "a b c | 1/1/25: 1 2 3 | 2/1/25: 4 5 6"
}

test "dates that only look like ISO ones keep the file's order" {
  (one, other) = each(
    ("1122024", "1012025"),  // These are the first of December and of January, without a zero.
    ("01122024", "01012025"),
    ("2025-02-30", "2025-01-01"),
    ("2025-01-02T25:00", "2025-01-01T10:00"),
    ("2025-01-02", ""),
  )
  expect reading("date,a,b,c\n{one},1,2,3\n{other},4,5,6")
    == "a b c | {one}: 1 2 3 | {other}: 4 5 6"
}

test "a fraction of a second is sorted, whatever its mark and its length" {
  (mark, zeros) = (each(".", ","), "0".repeat(each(0..12)))
  (early, late) = ("2025-01-01T10:00:00{mark}1{zeros}", "2025-01-01T10:00:00{mark}2{zeros}")
  expect reading("date;a;b;c\n{late};4;5;6\n{early};1;2;3")
    == "a b c | {early}: 1 2 3 | {late}: 4 5 6"
}

test "timestamps in any mix of styles are sorted, and equal ones turn only with the whole file" (
  stamps: List<Stamp>,
  is_newest_first: Bool,
) {
  if stamps.size < 2 { return }
  var text = "date,a,b,c\n", order = List.filled_by(stamps.size, index => index)
  for index, stamp in stamps { text.add("{stamp.written()},{index},0,0\n") }
  hours = stamps.map(stamp => stamp.hour)
  only_falls = hours.reversed().is_sorted() and hours[hours.size - 1] < hours[0]
  if is_newest_first or only_falls { order.reverse() }
  rows = order.sorted_by(i => stamps[i].hour).map(i => "{stamps[i].written()}: {i} 0 0")
  expect reading(text, Choice { is_newest_first }) == "a b c | {rows.join(" | ")}"
}

type MonthOfYear = Int where 1 <= it <= 4

// Each way in which the dates' column is found: by its name, by its dates, and in place of Time.
table Layout | header: Str  | before: Str {
  by_name    | "Who,Date"   | "Al"
  by_dates   | "Who,Billed" | "Al"
  amounts    | "Day,Billed" | "1500"
  clock      | "Time,Day"   | "08:00"
  own_dates  | "Day,Time"   | "2020-01-01"
  no_header  | "7,DATE"     | "7"
}

test "dates in a given order count as ISO ones in every rule" (
  rows: List<(DayOfMonth, MonthOfYear, Bool)>,
  layout: Layout,
  is_newest_first: Bool,
) {
  (ordered, iso) = (Choice { is_newest_first, order: :dmy }, Choice { is_newest_first })
  names = if layout == :no_header { "1,2,3" } else { "a,b,c" }
  var written = "{layout.header.replace("DATE", "9/2/2025")},{names}"
  var plain = "{layout.header.replace("DATE", "2025-02-09")},{names}"
  for index, (day, month, is_padded) in rows {
    zero = if is_padded { "0" } else { "" }
    written.add("\n{layout.before},{zero}{day}/{month}/2025,{index},0,0")
    plain.add("\n{layout.before},2025-0{month}-0{day},{index},0,0")
  }

  // Where the dates repeat too often to be found, some other text is refused either way.
  expect reading(written, ordered) == reading(plain, ordered)
  if not reading(plain, ordered).starts_with("line 2: ") {
    expect reading(written, ordered) == reading(plain, iso)
  }
}
