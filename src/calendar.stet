// Reads the dates in a file, and knows which spans and periods they are in.
import time { Date }
import zone

// Milliseconds since 1970, and the nanoseconds beyond them.
pub type Instant = (Int, Int)

// ISO allows any number of digits in a fraction of a second, but the parser takes only nine.
fn to_the_nanosecond(date: Str) -> Text {
  (whole, some(rest)) = date.cut(if date.has(',') { ',' } else { '.' }) else return date
  digits = rest.bytes.find_where(byte => not byte.is_digit()) else rest.size
  "{whole}.{rest[..min(digits, 9)]}{rest[digits..]}"
}

// Only ISO dates, since 03/04/2025 may be in March or in April. A time with no offset counts as
// UTC.
pub fn instant_of(date: Str) -> Instant? {
  // Whole columns of words are tried as dates, so they're spared the parser.
  if not date.bytes.any(byte => byte.is_digit()) { return none }

  // ISO would read 1122024 as a day of the year 1122.
  if date.size == 7 and date.to_int() is not none { return none }
  parsed = try (zone.parse_iso8601(to_the_nanosecond(date))
    else zone.parse_iso8601("{date}-01")
    else zone.parse_iso8601("{date}-01-01"))
  local = parsed.local_time()
  (local.date.at(local.time).ms() - 1000 * (parsed.offset else 0), parsed.extra_nanos)
}

// Where the year, the month and the day are among a date's three numbers.
pub table DateOrder | year: Int | month: Int | day: Int {
  dmy               | 2         | 1          | 0
  mdy               | 2         | 0          | 1
  ymd               | 0         | 1          | 2
}

// Pads a number to `width` digits. It has to have at least `fewest` of its own.
fn padded(digits: Str, fewest: Int, width: Int) -> Text? {
  if not fewest <= digits.size <= width or digits.parse_digits(10) is none { return none }
  digits.pad_start(width, '0')
}

fn iso_time(clock: Str) -> Text? {
  match clock.split(':').list() {
    [hour, minute] => "{try padded(hour, 1, 2)}:{try padded(minute, 2, 2)}"
    [hour, minute, second] =>
      "{try padded(hour, 1, 2)}:{try padded(minute, 2, 2)}:{try padded(second, 2, 2)}"
    else => none
  }
}

fn DateOrder.rewrite(self, date: Str) -> Text? {
  (numbers, clock) = date.cut(' ')
  parts =
    numbers.split(if numbers.has('/') { '/' } else if numbers.has('.') { '.' } else { '-' }).list()
  if parts.size != 3 { return none }
  (year, month, day) = (parts[@year], parts[@month], parts[@day])
  var iso = "{try padded(year, 4, 4)}-{try padded(month, 1, 2)}-{try padded(day, 1, 2)}"
  if clock is some(written) { iso.add(" {try iso_time(written)}") }
  if instant_of(iso) is none { none } else { iso }
}

// A real date that's written in this order becomes an ISO one. Anything else is left as it is.
pub fn as_iso(cell: Str, order: DateOrder?) -> Text { order?.rewrite(cell) else cell }

// A run of whole days, including both ends. It's empty if they're the wrong way round.
pub data Days { first: Date, last: Date }

pub fn Days.is_within(self, span: Days) -> Bool { span.first <= @first and @last <= span.last }

fn without_time(date: Str) -> Str { date[..date.find_in(ascii_set("Tt ")) else date.size] }

fn day_of(date: Str) -> Date? { zone.parse_iso8601(date)?.local_time().date }

// A timestamp's day is the one that's written in it. Its instant may be in another, because of its
// offset, or because the time is 24:00 or a leap second.
pub fn written_days(iso: Str) -> Days? {
  if instant_of(iso) is none { return none }
  date = without_time(iso)
  if day_of(date) is some(day) { return Days { first: day, last: day } }
  if day_of("{date}-01") is some(first) {
    return Days { first, last: first.year_month().last_day() }
  }

  Days { first: try day_of("{date}-01-01"), last: try day_of("{date}-12-31") }
}

pub type Limit = Text
  where without_time(it) == it and written_days(it) is not none,
    "must be a real ISO year, month or day, such as 2025, 2025-03 or 2025-03-09"

// From the start of one to the end of the other. It's none if neither is given.
pub fn span_of(from: Limit?, to: Limit?) -> Days? {
  if from is none and to is none { return none }
  start = written_days(from else "0000") else panic("a limit is a date")
  end = written_days(to else "9999") else panic("a limit is a date")
  Days { first: start.first, last: end.last }
}

pub table Period | adjective: Str {
  day            | "daily"
  week           | "weekly"
  month          | "monthly"
  quarter        | "quarterly"
  year           | "yearly"
}

// Which one this date is in. Later ones have higher numbers.
pub fn Period.number(self, date: Date) -> Int {
  match self {
    :day => date.day_number()
    :week => date.day_number() - date.weekday()
    :month => 12 * date.year + date.month
    :quarter => 4 * date.year + (date.month - 1) / 3
    :year => date.year
  }
}

pub fn Period.can_hold(self, days: Days) -> Bool { @number(days.first) == @number(days.last) }

// The name of the one that this date is in.
pub fn Period.label(self, date: Date) -> Text {
  match self {
    :day => "{date}"
    :week => {
      (year, week) = date.iso_week()
      "{year.zero_pad(4)}-W{week.zero_pad(2)}"
    }
    :month => "{date.year_month()}"
    :quarter => "{date.year.zero_pad(4)}-Q{(date.month + 2) / 3}"
    :year => date.year.zero_pad(4)
  }
}
