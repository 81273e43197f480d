// Reads the dates in a file.
import zone

// Milliseconds since 1970, and the nanoseconds beyond them.
pub type Instant = (Int, Int)

// ISO allows any number of digits in a fraction of a second, but the parser takes only nine.
fn to_the_nanosecond(date: Str) -> Text {
  (whole, some(rest)) = date.cut(if date.has(',') { ',' } else { '.' }) else return date
  digits = rest.bytes.find_where(byte => not byte.is_digit()) else rest.size
  "{whole}.{rest[..min(digits, 9)]}{rest[digits..]}"
}

// Only ISO dates, since 03/04/2025 may be in March or in April. A time with no offset counts as
// UTC.
pub fn instant_of(date: Str) -> Instant? {
  // ISO would read 1122024 as a day of the year 1122.
  if date.size == 7 and date.to_int() is not none { return none }
  parsed = try (zone.parse_iso8601(to_the_nanosecond(date))
    else zone.parse_iso8601("{date}-01")
    else zone.parse_iso8601("{date}-01-01"))
  local = parsed.local_time()
  (local.date.at(local.time).ms() - 1000 * (parsed.offset else 0), parsed.extra_nanos)
}

// Where the year, the month and the day are among a date's three numbers.
pub table DateOrder | year: Int | month: Int | day: Int {
  dmy               | 2         | 1          | 0
  mdy               | 2         | 0          | 1
  ymd               | 0         | 1          | 2
}

// Pads a number to `width` digits. It has to have at least `fewest` of its own.
fn padded(digits: Str, fewest: Int, width: Int) -> Text? {
  if not fewest <= digits.size <= width or digits.parse_digits(10) is none { return none }
  digits.pad_start(width, '0')
}

fn iso_time(clock: Str) -> Text? {
  match clock.split(':').list() {
    [hour, minute] => "{try padded(hour, 1, 2)}:{try padded(minute, 2, 2)}"
    [hour, minute, second] =>
      "{try padded(hour, 1, 2)}:{try padded(minute, 2, 2)}:{try padded(second, 2, 2)}"
    else => none
  }
}

fn DateOrder.rewrite(self, date: Str) -> Text? {
  (numbers, clock) = date.cut(' ')
  parts =
    numbers.split(if numbers.has('/') { '/' } else if numbers.has('.') { '.' } else { '-' }).list()
  if parts.size != 3 { return none }
  (year, month, day) = (parts[@year], parts[@month], parts[@day])
  var iso = "{try padded(year, 4, 4)}-{try padded(month, 1, 2)}-{try padded(day, 1, 2)}"
  if clock is some(written) { iso.add(" {try iso_time(written)}") }
  if instant_of(iso) is none { none } else { iso }
}

// A real date that's written in this order becomes an ISO one. Anything else is left as it is.
pub fn as_iso(cell: Str, order: DateOrder?) -> Text { order?.rewrite(cell) else cell }
