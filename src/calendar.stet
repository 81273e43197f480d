// Reads the dates in a file.
import zone

// Milliseconds since 1970, and the nanoseconds beyond them.
pub type Instant = (Int, Int)

// ISO allows any number of digits in a fraction of a second, but the parser takes only nine.
fn to_the_nanosecond(date: Str) -> Text {
  (whole, some(rest)) = date.cut(if date.has(',') { ',' } else { '.' }) else return date
  digits = rest.bytes.find_where(byte => not byte.is_digit()) else rest.size
  "{whole}.{rest[..min(digits, 9)]}{rest[digits..]}"
}

// Only ISO dates, since 03/04/2025 may be in March or in April. A time with no offset counts as
// UTC.
pub fn instant_of(date: Str) -> Instant? {
  // ISO would read 1122024 as a day of the year 1122.
  if date.size == 7 and date.to_int() is not none { return none }
  parsed = try (zone.parse_iso8601(to_the_nanosecond(date))
    else zone.parse_iso8601("{date}-01")
    else zone.parse_iso8601("{date}-01-01"))
  local = parsed.local_time()
  (local.date.at(local.time).ms() - 1000 * (parsed.offset else 0), parsed.extra_nanos)
}
