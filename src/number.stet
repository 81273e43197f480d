// Reads numbers as people write them, without rounding.
import big { Integer }

// `digits` × 10 ^ `exponent`.
pub data Number { digits: Integer, exponent: Int }

pub type DecimalMark = point | comma

// A float's exponents stop here, so no program writes more. It keeps 1e999999999 from filling
// memory.
const max_exponent = 324

const currencies: [Str; 5] = ["$", "£", "€", "¥", "₹"]

pub fn power_of_ten(exponent: Size) -> Integer { Integer.from_int(10).pow(exponent) }

// This number as a count of 10 ^ `exponent`.
pub fn Number.in_units(self, exponent: Int) -> Integer {
  require exponent <= @exponent

  if exponent == @exponent { @digits } else { @digits.mul(power_of_ten(@exponent - exponent)) }
}

fn is_digits(text: Str) -> Bool { text.bytes.all(byte => byte.is_digit()) }

fn without_unit(text: Str) -> Str {
  for currency in currencies {
    if text.strip_prefix(currency) is some(rest) { return rest.trim() }
    if text.strip_suffix(currency) is some(rest) { return rest.trim() }
  }

  text.trim_suffix("%").trim()
}

// What the numbers in a column have shown of their unit so far.
pub data Unit { sign: Text? = none, has_bare_number: Bool = false }

// Takes in a number and the text that it was read from. Returns false if they can't all be in one
// unit. Beside a percentage, a bare 0.45 may mean 45%, but zero is the same either way.
pub fn Unit.admit(edit self, text: Str, number: Number) -> Bool {
  sign: Str? = if text.has('%') {
    "%"
  } else {
    currencies.first_where(currency => text.contains(currency))
  }

  if sign is some(new) {
    if @sign is some(known) and known != new { return false }
    @sign = new
  } else if not number.digits.is_zero() {
    @has_bare_number = true
  }

  not (@has_bare_number and @sign == "%")
}

// Returns whether the sign is a minus, and what follows it.
fn split_sign(text: Str) -> (Bool, Str)? {
  if (text.strip_prefix("-") else text.strip_prefix("−")) is some(rest) { return (true, rest) }
  (false, try text.strip_prefix("+"))
}

// Thousands have to be in threes, or 1,5 would be read as fifteen.
fn without_grouping(whole: Str, separator: Str) -> Text? {
  groups = whole.split_text(separator).list()
  if groups.size <= 1 { return whole }
  if not 1 <= groups[0].size <= 3 or groups[0].starts_with("0") { return none }
  if groups[1..].any(group => group.size != 3) { return none }
  groups.join("")
}

fn read_unsigned(text: Str, mark: DecimalMark) -> Number? {
  lower = text.lower_ascii()
  (plain, exponent_text) = lower.cut('e')
  exponent = try (exponent_text else "0").to_int()
  if not -max_exponent <= exponent <= max_exponent { return none }

  (grouped, after_mark) = if mark == :point { plain.cut('.') } else { plain.cut(',') }
  fraction = after_mark else ""
  digits = try without_grouping(grouped, if mark == :point { "," } else { "." }) + fraction
  if not is_digits(digits) { return none }
  Number { digits: try Integer.parse_decimal(digits), exponent: exponent - fraction.size }
}

fn Number.negated_if(self, is_negative: Bool) -> Number {
  if is_negative { Number { ..self, digits: @digits.neg() } } else { self }
}

fn inside_brackets(text: Str) -> Str? { text.strip_prefix("(")?.strip_suffix(")") }

// Accepts a sign or an accountant's brackets, a currency or percent sign on either side of those,
// thousands and an exponent.
pub fn read_number(text: Str, mark: DecimalMark) -> Number? {
  // Whole columns of words are tried as numbers, so they're turned away at once.
  if not text.bytes.any(byte => byte.is_digit()) { return none }
  if inside_brackets(text) is some(owed) {
    return (try read_unsigned(without_unit(owed), mark)).negated_if(true)
  }

  if split_sign(text) is some((is_negative, rest)) {
    return (try read_unsigned(without_unit(rest), mark)).negated_if(is_negative)
  }

  bare = without_unit(text)
  if inside_brackets(bare) is some(owed) {
    return (try read_unsigned(owed.trim(), mark)).negated_if(true)
  }

  (is_negative, rest) = split_sign(bare) else (false, bare)
  (try read_unsigned(rest, mark)).negated_if(is_negative)
}

fn Number.without_trailing_zeros(self) -> (Text, Int) {
  all = @digits.magnitude.decimal()
  var size = all.size
  while size > 1 and all[size - 1] == '0' { size -= 1 }
  (all[..size], @exponent + all.size - size)
}

// A number takes an exponent if it would need more zeros than this.
const max_zeros = 7

pub fn Number.label(self) -> Text {
  if @digits.is_zero() { return "0" }
  (digits, exponent) = @without_trailing_zeros()
  sign = if @digits.negative { "−" } else { "" }
  whole_size = digits.size + exponent
  if exponent > max_zeros or -whole_size >= max_zeros {
    point = if digits.size > 1 { "." } else { "" }
    return "{sign}{digits[..1]}{point}{digits[1..]}e{whole_size - 1}"
  }

  if exponent >= 0 { return sign + (digits + "0".repeat(exponent)).with_commas() }
  if whole_size <= 0 { return "{sign}0.{"0".repeat(-whole_size)}{digits}" }
  "{sign}{digits[..whole_size].with_commas()}.{digits[whole_size..]}"
}
