fn reading(text: Str, mark: DecimalMark = :point) -> Text {
  read_number(text, mark)?.label() else "refused"
}

test "plain numbers are read exactly" {
  expect reading("0") == "0" and reading("-0.0") == "0"
  expect reading("12.50") == "12.5"
  expect reading(".5") == "0.5" and reading("+5.") == "5"
  expect reading("-0.004") == "−0.004"
  expect reading("0.30000000000000004") == "0.30000000000000004"
  expect reading("9007199254740993") == "9,007,199,254,740,993"
  expect reading("1.5E3") == "1,500"
    and reading("1.25e-30") == "1.25e-30"
    and reading("2e+9") == "2e9"
}

test "amounts from a spreadsheet are read exactly" {
  expect reading("$1,234.50") == "1,234.5"
  expect reading(each("-£3", "£-3", "(£3.00)", "−3", "-3 €", "-3%")) == "−3"
  expect reading("1.234,5 €", :comma) == "1,234.5"
}

test "what could be misread is refused" {
  expect reading(each("", "-", ".", "$", "e5", "1e", "--1", "-$-1", "(-1)", "1 2", "1.2.3"))
    == "refused"
  expect reading(each("1,5", "0,500", "1,2345", ",100", "1.000,5", "NaN", "inf", "0x10", "1_000"))
    == "refused"
  expect reading(each("2024-01", "1e999999999", "1e-9223372036854775808")) == "refused"
  expect reading("1.5", :comma) == "refused"
}

// What can be put around an amount.
table Sign       | before: Str | after: Str {
  dollar         | "$"         | ""
  spaced_dollar  | "$ "        | ""
  pound          | "£"         | ""
  rupee          | "₹ "        | ""
  euro           | ""          | "€"
  spaced_euro    | ""          | " €"
  yen            | ""          | "¥"
  percent        | ""          | "%"
  spaced_percent | ""          | " %"
}

fn Sign.around(self, text: Str) -> Text { "{@before}{text}{@after}" }

// Together they make amounts in each notation, and many things that aren't amounts.
table Piece | written: Str {
  digit     | "2"
  thousands | "500"
  point     | "."
  comma     | ","
  exponent  | "e"
  minus     | "-"
  open      | "("
  close     | ")"
}

test "moving a sign out of the brackets never changes a value, or a refusal" (
  pieces: [Piece?; 5],
  sign: Sign,
  mark: DecimalMark,
) {
  amount = pieces.filter_map(piece => piece).map(piece => copy piece.written).join("")
  expect read_number(sign.around("({amount})"), mark)
    == read_number("({sign.around(amount)})", mark)
}

test "brackets make an amount negative, and allow one sign and no minus" {
  (sign, other, minus) = (each(Sign.all), each(Sign.all), each("-", "−", "+"))
  expect reading(sign.around("(20.00)")) == "−20"
  expect reading(sign.around("(1.234,5)"), :comma) == "−1,234.5"
  for text in [
    sign.around("({other.around("20")})"),
    sign.around(other.around("(20)")),
    sign.around("({minus}20)"),
    sign.around("{minus}(20)"),
    minus + sign.around("(20)"),
    sign.around(minus),
    sign.around("({minus})"),
  ] {
    expect reading(text) == "refused"
  }
}

type Exponent = Int where -30 <= it <= 30

test "a label reads back as the same number" (digits: Int, exponent: Exponent) {
  number = Number { digits: Integer.from_int(digits), exponent }
  expect read_number(number.label(), :point)?.in_units(-60) == number.in_units(-60)
}

test "no text makes the reader panic" (text: Text, mark: DecimalMark) {
  _ = read_number(text, mark)
}
