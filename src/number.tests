fn reading(text: Str, mark: DecimalMark = :point) -> Text {
  read_number(text, mark)?.label() else "refused"
}

test "plain numbers are read exactly" {
  expect reading("0") == "0" and reading("-0.0") == "0"
  expect reading("12.50") == "12.5"
  expect reading(".5") == "0.5" and reading("+5.") == "5"
  expect reading("-0.004") == "−0.004"
  expect reading("0.30000000000000004") == "0.30000000000000004"
  expect reading("9007199254740993") == "9,007,199,254,740,993"
  expect reading("1.5E3") == "1,500"
    and reading("1.25e-30") == "1.25e-30"
    and reading("2e+9") == "2e9"
}

test "so are amounts from a spreadsheet" {
  expect reading("$1,234.50") == "1,234.5"
  expect reading(each("-£3", "£-3", "(£3.00)", "−3", "-3 €", "-3%")) == "−3"
  expect reading("1.234,5 €", :comma) == "1,234.5"
}

test "what could be misread is refused" {
  expect reading(each("", "-", ".", "$", "e5", "1e", "--1", "-$-1", "(-1)", "1 2", "1.2.3"))
    == "refused"
  expect reading(each("1,5", "0,500", "1,2345", ",100", "1.000,5", "NaN", "inf", "0x10", "1_000"))
    == "refused"
  expect reading(each("2024-01", "1e999999999", "1e-9223372036854775808")) == "refused"
  expect reading("1.5", :comma) == "refused"
}

type Exponent = Int where -30 <= it <= 30

test "a label reads back as the same number" (digits: Int, exponent: Exponent) {
  number = Number { digits: Integer.from_int(digits), exponent }
  expect read_number(number.label(), :point)?.in_units(-60) == number.in_units(-60)
}

test "no text makes the reader panic" (text: Text, mark: DecimalMark) {
  _ = read_number(text, mark)
}
