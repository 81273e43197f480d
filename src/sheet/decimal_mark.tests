test "with semicolons, the point is the decimal mark until a chosen cell has a comma" {
  expect reading("t;a;b;c\n1,5;1.200;2;3\n2;4;5;6.5") == "a b c | 1,5: 1.2 2 3 | 2: 4 5 6.5"
  expect reading("t;a;b;c\n1;1.200;2;3\n2;4;5;6,5") == "a b c | 1: 1,200 2 3 | 2: 4 5 6.5"
  expect reading("t;a;b;c\n1;1.5;2;3\n2;4;5;6,5") == "line 2: \"1.5\" under a isn't a number"
}

test "a German 1.200 isn't taken for 1.2" {
  text = "Monat;Miete;Gas;Strom\n2025-01;1.200;900;300\n2025-02;950;900;300"
  expect reading(text)
    == "line 2: \"1.200\" under Miete can be read in two ways. Add --decimal point or --decimal comma"
  expect reading(text, Choice { mark: :comma })
    == "Miete Gas Strom | 2025-01: 1,200 900 300 | 2025-02: 950 900 300"
}

test "between commas, the point is the decimal mark unless the other is asked for" {
  text = "a,b,c\n1.200,\"1,200\",3\n4,5,6"
  expect reading(text) == "a b c | row 1: 1.2 1,200 3 | row 2: 4 5 6"
  expect reading(text, Choice { mark: :comma }) == "a b c | row 1: 1,200 1.2 3 | row 2: 4 5 6"
}

// A number with up to three decimal places, which can look like thousands.
data Quantity { digits: Digits, places: Places, is_grouped: Bool }
type Digits = Int where 0 <= it <= 2500
type Places = Int where 0 <= it <= 3

fn Quantity.thousandths(self) -> Int { @digits * 10.pow(3 - @places) }

fn Quantity.written(self, mark: DecimalMark) -> Text {
  (point, between) = if mark == :point { (".", ",") } else { (",", ".") }
  unit = 10.pow(@places)
  whole = (@digits / unit).with_commas().replace(",", if @is_grouped { between } else { "" })
  if @places == 0 { whole } else { "{whole}{point}{(@digits % unit).zero_pad(@places)}" }
}

test "whichever mark a file uses, its numbers are read as they were meant, or refused until it's named" (
  one: Quantity,
  other: Quantity,
  mark: DecimalMark,
) {
  text =
    "a;b;c\n{one.written(mark)};0;0\n0;0;{other.written(mark)}".replace(";", each(";", "\t", "|"))
  choice = Choice { columns: ["a", "b", "c"] }
  sheet = read_sheet(text, choice) catch _ { read_sheet(text, Choice { ..choice, mark }) }
  expect sheet.value(0, :first).in_units(-3).to_int() == one.thousandths()
  expect sheet.value(1, :third).in_units(-3).to_int() == other.thousandths()
}
