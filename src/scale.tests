import ./examples { rows_of, sheet_of }
import ./number { read_number }

fn labels(triples: [(Int, Int, Int)], exponent: Int = 0, divisor: Int = 1) -> Text {
  sheet = Sheet { ..sheet_of(rows_of(triples), exponent), divisor: Integer.from_int(divisor) }
  Scale(sheet).ticks().map(tick => copy tick.label).join(" ")
}

test "ticks are round numbers" {
  expect labels([(23, 50, 141), (30, 60, 90)]) == "20 40 60 80 100 120 140 160"
  expect labels([(-12, 0, 7), (1, 2, 3)], exponent: -2) == "−0.15 −0.1 −0.05 0 0.05 0.1"
  expect labels([(5, 5, 5), (5, 5, 5)]) == "4 5 6"
}

test "so they are for fractions, even equal ones" {
  expect labels([(100, 200, 400), (100, 200, 500)], -2, divisor: 3)
    == "0.2 0.4 0.6 0.8 1 1.2 1.4 1.6 1.8"
  expect labels([(100, 100, 100), (100, 100, 100)], -2, divisor: 3) == "0.32 0.33 0.34"
}

test "each value is where the labels say" (one: (Int, Int, Int), other: (Int, Int, Int)) {
  check_positions(sheet_of(rows_of([one, other])))
}

test "so is each fraction, unrounded" (one: (Int, Int, Int), other: (Int, Int, Int), parts: u16) {
  check_positions(Sheet {
    ..sheet_of(rows_of([one, other])),
    divisor: Integer.from_int(Int(parts) + 1),
  })
}

fn check_positions(sheet: Sheet) {
  scale = Scale(sheet)
  ticks = scale.ticks()
  marks = ticks.map(
    tick => read_number(tick.label, :point)?.in_units(0).mul(sheet.divisor)
      else panic("a label is a number")
  )
  (low, high) = (marks[0], marks[marks.size - 1])
  expect 2 <= ticks.size <= 9
  for index, tick in ticks {
    expect marks[index].sub(low).divide_to_float(high.sub(low)) == tick.position
  }

  for values in sheet.rows {
    for dog in Dog.all {
      position = scale.position(values.of(dog))
      expect 0.0 <= position <= 1.0
      expect values.of(dog).sub(low).divide_to_float(high.sub(low)) == position
    }
  }
}
