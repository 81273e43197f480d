import ./examples { rows_of, sheet_of }
import ./number { read_number }

fn labels(triples: [(Int, Int, Int)], exponent: Int = 0) -> Text {
  Scale(sheet_of(rows_of(triples), exponent)).ticks().map(tick => copy tick.label).join(" ")
}

test "ticks are round numbers" {
  expect labels([(23, 50, 141), (30, 60, 90)]) == "20 40 60 80 100 120 140 160"
  expect labels([(-12, 0, 7), (1, 2, 3)], exponent: -2) == "−0.15 −0.1 −0.05 0 0.05 0.1"
  expect labels([(5, 5, 5), (5, 5, 5)]) == "4 5 6"
}

test "each value is where the labels say" (one: (Int, Int, Int), other: (Int, Int, Int)) {
  sheet = sheet_of(rows_of([one, other]))
  scale = Scale(sheet)
  ticks = scale.ticks()
  marks = ticks.map(
    tick => read_number(tick.label, :point)?.in_units(0) else panic("a label is a number")
  )
  (low, high) = (marks[0], marks[marks.size - 1])
  expect 2 <= ticks.size <= 9
  for index, tick in ticks {
    expect marks[index].sub(low).divide_to_float(high.sub(low)) == tick.position
  }

  for values in sheet.rows {
    for dog in Dog.all {
      position = scale.position(values.of(dog))
      expect 0.0 <= position <= 1.0
      expect values.of(dog).sub(low).divide_to_float(high.sub(low)) == position
    }
  }
}
