import ./braid { Values }
import ./examples { rows_of, sheet_of }
import ./number { read_number }

fn labels(
  triples: [(Int, Int, Int)],
  exponent: Int = 0,
  divisor: Int = 1,
  kind: ScaleKind = :linear,
) -> Text {
  sheet = Sheet { ..sheet_of(rows_of(triples), exponent), divisor: Integer.from_int(divisor) }
  Scale(sheet, kind).ticks().map(tick => copy tick.label).join(" ")
}

test "ticks are round numbers" {
  expect labels([(23, 50, 141), (30, 60, 90)]) == "20 40 60 80 100 120 140 160"
  expect labels([(-12, 0, 7), (1, 2, 3)], exponent: -2) == "−0.15 −0.1 −0.05 0 0.05 0.1"
  expect labels([(5, 5, 5), (5, 5, 5)]) == "4 5 6"
}

test "ticks are round numbers for fractions, even equal ones" {
  expect labels([(100, 200, 400), (100, 200, 500)], -2, divisor: 3)
    == "0.2 0.4 0.6 0.8 1 1.2 1.4 1.6 1.8"
  expect labels([(100, 100, 100), (100, 100, 100)], -2, divisor: 3) == "0.32 0.33 0.34"
}

test "each value is where the labels say" (one: (Int, Int, Int), other: (Int, Int, Int)) {
  check_positions(sheet_of(rows_of([one, other])))
}

test "each fraction is where the labels say, unrounded" (
  one: (Int, Int, Int),
  other: (Int, Int, Int),
  parts: u16,
) {
  check_positions(Sheet {
    ..sheet_of(rows_of([one, other])),
    divisor: Integer.from_int(Int(parts) + 1),
  })
}

fn check_positions(sheet: Sheet) {
  scale = Scale(sheet)
  ticks = scale.ticks()
  marks = ticks.map(
    tick => read_number(tick.label, :point)?.in_units(0).mul(sheet.divisor)
      else panic("a label is a number")
  )
  (low, high) = (marks[0], marks[marks.size - 1])
  expect 2 <= ticks.size <= 9
  for index, tick in ticks {
    expect marks[index].sub(low).divide_to_float(high.sub(low)) == tick.position
  }

  for values in sheet.rows {
    for dog in Dog.all {
      position = scale.position(values.of(dog))
      expect 0.0 <= position <= 1.0
      expect values.of(dog).sub(low).divide_to_float(high.sub(low)) == position
    }
  }
}

fn log_labels(low: Int, high: Int, exponent: Int = 0, divisor: Int = 1) -> Text {
  labels([(high, high, high), (high, low, high)], exponent, divisor, :log)
}

test "a logarithmic scale marks each round number between the nearest ones outside the values" {
  expect log_labels(24, 1210) == "20 50 100 200 500 1,000 2,000"
  expect log_labels(20, 2000) == "20 50 100 200 500 1,000 2,000"
  expect log_labels(19, 2001) == "10 20 50 100 200 500 1,000 2,000 5,000"
  expect log_labels(4, 30, exponent: -3) == "0.002 0.005 0.01 0.02 0.05"
}

test "a logarithmic scale takes in one more round number on each side, only if its ends would be the same" {
  expect log_labels(50, 50) == "20 50 100"
  expect log_labels(30, 30) == "20 50"
  expect log_labels(50, 51) == "50 100"
}

test "a logarithmic scale's marks may be finer than the values are written" {
  expect log_labels(1, 1) == "0.5 1 2"
  expect log_labels(1, 2, divisor: 300) == "0.002 0.005 0.01"
}

test "with more than nine round numbers, a logarithmic scale marks evenly spaced powers of ten" {
  expect log_labels(1, 1000) == "1 10 100 1,000"
  expect log_labels(2, 2000) == "10 100 1,000"
  expect log_labels(1, 100_000_000, exponent: -4) == "0.0001 0.001 0.01 0.1 1 10 100 1,000 10,000"
  expect log_labels(1, 1_000_000_000, exponent: -3) == "0.01 1 100 10,000 1,000,000"
}

test "a logarithmic scale gives way to the linear one if any value is zero or less" {
  triples = [(5, 60, 700), (5, each(0, -1), 700)]
  expect labels(triples, kind: :log) == labels(triples)
}

// `digits` × 10 ^ `zeros`, so that one can be more times another than a float can hold.
data Positive { digits: u8, zeros: Zeros }
type Zeros = Int where 0 <= it <= 700

fn Positive.integer(self) -> Integer { power_of_ten(@zeros).mul_int(Int(@digits) + 1) }
fn Positive.logarithm(self) -> F64 { (F64(@digits) + 1.0).log10() + F64(@zeros) }

fn logarithm_of(label: Str) -> F64 {
  (digits, exponent) = label.replace(",", "").cut('e')
  (digits.to_float() else panic("a label is a number")).log10()
    + ((exponent else "0").to_float() else panic("an exponent is a number"))
}

test "on a logarithmic scale, equal distances are equal ratios, for marks and values of any size" (
  values: [Positive; 3],
  places: Zeros,
  parts: u16,
) {
  row = Values {
    first: values[0].integer(),
    second: values[1].integer(),
    third: values[2].integer(),
  }

  sheet = Sheet {
    ..sheet_of([copy row, copy row], -places),
    divisor: Integer.from_int(Int(parts) + 1),
  }

  scale = Scale(sheet, :log)
  marks = scale.ticks().map(tick => (tick.position, logarithm_of(tick.label)))
  expect 2 <= marks.size <= 9

  (left, low) = marks[0]
  (right, high) = marks[marks.size - 1]
  unit = -F64(places) - (F64(parts) + 1.0).log10()
  dogs = Dog.all.map(dog => (scale.position(row.of(dog)), values[Int(dog)].logarithm() + unit))
  for (position, logarithm) in marks + dogs {
    expect 0.0 <= position <= 1.0
    expect position.is_near(left + (right - left) * (logarithm - low) / (high - low), 1e-9)
  }
}
