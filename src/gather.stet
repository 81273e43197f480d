// Makes one step of each period, without rounding.
import big { Integer }
import time { Date }
import ./braid { Dog, Values }
import ./calendar { Period }

// `extra_places` is how many more decimals it's written with than the cells have.
pub table Measure | plural: Str   | extra_places: Int {
  mean            | "means"       | 2
  sum             | "sums"        | 0
  last            | "last values" | 0
}

pub data Gathering { period: Period, measure: Measure }

pub fn Gathering.description(self) -> Text { "{@period.adjective} {@measure.plural}" }

// A cell for each dog, which may be missing. All rows count in the same unit.
pub data Row { day: Date, cells: [Integer?; 3] }

// In calendar order. Within a period, the rows keep their own.
fn by_period(rows: [Row], period: Period) -> List<List<Row>> {
  // A group is all of one period's rows, and no others.
  claim every group in result {
    group.size > 0
      and group == rows.filter(row => period.number(row.day) == period.number(group[0].day))
  }

  // Every row's period has a group, and none has two.
  claim every row in rows {
    any group in result { period.number(group[0].day) == period.number(row.day) }
  }

  claim every at in 1..result.size {
    period.number(result[at - 1][0].day) < period.number(result[at][0].day)
  }

  groups = rows.group_by(row => period.number(row.day))
  groups.keys().sorted().map(number => copy groups.get(number) else panic("it's one of the keys"))
}

data Fraction { numerator: Integer, denominator: Int } where denominator > 0

spec fn filled_cells(rows: [Row], dog: Dog) -> [Int] {
  rows.filter_map(row => row.cells[Int(dog)]?.value())
}

// Whether `numerator` / `denominator` is exactly this measure of the cells.
spec fn is_exact(measure: Measure, cells: [Int], numerator: Int, denominator: Int) -> Bool {
  cells.size > 0 and match measure {
    :mean => numerator * cells.size == cells.sum() * denominator
    :sum => numerator == cells.sum() * denominator
    :last => numerator == cells[cells.size - 1] * denominator
  }
}

// Returns none if none of the dog's cells is filled.
fn Measure.of(self, rows: [Row], dog: Dog) -> Fraction? {
  claim (result is none) == (filled_cells(rows, dog).size == 0)
  claim if result is some(value) {
    is_exact(self, filled_cells(rows, dog), value.numerator.value(), value.denominator)
  }

  var total = Integer.from_int(0), count = 0
  for at, row in rows {
    invariant count == filled_cells(rows[..at], dog).size
    invariant total.value()
      == if self == :last {
        filled_cells(rows[..at], dog).last() else 0
      } else {
        filled_cells(rows[..at], dog).sum()
      }

    cell = row.cells[Int(dog)] else continue
    total = if self == :last { copy cell } else { total.add(cell) }
    count += 1
  }

  if count == 0 { return none }
  Fraction { numerator: total, denominator: if self == :mean { count } else { 1 } }
}

// `day` is any one in its period.
data Step { day: Date, values: [Fraction; 3] }

fn common_denominator(steps: [Step]) -> Integer {
  var multiple = Integer.from_int(1)
  for denominator in Set.of(steps.flat_map(step => step.values.map(value => value.denominator))) {
    shared = multiple.magnitude.gcd(Integer.from_int(denominator).magnitude).to_integer()
    multiple = divide_exactly(multiple.mul_int(denominator), shared)
  }

  multiple
}

fn divide_exactly(multiple: Integer, factor: Integer) -> Integer {
  division = multiple.div_rem_floor(factor) else panic("a factor is positive")
  if not division.remainder.is_zero() { panic("a factor leaves no remainder") }
  division.quotient
}

// Its numerator, once it has this denominator.
fn Fraction.over(self, divisor: Integer) -> Integer {
  claim result.value() * @denominator == @numerator.value() * divisor.value()

  @numerator.mul(divide_exactly(divisor, Integer.from_int(@denominator)))
}

fn Step.over(self, divisor: Integer) -> Values {
  claim every dog: Dog {
    value = @values[Int(dog)]
    result.of(dog).value() * value.denominator == value.numerator.value() * divisor.value()
  }

  Values {
    first: @values[0].over(divisor),
    second: @values[1].over(divisor),
    third: @values[2].over(divisor),
  }
}

// A value is as exact over another denominator.
proof fn stays_exact(
  measure: Measure,
  cells: [Int],
  value: Fraction,
  numerator: Int,
  divisor: Int,
) {
  require is_exact(measure, cells, value.numerator.value(), value.denominator)
  require numerator * value.denominator == value.numerator.value() * divisor
  claim is_exact(measure, cells, numerator, divisor)
}

// The values count in the cells' unit divided by `divisor`.
pub data Steps {
  dates: List<Text>,
  rows: List<Values>,
  divisor: Integer = Integer.from_int(1),
  incomplete_periods: List<Text> = [],  // These were left out.
}

spec fn period_cells(rows: [Row], period: Period, day: Date, dog: Dog) -> [Int] {
  filled_cells(rows.filter(row => period.number(row.day) == period.number(day)), dog)
}

pub fn gather(rows: [Row], gathering: Gathering) -> Steps {
  // Each step has the exact values of the period that it names, from all of its cells and no
  // others.
  claim every at, step in result.rows {
    any day: Date {
      result.dates[at] == gathering.period.label(day) and every dog: Dog {
        cells = period_cells(rows, gathering.period, day, dog)
        is_exact(gathering.measure, cells, step.of(dog).value(), result.divisor.value())
      }
    }
  }

  var steps = List<Step>(), incomplete_periods = List<Text>()
  for group in by_period(rows, gathering.period) {
    invariant every step in steps, dog: Dog {
      value = step.values[Int(dog)]
      is_exact(
        gathering.measure,
        period_cells(rows, gathering.period, step.day, dog),
        value.numerator.value(),
        value.denominator,
      )
    }

    (day, measure) = (group[0].day, gathering.measure)
    match (measure.of(group, :first), measure.of(group, :second), measure.of(group, :third)) {
      (some(first), some(second), some(third)) =>
        steps.push(Step { day, values: [first, second, third] })
      (none, none, none) => {}
      else => incomplete_periods.push(gathering.period.label(day))
    }
  }

  divisor = common_denominator(steps)
  values = steps.map(step => step.over(divisor))
  prove every at in 0..steps.size, dog: Dog {
    is_exact(
      gathering.measure,
      period_cells(rows, gathering.period, steps[at].day, dog),
      values[at].of(dog).value(),
      divisor.value(),
    )
  } by {
    stays_exact(
      gathering.measure,
      period_cells(rows, gathering.period, steps[at].day, dog),
      steps[at].values[Int(dog)],
      values[at].of(dog).value(),
      divisor.value(),
    )
  }

  Steps {
    dates: steps.map(step => gathering.period.label(step.day)),
    rows: values,
    divisor,
    incomplete_periods,
  }
}
