// The one scale that all three leashes share.
import big { Integer }
import ./braid { Dog }
import ./number { Number, power_of_ten }
import ./round { ranks_around, round_number }
import ./sheet { Sheet }

const max_intervals = 8
const max_ticks = max_intervals + 1

pub type ScaleKind = linear | log

// A linear one has an obstacle if it stands in for a logarithmic one: the row and dog of the first
// value that's zero or less.
pub type Scale = linear(LinearScale, obstacle: (Int, Dog)?) | log(LogScale)

// It runs from `low` in `intervals` steps, counting in the sheet's units.
type LinearScale { low: Integer, step: Integer, intervals: Int, exponent: Int, divisor: Integer }

// It runs from the round number of rank `first` to that of rank `last`. The first may be finer than
// the sheet's units, so it counts in 10 ^ `exponent` / `divisor`, of which `fineness` make one of
// those. `low` is its low end, and it's `decades` powers of ten long.
type LogScale {
  first: Int,
  last: Int,
  exponent: Int,
  divisor: Integer,
  fineness: Integer,
  low: Integer,
  decades: F64,
}

pub data Tick { position: F64, label: Text }

fn extremes(sheet: Sheet) -> (Integer, Integer) {
  var lowest = copy sheet.rows[0].first, highest = copy lowest
  for values in sheet.rows {
    for dog in Dog.all {
      value = values.of(dog)
      if value.compare(lowest) < 0 { lowest = value }
      if value.compare(highest) > 0 { highest = value }
    }
  }

  (lowest, highest)
}

fn whole_steps(value: Integer, step: Integer) -> Integer {
  value.div_rem_floor(step)?.quotient else panic("a step is positive")
}

// Takes the finest step of 1, 2 or 5 times a power of ten that covers every value.
fn LinearScale.new(sheet: Sheet) -> LinearScale {
  (lowest, highest) = extremes(sheet)
  (exponent, divisor) = (sheet.exponent, sheet.divisor)
  var power = copy divisor
  if lowest == highest {
    low = whole_steps(lowest, power).sub_int(1).mul(power)
    return LinearScale { low, step: power, intervals: 2, exponent, divisor }
  }

  loop {
    for multiple in [1, 2, 5] {
      step = power.mul_int(multiple)
      first = whole_steps(lowest, step)
      last = whole_steps(highest.neg(), step).neg()
      if last.sub(first).to_int() is some(intervals) and intervals <= max_intervals {
        return LinearScale { low: first.mul(step), step, intervals, exponent, divisor }
      }
    }

    power = power.mul_int(10)
  }
}

fn LinearScale.position(self, value: Integer) -> F64 {
  value.sub(@low).divide_to_float(@step.mul_int(@intervals)) else panic("the value is on the scale")
}

fn LinearScale.ticks(self) -> List<Tick> {
  List.filled_by(@intervals + 1, index => {
    value = @low.add(@step.mul_int(index))
    Tick {
      position: @position(value),
      label: Number { digits: whole_steps(value, @divisor), exponent: @exponent }.label(),
    }
  })
}

// The logarithm of `high` / `low`, even if that's too large for a float.
fn decades_between(low: Integer, high: Integer) -> F64 {
  halvings = max(high.magnitude.bit_length() - low.magnitude.bit_length() - 1000, 0)
  ratio = high.divide_to_float(low.shl(halvings)) else panic("the ratio is below 2 ^ 1001")
  ratio.log10() + F64(halvings) * 2.0.log10()
}

fn LogScale.new(sheet: Sheet) -> LogScale {
  (lowest, highest) = extremes(sheet)
  divisor = sheet.divisor
  (below, _) = ranks_around(Number { digits: lowest, exponent: sheet.exponent }, divisor)
  (_, above) = ranks_around(Number { digits: highest, exponent: sheet.exponent }, divisor)
  (first, last) = if below == above { (below - 1, above + 1) } else { (below, above) }

  exponent = min(sheet.exponent, round_number(first).exponent)
  fineness = power_of_ten(sheet.exponent - exponent)
  low = round_number(first).in_units(exponent).mul(divisor)
  decades = decades_between(low, round_number(last).in_units(exponent).mul(divisor))
  LogScale { first, last, exponent, divisor, fineness, low, decades }
}

fn LogScale.position(self, value: Integer) -> F64 {
  decades_between(@low, value.mul(@fineness)) / @decades
}

// All of the round numbers if they fit, or else evenly spaced powers of ten.
fn marked_ranks(first: Int, last: Int) -> List<Int> {
  require first < last
  claim if last - first + 1 <= 9 {
    result == range_list(first, last + 1)
  } else {
    3 <= result.size <= 9
  }

  // No mark is off the scale, repeated or out of order.
  claim every rank in result { first <= rank <= last }
  claim every at in 1..result.size { result[at - 1] < result[at] }

  if last - first < max_ticks {
    return List.filled_by(last - first + 1, index => first + index)
  }

  (low_power, high_power) = (first.ceil_div(3), last.floor_div(3))
  stride = (high_power - low_power + 1).ceil_div(max_ticks)
  (start, end) = (low_power.ceil_div(stride), high_power.floor_div(stride))
  List.filled_by(end - start + 1, index => 3 * stride * (start + index))
}

fn LogScale.ticks(self) -> List<Tick> {
  marked_ranks(@first, @last).map(rank => {
    number = round_number(rank)
    Tick {
      position: decades_between(@low, number.in_units(@exponent).mul(@divisor)) / @decades,
      label: number.label(),
    }
  })
}

// The row and dog of the first value that a logarithmic scale has no place for.
fn first_not_positive(sheet: Sheet) -> (Int, Dog)? {
  claim (result is none) == every values in sheet.rows, dog: Dog { values.of(dog).value() > 0 }

  for row, values in sheet.rows {
    if Dog.all.first_where(dog => values.of(dog).sign() <= 0) is some(dog) { return (row, dog) }
  }

  none
}

// It's linear, whatever was asked for, unless every value is above zero.
pub fn Scale.new(sheet: Sheet, kind: ScaleKind = :linear) -> Scale {
  claim (result is :log(_))
    == (kind == :log and every values in sheet.rows, dog: Dog { values.of(dog).value() > 0 })

  if kind == :linear { return :linear(LinearScale(sheet), none) }
  obstacle = first_not_positive(sheet) else return :log(LogScale(sheet))
  :linear(LinearScale(sheet), obstacle)
}

// From 0 at the low end to 1 at the high end.
pub fn Scale.position(self, value: Integer) -> F64 {
  match self {
    :linear(scale, _) => scale.position(value)
    :log(scale) => scale.position(value)
  }
}

pub fn Scale.ticks(self) -> List<Tick> {
  match self {
    :linear(scale, _) => scale.ticks()
    :log(scale) => scale.ticks()
  }
}
