// The one linear scale that all three leashes share.
import big { Integer }
import ./braid { Dog }
import ./number { Number }
import ./sheet { Sheet }

const max_intervals = 8

// It runs from `low` in `intervals` steps, counting in the sheet's units.
pub type Scale { low: Integer, step: Integer, intervals: Int, exponent: Int, divisor: Integer }

pub data Tick { position: F64, label: Text }

fn extremes(sheet: Sheet) -> (Integer, Integer) {
  var lowest = copy sheet.rows[0].first, highest = copy lowest
  for values in sheet.rows {
    for dog in Dog.all {
      value = values.of(dog)
      if value.compare(lowest) < 0 { lowest = value }
      if value.compare(highest) > 0 { highest = value }
    }
  }

  (lowest, highest)
}

fn whole_steps(value: Integer, step: Integer) -> Integer {
  value.div_rem_floor(step)?.quotient else panic("a step is positive")
}

// Takes the finest step of 1, 2 or 5 times a power of ten that covers every value.
pub fn Scale.new(sheet: Sheet) -> Scale {
  (lowest, highest) = extremes(sheet)
  (exponent, divisor) = (sheet.exponent, sheet.divisor)
  var power = copy divisor
  if lowest == highest {
    low = whole_steps(lowest, power).sub_int(1).mul(power)
    return Scale { low, step: power, intervals: 2, exponent, divisor }
  }

  loop {
    for multiple in [1, 2, 5] {
      step = power.mul_int(multiple)
      first = whole_steps(lowest, step)
      last = whole_steps(highest.neg(), step).neg()
      if last.sub(first).to_int() is some(intervals) and intervals <= max_intervals {
        return Scale { low: first.mul(step), step, intervals, exponent, divisor }
      }
    }

    power = power.mul_int(10)
  }
}

// From 0 at the low end to 1 at the high end.
pub fn Scale.position(self, value: Integer) -> F64 {
  value.sub(@low).divide_to_float(@step.mul_int(@intervals)) else panic("the value is on the scale")
}

pub fn Scale.ticks(self) -> List<Tick> {
  List.filled_by(@intervals + 1, index => {
    value = @low.add(@step.mul_int(index))
    Tick {
      position: @position(value),
      label: Number { digits: whole_steps(value, @divisor), exponent: @exponent }.label(),
    }
  })
}
