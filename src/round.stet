// The round numbers, which are 1, 2 or 5 times a power of ten. Each is known by its *rank* among
// them, so that ranks -1, 0, 1, 2 and 3 are 0.5, 1, 2, 5 and 10.
import big { Integer, power }
import ./number { Number }

const multiples: [Int; 3] = [1, 2, 5]

pub fn round_number(rank: Int) -> Number {
  Number { digits: Integer.from_int(multiples[rank.floor_mod(3)]), exponent: rank.floor_div(3) }
}

// It has the sign of the round number less `number` / `divisor`.
spec fn excess(rank: Int, number: Number, divisor: Integer) -> Int {
  multiple = match rank.floor_mod(3) {
    0 => 1
    1 => 2
    else => 5
  }

  zeros = rank.floor_div(3) - number.exponent
  if zeros >= 0 {
    multiple * power(10, zeros) * divisor.value() - number.digits.value()
  } else {
    multiple * divisor.value() - number.digits.value() * power(10, -zeros)
  }
}

// Returns -1, 0 or 1, as the round number is below, at or above `number` / `divisor`.
fn compare(rank: Int, number: Number, divisor: Integer) -> Int {
  claim (result < 0) == (excess(rank, number, divisor) < 0)
  claim (result > 0) == (excess(rank, number, divisor) > 0)

  round = round_number(rank)
  unit = min(round.exponent, number.exponent)
  round.in_units(unit).mul(divisor).compare(number.in_units(unit))
}

// The ranks of the nearest round numbers at or below `number` / `divisor`, and at or above it.
pub fn ranks_around(number: Number, divisor: Integer) -> (Int, Int) {
  require number.digits.sign() > 0 and divisor.sign() > 0
  claim excess(result.0, number, divisor) <= 0 < excess(result.0 + 1, number, divisor)
  claim result.1 == if excess(result.0, number, divisor) == 0 { result.0 } else { result.0 + 1 }

  // Counting digits comes within a power of ten, however long the two are.
  var rank = 3 * (number.exponent + number.digits.decimal().size - divisor.decimal().size)
  while compare(rank, number, divisor) > 0 { rank -= 1 }
  while compare(rank + 1, number, divisor) <= 0 { rank += 1 }
  (rank, if compare(rank, number, divisor) == 0 { rank } else { rank + 1 })
}
