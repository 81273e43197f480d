// Helpers that the other tests share.
import big { Integer }
import ./braid { Dog, Values }
import ./course { Course }
import ./scale { Scale }
import ./sheet { Sheet }

// There are few values, so that ties are common.
pub type Small = Int where -3 <= it <= 3

pub fn rows_of(triples: [(Int, Int, Int)]) -> List<Values> {
  triples.map(((a, b, c)) => Values {
    first: Integer.from_int(a),
    second: Integer.from_int(b),
    third: Integer.from_int(c),
  })
}

pub data Race { steps: List<(Small, Small, Small)> } where steps.size >= 2

pub fn Race.rows(self) -> List<Values> {
  rows_of(@steps.map(((a, b, c)) => (Int(a), Int(b), Int(c))))
}

// The same places in each row, but with values that fit a logarithmic scale, and are unevenly
// spaced on either kind.
pub fn Race.positive_rows(self) -> List<Values> {
  values = [3, 8, 40, 60, 150, 900, 1300]
  rows_of(@steps.map(((a, b, c)) => (values[a + 3], values[b + 3], values[c + 3])))
}

pub fn sheet_of(take rows: List<Values>, exponent: Int = 0) -> Sheet {
  dates = List.filled_by(rows.size, row => "day {row}")
  Sheet { names: ["Gas", "Power", "Water"], dates, rows, exponent, incomplete_lines: [] }
}

pub fn course_of(rows: [Values]) -> Course {
  sheet = sheet_of(copy rows)
  Course(sheet, Scale(sheet))
}

pub fn position_at(course: Course, dog: Dog, time: F64) -> F64 {
  step = time.floor().to_int_clamped(0, course.steps() - 1)
  t = time - F64(step)
  course.blossom(dog, step, t, t, t)
}
