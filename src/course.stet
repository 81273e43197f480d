// Where the leashes run. Time is counted in rows, and a *step* leads from one row to the next.
import ./braid { Dog }
import ./scale { Scale }
import ./sheet { Sheet }

pub const pairs: [(Dog, Dog); 3] = [(:first, :second), (:first, :third), (:second, :third)]

// Each leash is a cubic Bézier curve in each step. Positions run from 0 to 1 along the scale, and a
// handle is the distance from a row's position to the control point after it.
pub type Course { positions: List<[F64; 3]>, handles: List<[F64; 3]> }

fn for_each_dog(measure: fn(Dog) -> F64) -> [F64; 3] {
  [measure(:first), measure(:second), measure(:third)]
}

// It's flat at a turning point, so that a leash never swings beyond its values.
fn smooth_handle(before: F64, at: F64, after: F64) -> F64 {
  (arriving, leaving) = (at - before, after - at)
  if arriving * leaving <= 0.0 {
    0.0
  } else {
    2.0 * arriving * leaving / (arriving + leaving) / 3.0
  }
}

// Shortens the handles until the control points are in the same order as the dogs. Two curves cross
// no more often than their control points do, so smoothing can't then add a crossing.
fn keeping_order(positions: [F64; 3], handles: [F64; 3]) -> [F64; 3] {
  var share = 1.0
  for (dog, other) in pairs {
    gap = (positions[Int(dog)] - positions[Int(other)]).abs()
    closing = (handles[Int(dog)] - handles[Int(other)]).abs()
    if closing * share > gap { share = gap / closing }
  }

  for_each_dog(dog => handles[Int(dog)] * share)
}

pub fn Course.new(sheet: Sheet, scale: Scale) -> Course {
  positions = sheet.rows.map(values => for_each_dog(dog => scale.position(values.of(dog))))
  handles = List.filled_by(positions.size, row => {
    if row == 0 or row == positions.size - 1 { return [0.0; 3] }
    (before, at, after) = (positions[row - 1], positions[row], positions[row + 1])
    smooth = for_each_dog(dog => smooth_handle(before[Int(dog)], at[Int(dog)], after[Int(dog)]))
    keeping_order(at, smooth)
  })

  Course { positions, handles }
}

pub fn Course.steps(self) -> Int { @positions.size - 1 }
pub fn Course.position(self, dog: Dog, row: Int) -> F64 { @positions[row][Int(dog)] }

pub fn Course.gap(self, dog: Dog, other: Dog, row: Int) -> F64 {
  (@position(dog, row) - @position(other, row)).abs()
}

fn mix(from: F64, to: F64, share: F64) -> F64 { from + (to - from) * share }

// The blossom of a step's curve. With three equal shares it's a point on the curve, and with the
// shares of two points it gives the control points of the part between them.
pub fn Course.blossom(self, dog: Dog, step: Int, u: F64, v: F64, w: F64) -> F64 {
  (start, end) = (@position(dog, step), @position(dog, step + 1))
  (early, late) = (start + @handles[step][Int(dog)], end - @handles[step + 1][Int(dog)])
  (a, b, c) = (mix(start, early, u), mix(early, late, u), mix(late, end, u))
  mix(mix(a, b, v), mix(b, c, v), w)
}

// The time in this step at which `passer` draws ahead.
pub fn Course.meeting_time(self, passer: Dog, passed: Dog, step: Int) -> F64 {
  var early = 0.0, late = 1.0
  for _ in 0..24 {
    t = (early + late) / 2.0
    if @blossom(passer, step, t, t, t) > @blossom(passed, step, t, t, t) {
      late = t
    } else {
      early = t
    }
  }

  F64(step) + early
}
