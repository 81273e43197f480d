import ./braid { weave }
import ./examples { Race, course_of, position_at, rows_of }

const rounding = 1e-12

test "the curves cross just where the braid does" (race: Race) {
  rows = race.rows()
  course = course_of(rows)
  for (dog, other) in pairs {
    var drawn = List<Int>(), side = 0.0
    for sample in 0..=course.steps() * 50 {
      time = F64(sample) / 50.0
      lead = position_at(course, dog, time) - position_at(course, other, time)
      if lead.abs() < rounding { continue }
      if lead * side < 0.0 { drawn.push(sample.ceil_div(50)) }
      side = lead
    }

    events = weave(rows).crossings.map(crossing => crossing.event)
    expect drawn
      == events
        .filter(event => [dog, other].has(event.passer) and [dog, other].has(event.passed))
        .map(event => event.row)
  }
}

test "a leash stays between its values" (race: Race) {
  course = course_of(race.rows())
  for step in 0..course.steps() {
    for dog in Dog.all {
      (start, end) = (course.position(dog, step), course.position(dog, step + 1))
      for tenth in 0..10 {
        position = position_at(course, dog, F64(step) + F64(tenth) / 10.0)
        expect min(start, end) - rounding <= position <= max(start, end) + rounding
      }
    }
  }
}

test "a leash that rushes up behind another doesn't overshoot it" {
  course = course_of(rows_of([(0, 51, 200), (50, 51, 200), (100, 101, 200), (150, 151, 200)]))
  for sample in 0..300 {
    time = F64(sample) / 100.0
    expect position_at(course, :first, time) < position_at(course, :second, time)
  }
}
