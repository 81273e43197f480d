import ./braid { weave }
import ./examples { Race, course_of, rows_of }

test "the bands cover every step, and each crossing's top dog is painted later" (race: Race) {
  rows = race.rows()
  braid = weave(rows)
  var stacking_in = List<[Dog; 3]>()
  for band in stack_leashes(braid, course_of(rows)) {
    expect band.from == stacking_in.size
    stacking_in.grow_to(band.to, band.stacking)
  }

  expect stacking_in.size == rows.size - 1
  for crossing in braid.crossings {
    event = crossing.event
    pair = stacking_in[event.row - 1].filter(dog => dog == event.passer or dog == event.passed)
    expect pair[1] == event.top()
  }
}

test "a pair changes its stacking where it's furthest apart" {
  rows = rows_of([(0, 5, 99), (6, 5, 99), (7, 5, 99), (40, 5, 99), (7, 5, 99), (7, 30, 99)])
  expect stack_leashes(weave(rows), course_of(rows)).map(band => band.to) == [3, 5]
}
