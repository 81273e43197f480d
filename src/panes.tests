import ./braid { weave }
import ./examples { Race, course_of, position_at, rows_of }

test "a long lead is one pane, whatever happens behind it" {
  rows = rows_of([(0, 1, 9), (1, 0, 9), (0, 1, 9), (1, 0, 9)])
  panes = cut_panes(weave(rows), course_of(rows))
  expect panes.filter(pane => pane.lane == :front).map(pane => pane.owner) == [Dog.third]
  expect panes.filter(pane => pane.lane == :rear).map(pane => pane.owner)
    == [Dog.first, :second, :first, :second]
}

test "each lane's panes fill it, between the right leashes" (race: Race) {
  rows = race.rows()
  course = course_of(rows)
  panes = cut_panes(weave(rows), course)
  for lane in Lane.all {
    var time = 0.0
    for reach in panes.filter(pane => pane.lane == lane).flat_map(pane => copy pane.reaches) {
      expect reach.from == time
      time = reach.to
      middle = (reach.from + reach.to) / 2.0
      places = Dog.all.map(dog => position_at(course, dog, middle)).sorted_by(position => position)
      expect position_at(course, reach.left, middle).is_near(places[Int(lane)], 1e-6)
      expect position_at(course, reach.right, middle).is_near(places[Int(lane) + 1], 1e-6)
    }

    expect time == F64(course.steps())
  }
}
