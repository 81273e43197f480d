import ./examples { Race, rows_of }

fn story(triples: [(Int, Int, Int)]) -> List<Text> {
  weave(rows_of(triples)).crossings.map(crossing => {
    event = crossing.event
    "{event.row}: {event.passer.name} {if event.is_passer_on_top { "over" } else { "under" }} {event.passed.name}"
  })
}

test "the dog that changed more is on top, whether it rose or fell" {
  expect story([(0, 5, 99), (9, 6, 99)]) == ["1: first over second"]
  expect story([(4, 5, 99), (4, 0, 99)]) == ["1: first under second"]
}

test "with equal changes, the dog that was chosen first is on top" {
  expect story([(0, 2, 9), (2, 0, 9), (0, 2, 9)])
    == ["1: first over second", "2: second under first"]
}

test "a tie is no crossing until the other dog gets ahead" {
  expect story([(0, 1, 9), (1, 1, 9), (0, 1, 9)]).is_empty()
  expect story([(0, 1, 9), (1, 1, 9), (1, 1, 9), (2, 1, 9)]) == ["3: first over second"]
}

test "dogs that start level part without crossing" {
  expect story([(1, 1, 1), (1, 1, 1), (3, 2, 1)]).is_empty()
}

test "all three can cross at one point" {
  expect story([(0, 5, 6), (10, 5, 4)])
    == ["1: first over second", "1: first over third", "1: second under third"]
}

test "each pair crosses exactly when its lead changes" (race: Race) {
  rows = race.rows()
  braid = weave(rows)
  for dog in Dog.all {
    for other in Dog.all {
      var expected = List<Int>(), was_behind = false
      for row, values in rows {
        lead = values.of(dog).compare(values.of(other))
        if lead > 0 and was_behind { expected.push(row) }
        if lead != 0 { was_behind = lead < 0 }
      }

      found = braid.crossings.filter(c => c.event.passer == dog and c.event.passed == other)
      expect found.map(c => c.event.row) == expected
    }
  }
}

test "the crossings lead from the starting order to the finishing one" (race: Race) {
  braid = weave(race.rows())
  var order = braid.start
  for crossing in braid.crossings {
    expect order.pair(crossing.lane) == (crossing.event.passer, crossing.event.passed)
    order = order.swapped(crossing.lane)
  }

  expect order == braid.finish
}
