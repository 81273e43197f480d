import html
import ./examples { Race, rows_of, sheet_of }
import ./picture { Point, colours_at, leading_colours, trailing_colours, window_of }

// The text that follows each start tag that matches, skipping any tags between.
fn texts_after(picture: Html, is_wanted: fn(html.Tag) -> Bool) -> List<Text> {
  var texts = List<Text>(), is_waiting = false
  for token in html.tokens(picture.text()) {
    if token is :start(tag) and is_wanted(tag) { is_waiting = true }
    if token is :text(text) and is_waiting {
      texts.push(text)
      is_waiting = false
    }
  }

  texts
}

test "each of the knot's crossings has its date in a petal" (race: Race) {
  walk = Walk(sheet_of(race.rows()))
  if walk.knot.crossings.size >= max_petals { return }
  expect texts_after(draw_rose(walk), tag => tag.get("class") == "date")
    == walk.knot.crossings.map(crossing => "day {crossing.event.row}")
}

test "in each slot the passer moves outward past its rival, and the top dog is drawn again" (
  race: Race,
) {
  walk = Walk(sheet_of(race.rows()))
  ring = Ring(walk)
  for index, crossing in walk.knot.crossings {
    event = crossing.event
    (before, after) = ((2 * index + 1) * ring.detail(), (2 * index + 3) * ring.detail())
    expect ring.radius(event.passed, before) - ring.radius(event.passer, before) == track_gap
    expect ring.radius(event.passer, after) - ring.radius(event.passed, after) == track_gap
  }

  drawn = html.tokens(ring.leashes(walk).text()).filter_map(token => {
    :start(tag) = token else return none
    Dog.from_name(try tag.get("class"))
  })

  expect drawn == Dog.all + walk.knot.crossings.map(crossing => crossing.event.top())
}

test "a crowded rose thins its petals, but still names every crossing" {
  twisting = [(0, 5, 99), (9, 5, 99), (9, 20, 99), (0, 19, 99)]
  walk = Walk(sheet_of(rows_of(List.filled_by(800, row => twisting[row % 4]))))
  rose = draw_rose(walk)
  expect walk.knot.crossings.size == 400
  expect texts_after(rose, tag => tag.name == "title").size == 400
  expect texts_after(rose, tag => tag.get("class") == "date").size == max_petals - 1
}

fn radius_of(point: Point) -> F64 { point.x.hypot(point.y) }

test "each pane has the colour of the dog that runs outermost, or innermost, there" (race: Race) {
  window = window_of(race.rows())
  panes = window.glass_in("rose")
  straps = window.by_id("knot").children.filter_map(child => child.strap())
  expect straps.all(strap => strap.colour == leading_colours[Int(strap.dog)])

  for at in 1..straps[0].line.size - 1 by 7 {
    placed =
      straps.map(strap => (Int(strap.dog), strap.line[at])).sorted_by(one => radius_of(one.1))
    for (inner, outer, colour) in [
      (placed[0].1, placed[1].1, trailing_colours[placed[0].0]),
      (placed[1].1, placed[2].1, leading_colours[placed[2].0]),
    ] {
      if radius_of(outer) - radius_of(inner) < 5.0 { continue }
      between = Point { x: (inner.x + outer.x) / 2.0, y: (inner.y + outer.y) / 2.0 }
      expect colours_at(panes, between) == [copy colour]
    }
  }
}
