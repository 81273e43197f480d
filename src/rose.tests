import html
import ./examples { Race, rows_of, sheet_of }

// The text that follows each start tag that matches, skipping any tags between.
fn texts_after(picture: Html, is_wanted: fn(html.Tag) -> Bool) -> List<Text> {
  var texts = List<Text>(), is_waiting = false
  for token in html.tokens(picture.text()) {
    if token is :start(tag) and is_wanted(tag) { is_waiting = true }
    if token is :text(text) and is_waiting {
      texts.push(text)
      is_waiting = false
    }
  }

  texts
}

test "each of the knot's crossings has its date in a petal" (race: Race) {
  walk = Walk(sheet_of(race.rows()))
  if walk.knot.crossings.size >= max_petals { return }
  expect texts_after(draw_rose(walk), tag => tag.get("class") == "date")
    == walk.knot.crossings.map(crossing => "day {crossing.event.row}")
}

test "in each slot the passer moves outward past its rival, and the top dog is drawn again" (
  race: Race,
) {
  walk = Walk(sheet_of(race.rows()))
  ring = Ring(walk)
  for index, crossing in walk.knot.crossings {
    event = crossing.event
    (before, after) = ((2 * index + 1) * ring.detail(), (2 * index + 3) * ring.detail())
    expect ring.radius(event.passed, before) - ring.radius(event.passer, before) == track_gap
    expect ring.radius(event.passer, after) - ring.radius(event.passed, after) == track_gap
  }

  drawn = html.tokens(ring.leashes(walk).text()).filter_map(token => {
    :start(tag) = token else return none
    Dog.from_name(try tag.get("class"))
  })

  expect drawn == Dog.all + walk.knot.crossings.map(crossing => crossing.event.top())
}

test "a crowded rose thins its petals, but still names every crossing" {
  twisting = [(0, 5, 99), (9, 5, 99), (9, 20, 99), (0, 19, 99)]
  walk = Walk(sheet_of(rows_of(List.filled_by(800, row => twisting[row % 4]))))
  rose = draw_rose(walk)
  expect walk.knot.crossings.size == 400
  expect texts_after(rose, tag => tag.name == "title").size == 400
  expect texts_after(rose, tag => tag.get("class") == "date").size == max_petals - 1
}
