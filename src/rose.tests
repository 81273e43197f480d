import html
import random
import ./braid { Values }
import ./examples { Race, rows_of, sheet_of }
import ./picture {
  Element, Point, colours_at, leading_colours, number_in, trailing_colours, window_of,
}

// The text that follows each start tag that matches, skipping any tags between.
fn texts_after(picture: Html, is_wanted: fn(html.Tag) -> Bool) -> List<Text> {
  var texts = List<Text>(), is_waiting = false
  for token in html.tokens(picture.text()) {
    if token is :start(tag) and is_wanted(tag) { is_waiting = true }
    if token is :text(text) and is_waiting {
      texts.push(text)
      is_waiting = false
    }
  }

  texts
}

test "each of the knot's crossings has its date in a petal" (race: Race) {
  walk = Walk(sheet_of(race.rows()))
  if walk.knot.crossings.size >= max_petals { return }
  expect texts_after(draw_rose(walk), tag => tag.get("class") == "date")
    == walk.knot.crossings.map(crossing => "day {crossing.event.row}")
}

test "in each slot the passer moves inward past its rival, and the top dog is drawn again" (
  race: Race,
) {
  walk = Walk(sheet_of(race.rows()))
  ring = Ring(walk)
  for index, crossing in walk.knot.crossings {
    event = crossing.event
    (before, after) = ((2 * index + 1) * ring.detail(), (2 * index + 3) * ring.detail())
    expect ring.radius(event.passer, before) - ring.radius(event.passed, before) == track_gap
    expect ring.radius(event.passed, after) - ring.radius(event.passer, after) == track_gap
  }

  drawn = html.tokens(ring.leashes(walk).text()).filter_map(token => {
    :start(tag) = token else return none
    Dog.from_name(try tag.get("class"))
  })

  expect drawn == Dog.all + walk.knot.crossings.map(crossing => crossing.event.top())
}

test "a crowded rose thins its petals, but still names every crossing" {
  twisting = [(0, 5, 99), (9, 5, 99), (9, 20, 99), (0, 19, 99)]
  walk = Walk(sheet_of(rows_of(List.filled_by(800, row => twisting[row % 4]))))
  rose = draw_rose(walk)
  expect walk.knot.crossings.size == 400
  expect texts_after(rose, tag => tag.name == "title").size == 400
  expect texts_after(rose, tag => tag.get("class") == "date").size == max_petals - 1
}

fn radius_of(point: Point) -> F64 { point.x.hypot(point.y) }

test "each pane has the colour of the dog that runs outermost, or innermost, there" (race: Race) {
  window = window_of(race.rows())
  panes = window.glass_in("rose")
  straps = window.by_id("knot").children.filter_map(child => child.strap())
  expect straps.all(strap => strap.colour == leading_colours[Int(strap.dog)])

  for at in 1..straps[0].line.size - 1 by 7 {
    placed =
      straps.map(strap => (Int(strap.dog), strap.line[at])).sorted_by(one => radius_of(one.1))
    for (inner, outer, colour) in [
      (placed[0].1, placed[1].1, leading_colours[placed[0].0]),
      (placed[1].1, placed[2].1, trailing_colours[placed[2].0]),
    ] {
      if radius_of(outer) - radius_of(inner) < 5.0 { continue }
      between = Point { x: (inner.x + outer.x) / 2.0, y: (inner.y + outer.y) / 2.0 }
      expect colours_at(panes, between) == [copy colour]
    }
  }
}

// Clockwise from the bottom, as SVG's `rotate` turns a petal.
fn degrees_of(point: Point) -> F64 { (point.x.atan2(-point.y) / tau * 360.0) + 180.0 }

// A crossing as the rose shows it: the arc that it takes up, its tooltip and its top leash's
// colour.
data Bridge { from: F64, to: F64, words: Text, colour: Text }

// Also checks that the leashes under each tooltip do what it says.
fn bridges_in(window: Element) -> List<Bridge> {
  names = ["Gas", "Power", "Water"]
  parts = window.by_id("knot").children
  leashes = parts[..3].map(part => part.strap()?.line else panic("the leashes come first"))
  var bridges = List<Bridge>()
  for part in parts[3..] {
    words = part.children[0].text
    top = part.children[1].strap() else panic("a tooltip has its leash")
    from = leashes[Int(top.dog)].find(top.line[0]) else panic("it lies on its own leash")
    to = from + top.line.size - 1
    expect leashes[Int(top.dog)][from..to + 1] == top.line

    passes = [(0, 1), (0, 2), (1, 0), (1, 2), (2, 0), (2, 1)].filter(((dog, other)) => {
      radius_of(leashes[dog][from]) > radius_of(leashes[other][from])
        and radius_of(leashes[dog][to]) < radius_of(leashes[other][to])
    })

    [(passer, passed)] = passes else panic("{words}: not exactly one pair crosses here")
    expect Int(top.dog) == passer or Int(top.dog) == passed
    way = if Int(top.dog) == passer { "over" } else { "under" }
    expect words.ends_with(": {names[passer]} overtakes {names[passed]}, passing {way}")
    (start, end) = (top.line[0], top.line[top.line.size - 1])
    bridges.push(Bridge { from: degrees_of(start), to: degrees_of(end), words, colour: top.colour })
  }

  bridges
}

// Returns the number of crossings in the rose.
fn check_petals(rows: [Values]) -> Int {
  window = window_of(rows)
  bridges = bridges_in(window)
  knot = Walk(sheet_of(copy rows)).knot.crossings
  expect bridges.map(bridge => copy bridge.words.cut(':').0) == knot.map(c => "day {c.event.row}")

  var dated = List<Int>()
  for petal in window.by_id("rose").children[1].children {
    [date] = petal.all_with("class", "date") else continue
    degrees = number_in(petal.get("transform").trim_prefix("rotate(").trim_suffix(")"))

    // A petal may point between two crossings, and angles are rounded.
    beside = bridges.find_last_where(bridge => {
      bridge.from - 0.02 <= degrees <= bridge.to + 0.02
        and bridge.words.starts_with("{date.children[0].text}:")
        and bridge.colour == window.stop_colour(petal.children[0], 2)
    })

    dated.push(beside else panic("{date.children[0].text} isn't beside its crossing"))
  }

  expect dated.size == min(bridges.size, 95)
  expect Set.of(dated).size == dated.size
  bridges.size
}

test "a petal has the date and the top dog's colour of the crossing beside it" (race: Race) {
  _ = check_petals(race.rows())
}

test "petals match their crossings where plain petals stop, and where there are too few for the dates" {
  crossings = each(1, 10, 20, 21, 22, 94, 95, 96, 97, 143, 191, 400)
  twisting = [(0, 5, 99), (9, 5, 99), (9, 20, 99), (0, 19, 99)]
  rows = List.filled_by(2 * crossings, row => twisting[row % 4])
  expect check_petals(rows_of(rows)) == crossings
}

test "petals match their crossings in a crowded rose of all three dogs" {
  var rng = random.new(1)
  rows = List.filled_by(600, _ => (rng.below(100), rng.below(100), rng.below(100)))
  expect check_petals(rows_of(rows)) > 150
}

// The first of three crossings is at nine o'clock, where time climbs as it does in the braid.
test "a leash that passes over to the right in the braid does so in the rose" {
  window = window_of(rows_of([(10, 50, 140), (90, 55, 140), (85, 130, 140), (135, 100, 140)]))
  top = window.by_id("knot").children[3].children[1].strap() else panic("a tooltip has its leash")
  (from, to) = (top.line[0], top.line[top.line.size - 1])
  expect top.dog == :first and from.x < 0.0 and to.y < from.y
  expect to.x > from.x
}
