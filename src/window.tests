// These tests read the finished SVG, as a viewer would.
import html
import ./braid { Dog, Values }
import ./examples { Race, sheet_of }
import ./picture {
  Point, colours_at, leading_colours, number_in, trailing_colours, window_of, xs_at,
}

// A piece of a leash, with the ends of its curves from bottom to top.
data Piece { dog: Dog, knots: List<(F64, F64)> }

// The pieces are in the order that they're painted.
data Reading { pieces: List<Piece> = [], ticks: List<(F64, F64)> = [] }

fn knots_of(path: Str) -> List<(F64, F64)> {
  path[1..].replace("L", "C").split('C').map(command => {
    numbers = command.words().map(word => number_in(word))
    (numbers[numbers.size - 2], numbers[numbers.size - 1])
  })
}

// The tokens inside the first group with this attribute.
fn group(svg: Str, attribute: Str, value: Str) -> List<html.Token> {
  var inside = List<html.Token>(), depth = 0
  for token in html.tokens(svg) {
    if depth > 0 { inside.push(token) }
    if token is :start(tag) and tag.name == "g" and (depth > 0 or tag.get(attribute) == value) {
      depth += 1
    }

    if token is :end(name) and name == "g" and depth > 0 {
      depth -= 1
      if depth == 0 { return inside }
    }
  }

  panic("no group has {attribute}={value}")
}

fn read_picture(svg: Str) -> Reading {
  var reading = Reading {}, dog: Dog? = none, x: F64? = none
  for token in group(svg, "id", "braid") {
    :start(tag) = token else continue
    if tag.get("class") is some(name) {
      dog = Dog.from_name(name)
    } else if dog.take() is some(owner) {
      reading.pieces.push(Piece { dog: owner, knots: knots_of(tag.get("d") else "") })
    }
  }

  for token in group(svg, "class", "scale") {
    if token is :start(tag) and tag.name == "text" { x = tag.get("x").map(text => number_in(text)) }
    if token is :text(label) and x.take() is some(at) { reading.ticks.push((at, number_in(label))) }
  }

  reading
}

fn picture_of(rows: [Values]) -> Text { draw_window(Walk(sheet_of(copy rows)), "Title", seed: 0) }

// The heights of the rows, and where this leash is in each. A piece's first knot only joins it to
// the piece before, and the very last knot is on the bar.
fn Reading.rows_of(self, dog: Dog) -> List<(F64, F64)> {
  knots = @pieces.filter(piece => piece.dog == dog).flat_map(piece => {
    copy piece.knots[if piece.knots[0].1 == @pieces[0].knots[0].1 { 1 } else { 2 }..]
  })

  copy knots[..knots.size - 1]
}

test "every value can be read off the scale, from any leash" (race: Race) {
  rows = race.rows()
  reading = read_picture(picture_of(rows))
  (left, low) = reading.ticks[0]
  (right, high) = reading.ticks[reading.ticks.size - 1]
  for dog in Dog.all {
    knots = reading.rows_of(dog)
    expect knots.size == rows.size
    for row, (x, y) in knots {
      value = rows[row].of(dog).to_float() else panic("the values are small")
      expect (low + (high - low) * (x - left) / (right - left) - value).abs() < 0.001
      expect y == reading.rows_of(:first)[row].1
      if row > 0 { expect y < knots[row - 1].1 }
    }
  }
}

test "where two leashes swap sides, the one that moved further is painted later" (race: Race) {
  reading = read_picture(picture_of(race.rows()))
  leashes = Dog.all.map(dog => reading.rows_of(dog))
  for row in 1..race.steps.size {
    y = (leashes[0][row - 1].1 + leashes[0][row].1) / 2.0
    painted = reading.pieces
      .filter(piece => piece.knots[0].1 > y > piece.knots[piece.knots.size - 1].1)
      .map(piece => (leashes[Int(piece.dog)][row - 1].0, leashes[Int(piece.dog)][row].0))
    expect painted.size == 3
    for layer, (from, to) in painted {
      for (upper_from, upper_to) in painted[layer + 1..] {
        if (from - upper_from) * (to - upper_to) < 0.0 {
          expect (upper_to - upper_from).abs() > (to - from).abs() - 0.03
        }
      }
    }
  }
}

// Probes between the leashes, four times in each step, wherever they leave room.
fn check_panes(rows: [Values]) {
  window = window_of(rows)
  panes = window.glass_in("panes")
  straps = window.by_id("braid").children.filter_map(child => child.strap())
  expect straps.all(strap => strap.colour == leading_colours[Int(strap.dog)])

  heights = straps.flat_map(strap => strap.line.map(point => point.y)).sorted_by(y => y)
  (top, bottom) = (heights[0] + 1.0, heights[heights.size - 1] - 1.0)
  for probe in 0..=4 * rows.size {
    y = top + (bottom - top) * F64(probe) / F64(4 * rows.size)
    xs = Dog.all.map(dog => {
      straps.flat_map(strap => if strap.dog == dog { xs_at(strap.line, y) } else { [] })[0]
    })

    [last, middle, leader] =
      Dog.all.map(dog => Int(dog)).sorted_by(dog => xs[dog]) else panic("three dogs")
    for (left, right, colour) in [
      (xs[last], xs[middle], trailing_colours[last]),
      (xs[middle], xs[leader], leading_colours[leader]),
    ] {
      if right - left < 20.0 { continue }
      for x in [left + 8.0, right - 8.0] {
        expect colours_at(panes, Point { x, y }) == [copy colour]
      }
    }

    for x in [xs[last] - 8.0, xs[leader] + 8.0] {
      expect colours_at(panes, Point { x, y }).is_empty()
    }
  }
}

test "each pane has the colour of the dog that leads, or is last, there" (race: Race) {
  check_panes(race.rows())
}

test "so it does when each dog takes every place, alone, level, and all at once" {
  check_panes(examples.rows_of([
    (0, 4, 9),
    (4, 0, 9),
    (9, 0, 4),
    (9, 4, 0),
    (4, 9, 0),
    (0, 9, 4),
    (0, 9, 9),
    (0, 4, 9),
    (9, 5, 0),
    (0, 3, 9),
    (9, 3, 0),
    (4, 4, 4),
    (0, 4, 9),
    (0, 0, 9),
  ]))
}

test "a title can't add markup" {
  svg = draw_window(
    Walk(sheet_of(examples.rows_of([(1, 2, 3), (3, 2, 1)]))),
    "<script>&\u{1}",
    seed: 0,
  )
  expect not svg.contains("<script") and not svg.contains("\u{1}")
  expect svg.contains("&lt;script&gt;&amp;")
}

test "two level leashes are striped, and a third can still pass over both" {
  svg = picture_of(examples.rows_of([(2, 2, 0), (3, 3, 4)]))
  painted = group(svg, "id", "braid").filter_map(token => {
    :start(tag) = token else return none
    tag.get("class").map(name => copy name)
  })

  expect painted == ["second", "first", "stripes", "third"]
}
