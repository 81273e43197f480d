// These tests read the finished SVG, as a viewer would.
import ./braid { Dog, Values }
import ./examples { Race, sheet_of }
import ./picture {
  Element, Point, read_svg, colours_at, leading_colours, number_in, svg_of, trailing_colours,
  window_of, xs_at,
}
import ./scale { ScaleKind }

// A piece of a leash, with the ends of its curves from bottom to top.
data Piece { dog: Dog, knots: List<Point> }

// The pieces are in the order that they're painted.
data Reading { pieces: List<Piece> }

fn read_leashes(window: Element) -> Reading {
  pieces = window.by_id("braid").children.filter_map(child => {
    Piece { dog: try Dog.from_name(child.get("class")), knots: child.children[0].knots() }
  })

  Reading { pieces }
}

// Where each label on the scale bars is, and what it says.
fn ticks_on_both_bars(window: Element) -> List<(F64, F64)> {
  bars = window.bar_labels().map(labels => {
    labels.map(label => (number_in(label.get("x")), number_in(label.text)))
  })

  [ticks, other_ticks] = bars else panic("there's a bar at each end")
  expect ticks == other_ticks
  ticks
}

// The heights of the rows, and where this leash is in each. A piece's first knot only joins it to
// the piece before, and the very last knot is on the bar.
fn Reading.rows_of(self, dog: Dog) -> List<Point> {
  knots = @pieces.filter(piece => piece.dog == dog).flat_map(piece => {
    copy piece.knots[if piece.knots[0].y == @pieces[0].knots[0].y { 1 } else { 2 }..]
  })

  copy knots[..knots.size - 1]
}

// The values count in units from a millionth of a millionth, which is written with an exponent,
// to 1.
type Exponent = Int where -12 <= it <= 0

test "every value can be read off the scale, from any leash" (
  race: Race,
  exponent: Exponent,
  stretch: u16,
  shift: i16,
) {
  spread = race.steps.map(
    ((a, b, c)) => (
      Int(a) * (Int(stretch) + 1) + Int(shift),
      Int(b) * (Int(stretch) + 1) + Int(shift),
      Int(c) * (Int(stretch) + 1) + Int(shift),
    )
  )
  rows = examples.rows_of(spread)
  window = read_svg(svg_of(sheet_of(copy rows, exponent)))
  ticks = ticks_on_both_bars(window)
  (left, low) = ticks[0]
  (right, high) = ticks[ticks.size - 1]

  // Places are rounded to a hundredth.
  for (x, label) in ticks {
    expect x.is_near(left + (right - left) * (label - low) / (high - low), 0.006)
  }

  reading = read_leashes(window)
  for dog in Dog.all {
    knots = reading.rows_of(dog)
    expect knots.size == rows.size
    for row, Point { x, y } in knots {
      value = rows[row].of(dog).to_float() else panic("the values are small")
      share = (value * 10.0.powi(exponent) - low) / (high - low)
      expect x.is_near(left + (right - left) * share, 0.006) and left <= x <= right
      expect y == reading.rows_of(:first)[row].y
      if row > 0 { expect y < knots[row - 1].y }
    }
  }
}

test "where two leashes swap sides, the one that moved further is painted later" (race: Race) {
  reading = read_leashes(window_of(race.rows()))
  leashes = Dog.all.map(dog => reading.rows_of(dog))
  for row in 1..race.steps.size {
    y = (leashes[0][row - 1].y + leashes[0][row].y) / 2.0
    painted = reading.pieces
      .filter(piece => piece.knots[0].y > y > piece.knots[piece.knots.size - 1].y)
      .map(piece => (leashes[Int(piece.dog)][row - 1].x, leashes[Int(piece.dog)][row].x))
    expect painted.size == 3
    for layer, (from, to) in painted {
      for (upper_from, upper_to) in painted[layer + 1..] {
        if (from - upper_from) * (to - upper_to) < 0.0 {
          expect (upper_to - upper_from).abs() > (to - from).abs() - 0.03
        }
      }
    }
  }
}

test "the top dog is painted later at every crossing, even one that passes by way of a tie" (
  race: Race,
) {
  check_top_dogs(race.rows())
}

fn check_top_dogs(rows: [Values], kind: ScaleKind = :linear) {
  reading = read_leashes(window_of(rows, kind))
  heights = reading.rows_of(:first).map(knot => knot.y)
  for crossing in braid.weave(rows).crossings {
    event = crossing.event
    y = (heights[event.row - 1] + heights[event.row]) / 2.0
    pair = reading.pieces
      .filter(piece => piece.knots[0].y > y > piece.knots[piece.knots.size - 1].y)
      .map(piece => piece.dog)
      .filter(dog => dog == event.passer or dog == event.passed)
    expect pair.size == 2 and (pair[1] == event.passer) == event.is_passer_on_top
  }
}

// The dates that are carved on one side of the braid, each with its row and the height of its
// middle.
fn carved_dates(window: Element, anchor: Str) -> List<(Int, F64)> {
  window.children.filter(child => child.get("text-anchor") == anchor).map(label => {
    row = label.text.trim_prefix("day ").to_int() else panic("not a date: {label.text}")
    (row, number_in(label.get("y")) - 0.33 * number_in(label.get("font-size")))
  })
}

fn check_dates(rows: [Values], kind: ScaleKind = :linear) {
  window = window_of(rows, kind)
  heights = read_leashes(window).rows_of(:first).map(knot => knot.y)
  left = carved_dates(window, "end")
  expect left[0].0 == 0 and left[left.size - 1].0 == rows.size - 1
  for (row, y) in left { expect y.is_near(heights[row], 0.02) }

  lasting = Walk(sheet_of(copy rows)).knot.crossings.map(crossing => crossing.event.row).sorted()
  right = carved_dates(window, "start")
  expect right.first()?.0 == lasting.first()
  for (row, y) in right {
    expect lasting.has(row) and heights[row] - 0.02 <= y <= heights[row - 1] + 0.02
  }

  [marks] = window.children.filter(
    child => child.get("fill") == gold and child.tag.name == "path"
  ) else {
    panic("the diamonds are one path")
  }

  diamonds =
    marks.get("d").split('M').list()[1..].map(mark => number_in(mark.cut('l').0.cut(' ').1 else ""))
  expect diamonds.size == lasting.size
  for at, y in diamonds { expect heights[lasting[at]] <= y <= heights[lasting[at] - 1] }
}

test "dates are carved at their rows, and diamonds at the crossings that last" (race: Race) {
  check_dates(race.rows())
}

test "dates and diamonds are carved at their rows where there's no room for every date" {
  var rng = random.new(1)
  check_dates(
    examples.rows_of(List.filled_by(300, _ => (rng.below(9), rng.below(9), rng.below(9))))
  )
}

// Probes between the leashes, four times in each step, wherever they leave room.
fn check_panes(rows: [Values], kind: ScaleKind = :linear) {
  window = window_of(rows, kind)
  panes = window.glass_in("panes")
  straps = window.by_id("braid").children.filter_map(child => child.strap())
  expect straps.all(strap => strap.colour == leading_colours[Int(strap.dog)])

  heights = straps.flat_map(strap => strap.line.map(point => point.y)).sorted_by(y => y)
  (top, bottom) = (heights[0] + 1.0, heights[heights.size - 1] - 1.0)
  for probe in 0..=4 * rows.size {
    y = top + (bottom - top) * F64(probe) / F64(4 * rows.size)
    xs = Dog.all.map(dog => {
      straps.flat_map(strap => if strap.dog == dog { xs_at(strap.line, y) } else { [] })[0]
    })

    [last, middle, leader] =
      Dog.all.map(dog => Int(dog)).sorted_by(dog => xs[dog]) else panic("three dogs")
    for (left, right, colour) in [
      (xs[last], xs[middle], trailing_colours[last]),
      (xs[middle], xs[leader], leading_colours[leader]),
    ] {
      if right - left < 20.0 { continue }
      for x in [left + 8.0, right - 8.0] {
        expect colours_at(panes, Point { x, y }) == [copy colour]
      }
    }

    for x in [xs[last] - 8.0, xs[leader] + 8.0] {
      expect colours_at(panes, Point { x, y }).is_empty()
    }
  }
}

test "each pane has the colour of the dog that leads, or is last, there" (race: Race) {
  check_panes(race.rows())
}

test "panes have the right colours when each dog takes every place, alone, level, and all at once" {
  check_panes(examples.rows_of([
    (0, 4, 9),
    (4, 0, 9),
    (9, 0, 4),
    (9, 4, 0),
    (4, 9, 0),
    (0, 9, 4),
    (0, 9, 9),
    (0, 4, 9),
    (9, 5, 0),
    (0, 3, 9),
    (9, 3, 0),
    (4, 4, 4),
    (0, 4, 9),
    (0, 0, 9),
  ]))
}

test "a title can't add markup" {
  svg = svg_of(sheet_of(examples.rows_of([(1, 2, 3), (3, 2, 1)])), title: "<script>&\u{1}")
  expect not svg.contains("<script") and not svg.contains("\u{1}")
  expect svg.contains("&lt;script&gt;&amp;")
}

test "two level leashes are striped, and a third can still pass over both" {
  window = window_of(examples.rows_of([(2, 2, 0), (3, 3, 4)]))
  painted = window.by_id("braid").children.map(child => copy child.get("class"))
  expect painted == ["second", "first", "stripes", "third"]
}

// A point on a leash. Of two that meet, the one with the higher layer was painted later.
data Mark { point: Point, layer: Int }

// Each dog's leash, with a mark at each of the same moments.
type Trails = [List<Mark>; 3]

fn trails_in_braid(window: Element) -> Trails {
  var trails: Trails = [[], [], []]
  for layer, strap in window.by_id("braid").children.filter_map(child => child.strap()) {
    edit trail = trails[Int(strap.dog)]
    for point in strap.line {
      if point.y < (trail.last()?.point.y else F64.infinity()) { trail.push(Mark { point, layer }) }
    }
  }

  trails
}

fn trails_in_rose(window: Element) -> Trails {
  var trails: Trails = [[], [], []]
  for layer, part in window.by_id("knot").children {
    strap = part.strap() else part.children[1].strap() else panic("a tooltip has its leash")
    edit trail = trails[Int(strap.dog)]
    if trail.is_empty() { trail = strap.line.map(point => Mark { point, layer }) }
    from = trail.find_where(mark => mark.point == strap.line[0]) else panic("it's on its leash")
    for edit mark in trail[from..from + strap.line.size] { mark.layer = layer }
  }

  trails
}

// How far right a leash is at this moment, for someone who walks along with the three.
fn rightness(trails: Trails, dog: Int, moment: Int) -> F64 {
  ahead_x = trails.sum(trail => trail[moment].point.x - trail[moment - 1].point.x)
  ahead_y = trails.sum(trail => trail[moment].point.y - trail[moment - 1].point.y)
  point = trails[dog][moment].point
  ahead_x * point.y - ahead_y * point.x
}

// The dogs from left to right at the start, and the twist and Burau matrix of what they then do.
// The matrix wraps, since a long braid's is huge.
data DrawnTangle { start: List<Int>, twist: Int = 0, columns: [[Int; 2]; 2] = [[1, 0], [0, 1]] }

fn DrawnTangle.cross(edit self, lane: Int, is_left_on_top: Bool) {
  twist = if is_left_on_top { 1 } else { -1 }
  @twist += twist
  factor = if lane == 0 { twist } else { -twist }
  for row in 0..2 {
    @columns[1 - lane][row] = @columns[1 - lane][row] +% factor *% @columns[lane][row]
  }
}

fn tangle_in(trails: Trails) -> DrawnTangle {
  moments = trails[0].size
  var order: List<Int> = [0, 1, 2]

  // Leashes that start level stand as they first part.
  for moment in reverse 1..moments { order.sort_by(dog => rightness(trails, dog, moment)) }

  var tangle = DrawnTangle { start: order }
  for moment in 1..moments {
    for lane in [0, 1, 0] {
      (left, right) = (order[lane], order[lane + 1])
      if rightness(trails, left, moment) > rightness(trails, right, moment) {
        tangle.cross(lane, trails[left][moment].layer > trails[right][moment].layer)
        order.swap(lane, lane + 1)
      }
    }
  }

  tangle
}

fn check_tangle(rows: [Values], kind: ScaleKind = :linear) {
  window = window_of(rows, kind)
  expect tangle_in(trails_in_rose(window)) == tangle_in(trails_in_braid(window))
}

test "the rose as it's drawn has the tangle of the braid as it's drawn" (race: Race) {
  check_tangle(race.rows())
}

test "a crowded rose as it's drawn has the tangle of the braid as it's drawn" {
  var rng = random.new(1)
  check_tangle(
    examples.rows_of(List.filled_by(300, _ => (rng.below(9), rng.below(9), rng.below(9))))
  )
}

const rent: [(Int, Int, Int); 5] = [
  (200, 120, 70),
  (1150, 95, 72),
  (1150, 60, 68),
  (1210, 24, 65),
  (1210, 66, 64),
]

test "on a logarithmic scale, 20 to 200 is as wide as 200 to 2,000" {
  window = window_of(examples.rows_of(rent), :log)
  ticks = ticks_on_both_bars(window)
  expect ticks.map(tick => tick.1) == [20.0, 50.0, 100.0, 200.0, 500.0, 1000.0, 2000.0]
  expect (ticks[0].0, ticks[3].0, ticks[6].0) == (225.0, 600.0, 975.0)
  expect read_leashes(window).rows_of(:first)[0].x == 600.0
}

fn place_by_ratio(ticks: [(F64, F64)], value: F64) -> F64 {
  (left, low) = ticks[0]
  (right, high) = ticks[ticks.size - 1]
  left + (right - left) * (value / low).ln() / (high / low).ln()
}

test "every value can be read off a logarithmic scale, from any leash" (race: Race) {
  rows = race.positive_rows()
  window = window_of(rows, :log)
  ticks = ticks_on_both_bars(window)

  // Places are rounded to a hundredth, and so are the marks that they're measured from.
  for (x, label) in ticks { expect x.is_near(place_by_ratio(ticks, label), 0.02) }

  reading = read_leashes(window)
  for dog in Dog.all {
    knots = reading.rows_of(dog)
    expect knots.size == rows.size
    for row, Point { x, .. } in knots {
      value = rows[row].of(dog).to_float() else panic("the values are small")
      expect x.is_near(place_by_ratio(ticks, value), 0.02) and 225.0 <= x <= 975.0
    }
  }
}

test "on a logarithmic scale, the same dogs are on top, and the dates, panes and tangle are right" (
  race: Race,
) {
  rows = race.positive_rows()
  check_top_dogs(rows, :log)
  check_dates(rows, :log)
  check_panes(rows, :log)
  check_tangle(rows, :log)
}

test "the rose is the same on either scale" (race: Race) {
  rows = race.positive_rows()
  expect window_of(rows, :log).by_id("rose") == window_of(rows, :linear).by_id("rose")
}

fn inscribed(triples: [(Int, Int, Int)], kind: ScaleKind) -> List<Text> {
  lines = window_of(examples.rows_of(triples), kind).children.map(child => copy child.text)
  lines.filter(line => line.contains(" · "))
}

test "the inscription names the scale only if it's logarithmic" {
  expect inscribed(rent, :log)
    == ["Gas · Power · Water, from day 0 to day 4, on a logarithmic scale"]
  expect inscribed(rent, :linear) == ["Gas · Power · Water, from day 0 to day 4"]
  expect inscribed([(1, 2, 3), (1, 0, 3)], :log) == ["Gas · Power · Water, from day 0 to day 1"]
}

test "a logarithmic scale's labels stay apart, even where they're long and the ends have no mark" {
  (low, high) = each((2, 5), (5, 200), (2, 500), (1, 100_000_000), (2, 5_000_000_000), (2, 5000))
  sheet = sheet_of(examples.rows_of([(low, low, low), (high, high, high)]), each(-8, -2, 0, 4))
  window = read_svg(svg_of(sheet, :log))
  for labels in window.bar_labels() {
    // This allows for a font that's a tenth wider than the drawing expects.
    spans = labels.map(label => {
      half = 0.32 * number_in(label.get("font-size")) * F64(label.text.size)
      (number_in(label.get("x")) - half, number_in(label.get("x")) + half)
    })

    for at in 1..spans.size { expect spans[at - 1].1 < spans[at].0 }
  }
}
