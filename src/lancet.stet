// The tall light in which the braid climbs, with its scale and its dates.
import markup
import ./braid { Dog, Values }
import ./course { Course }
import ./layers { Band, stack_leashes }
import ./paint {
  Lettering, glass_left, glass_right, gold, ink, lead, leash, limestone, own_jewel, point, short,
  strap, trailing_jewel,
}
import ./panes { Pane, cut_panes }
import ./scale { Scale, Tick }
import ./walk { Walk }

const scale_left = 225.0
const scale_width = 750.0
pub const bar_height = 44.0
const full_thickness = 19.0

// The leashes run straight for this far before the first row and after the last.
const run_out = 26.0

// Its glass lies between `top` and `bottom`, with a bar that shows the scale beyond each.
pub type Lancet {
  scale: Scale,
  course: Course,
  top: F64,
  pub readonly bottom: F64,
  pub readonly thickness: F64,
}

// The leashes get thinner as they get longer, so that they never hide most of the glass.
fn leash_thickness(course: Course, height: F64) -> F64 {
  var length = 0.0
  for step in 0..course.steps() {
    for dog in Dog.all {
      swing = (course.position(dog, step + 1) - course.position(dog, step)) * scale_width
      length += swing.hypot(height / F64(course.steps()))
    }
  }

  (0.16 * scale_width * height / length).clamp(1.0, full_thickness)
}

pub fn Lancet.new(walk: Walk, top: F64, take scale: Scale) -> Lancet {
  course = Course(walk.sheet, scale)
  height = (38.0 * F64(course.steps())).clamp(1000.0, 2400.0)
  Lancet { scale, top, bottom: top + height, thickness: leash_thickness(course, height), course }
}

fn x_of(position: F64) -> F64 { scale_left + position * scale_width }
fn Lancet.row_height(self) -> F64 { (@bottom - @top - 2.0 * run_out) / F64(@course.steps()) }
fn Lancet.y_of(self, time: F64) -> F64 { @bottom - run_out - time * @row_height() }
fn Lancet.leash_x(self, dog: Dog, row: Int) -> F64 { x_of(@course.position(dog, row)) }

fn Lancet.control_point(self, dog: Dog, step: Int, u: F64, v: F64, w: F64) -> Text {
  point(x_of(@course.blossom(dog, step, u, v, w)), @y_of(F64(step) + (u + v + w) / 3.0))
}

fn Lancet.run_out_end(self, dog: Dog, time: F64) -> Text? {
  last = @course.steps()
  if time == 0.0 { return point(@leash_x(dog, 0), @bottom) }
  if time == F64(last) { point(@leash_x(dog, last), @top) } else { none }
}

// A point and the curves that follow a leash from it, up or down, for after an M or an L.
fn Lancet.follow(self, dog: Dog, from: F64, to: F64) -> Text {
  first = min(from, to).floor().to_int() else panic("a time is finite")
  end = max(from, to).ceil().to_int() else panic("a time is finite")
  var path = ""
  for index in 0..end - first {
    step = if from < to { first + index } else { end - 1 - index }
    (u, v) = ((from - F64(step)).clamp(0.0, 1.0), (to - F64(step)).clamp(0.0, 1.0))
    if index == 0 {
      if @run_out_end(dog, from) is some(edge) { path.add("{edge}L") }
      path.add(@control_point(dog, step, u, u, u))
    }

    path.add("C{@control_point(dog, step, u, u, v)} {@control_point(dog, step, u, v, v)} ")
    path.add(@control_point(dog, step, v, v, v))
  }

  if @run_out_end(dog, to) is some(edge) { path.add("L{edge}") }
  path
}

fn Lancet.outline(self, pane: Pane) -> Text {
  up = pane.reaches.map(reach => @follow(reach.left, reach.from, reach.to))
  down = pane.reaches.reversed().map(reach => @follow(reach.right, reach.to, reach.from))
  "M{(up + down).join("L")}Z"
}

fn Lancet.panes(self, walk: Walk) -> Html {
  var glass: Html = "", all_outlines = ""
  for index, pane in cut_panes(walk.braid, @course) {
    jewel = if pane.lane == :front { own_jewel(pane.owner) } else { trailing_jewel(pane.owner) }
    outline = @outline(pane)
    glass.add("<path d='{outline}' fill='{jewel.fill(index)}'/>\n")
    all_outlines.add(outline)
  }

  "<g id='panes'>{glass}</g><path d='{all_outlines}' fill='url(#paws)'/>"
}

// Where a dog stays level with the one above it, its leash would be hidden, so it shows as stripes.
fn Lancet.stripes(self, rows: [Values], band: Band, hidden: Dog, above: Dog) -> Html {
  var path = "", from = band.from
  for row in band.from..=band.to + 1 {
    if row <= band.to and rows[row].of(hidden) == rows[row].of(above) { continue }
    if row - 1 > from { path.add("M{@follow(hidden, F64(from), F64(row - 1))}") }
    from = row + 1
  }

  if path.is_empty() { return "" }
  """
    <path class="stripes" d="{path}" fill="none" stroke="{own_jewel(hidden).body}" stroke-width="{short(@thickness * 0.56)}" stroke-dasharray="12 24" stroke-dashoffset="{12 * Int(hidden)}"/>
    """
}

fn Lancet.leashes(self, walk: Walk) -> Html {
  var pieces: Html = ""
  overlap = min(0.3 / @row_height(), 0.1)
  for band in stack_leashes(walk.braid, @course) {
    (from, to) = (F64(band.from), F64(band.to))
    for layer, dog in band.stacking {
      lead_path = "M{@follow(dog, max(from - overlap, 0.0), to)}"
      leather_path = "M{@follow(dog, max(from - 2.0 * overlap, 0.0), to)}"
      pieces.add(strap(dog, @thickness, lead_path, leather_path))
      for below in band.stacking[..layer] {
        pieces.add(@stripes(walk.sheet.rows, band, below, dog))
      }
    }
  }

  "<g id='braid'>{pieces}</g>"
}

pub type End = foot | summit

// Carries a leash on from behind a scale bar to a point beyond it. Leashes that keep their order
// and stop at the same height can't cross on the way.
pub fn Lancet.tether(self, dog: Dog, end: End, to_x: F64, to_y: F64) -> Html {
  (x, y) = match end {
    :foot => (@leash_x(dog, 0), @bottom + bar_height)
    :summit => (@leash_x(dog, @course.steps()), @top - bar_height)
  }

  bend = y + 0.6 * (to_y - y)
  path = "M{point(x, y)}C{point(x, bend)} {point(to_x, y + to_y - bend)} {point(to_x, to_y)}"
  leash(dog, 15.0, path)
}

fn Lancet.scale_lines(self) -> Html {
  path = @scale.ticks().map(tick => "M{point(x_of(tick.position), @top)}V{short(@bottom)}").join("")
  "<path d='{path}' stroke='#fff3cf' stroke-opacity='0.5' stroke-width='1.5' stroke-dasharray='2 7'/>"
}

// On a logarithmic scale, two marks may be closer than an even share of the bar.
fn label_room(ticks: [Tick]) -> F64 {
  var room = min(scale_width / F64(ticks.size), 104.0)
  for at in 1..ticks.size {
    room = min(room, 0.9 * scale_width * (ticks[at].position - ticks[at - 1].position))
  }

  room
}

fn Lancet.scale_bar(self, top: F64) -> Html {
  ticks = @scale.ticks()
  widest = Lettering { size: 24.0, room: label_room(ticks), colour: ink }
  lettering = Lettering {
    ..widest,
    size: ticks.map(tick => widest.size_for(tick.label)).min() else widest.size,
  }

  var marks: Html = ""
  for tick in ticks {
    x = x_of(tick.position)
    marks.add(
      "<path d='M{point(x, top)}v10m0 {bar_height - 20.0}v10' stroke='{ink}' stroke-width='2.5'/>"
    )
    marks.add(lettering.write(tick.label, x, top + bar_height / 2.0))
  }

  """
    <g class="scale" font-weight="bold"><rect x="{glass_left}" y="{top}" width="{glass_right - glass_left}" height="{bar_height}" fill="url(#scroll)" stroke="{lead}" stroke-width="6"/>{marks}</g>
    """
}

// Dates are carved on the left, as often as they fit.
pub fn Lancet.dates(self, walk: Walk) -> Html {
  lettering = Lettering { size: 19.0, room: 104.0, colour: limestone, anchor: :end }
  stride = (80.0 / @row_height()).ceil().to_int() else panic("a row has a height")
  last = @course.steps()
  var carving: Html = ""
  for row in 0..=last {
    if row < last and (row % stride != 0 or last - row < stride.ceil_div(2)) { continue }
    y = @y_of(F64(row))
    carving.add(lettering.write(walk.sheet.dates[row], glass_left - 58.0, y))
    carving.add(
      "<path d='M{point(glass_left - 52.0, y)}h26' stroke='{limestone}' stroke-width='2'/>"
    )
  }

  carving
}

// A diamond on the right marks each crossing that's left in the rose, with its date if that fits.
pub fn Lancet.lasting_marks(self, walk: Walk) -> Html {
  lettering = Lettering { size: 19.0, room: 98.0, colour: gold, anchor: :start }
  var diamonds = "", dates: Html = "", dated_y = F64.infinity(), dated_row = 0
  for event in walk.knot.crossings.map(crossing => crossing.event).sorted_by(event => event.row) {
    y = @y_of(@course.meeting_time(event.passer, event.passed, event.row - 1))
    diamonds.add("M{point(glass_right + 26.0, y)}l12 -10l12 10l-12 10z")
    if event.row != dated_row and dated_y - y >= lettering.size {
      dates.add(lettering.write(walk.sheet.dates[event.row], glass_right + 60.0, y))
      (dated_y, dated_row) = (y, event.row)
    }
  }

  "<path d='{diamonds}' fill='{gold}' stroke='{lead}' stroke-width='2'/>{dates}"
}

pub fn Lancet.draw(self, walk: Walk) -> Html {
  """
    {@panes(walk)}
    <rect x="{glass_left}" y="{@top}" width="{glass_right - glass_left}" height="{@bottom - @top}" filter="url(#seedy)"/>
    {@scale_lines()}{@leashes(walk)}{@scale_bar(@top - bar_height)}{@scale_bar(@bottom)}
    """
}
