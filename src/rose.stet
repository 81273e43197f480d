// The rose window: the knot bent into a ring, with its dates in the petals.
//
// The ring is divided into equal *slots*, clockwise from the bottom. Slot 0 holds the clasp where
// the leashes begin and end, and slot n holds the nth crossing. The leader runs on the right, as
// it does in the braid, and going clockwise that's the inside. Outside, the ring would be the
// braid's mirror image, which is another tangle.
import markup
import math { tau }
import ./braid { Crossing, Dog, Lane, Order }
import ./paint {
  Jewel, Lettering, centre, gold, ink, lead, leash, own_jewel, point, short, trailing_jewel,
}
import ./walk { Walk }

const middle_y = 725.0
const rim_radius = 388.0
const petal_root = 262.0
const heart_radius = 104.0
const inner_track = 130.0
const track_gap = 53.0

// With fewer crossings, plain petals fill the gaps. With more, not every date has room.
const min_petals = 22
const max_petals = 96
const plain_petals: [Jewel; 2] = [:ruby, :sapphire]

// `orders[n]` holds between slots n and n + 1.
type Ring { crossings: [Crossing], orders: List<Order> }

fn Ring.new(walk: Walk) -> Ring {
  var orders: List<Order> = [walk.knot.start]
  for crossing in walk.knot.crossings {
    orders.push(orders[orders.size - 1].swapped(crossing.lane))
  }

  Ring { crossings: walk.knot.crossings, orders }
}

fn Ring.slots(self) -> Int { @orders.size }

// Curves are drawn through this many points in each half of a slot.
fn Ring.detail(self) -> Int { max(2, 180.ceil_div(@slots())) }

fn track_radius(order: Order, dog: Dog) -> F64 {
  place = order.dogs().find(dog) else panic("every dog has a place")
  inner_track + track_gap * F64(2 - place)
}

fn Ring.radius(self, dog: Dog, sample: Int) -> F64 {
  (slot, within) = ((sample + @detail()) / (2 * @detail()), (sample + @detail()) % (2 * @detail()))
  before = track_radius(@orders[max(slot - 1, 0)], dog)
  after = track_radius(@orders[min(slot, @slots() - 1)], dog)
  eased = (1.0 - (F64(within) / F64(4 * @detail()) * tau).cos()) / 2.0
  before + (after - before) * eased
}

fn polar(radius: F64, turns: F64) -> Text {
  point(-radius * (turns * tau).sin(), radius * (turns * tau).cos())
}

fn Ring.point_at(self, radius: F64, sample: Int) -> Text {
  polar(radius, F64(sample) / F64(2 * @detail() * @slots()))
}

// Both ends are included, and are counted in half slots.
fn Ring.samples(self, from: Int, to: Int) -> List<Int> {
  List.filled_by((to - from) * @detail() + 1, index => from * @detail() + index)
}

fn Ring.strand(self, dog: Dog, from: Int, to: Int) -> Text {
  "M{@samples(from, to).map(sample => @point_at(@radius(dog, sample), sample)).join(" ")}"
}

// The edge that whichever dog is in this place makes, between two slots.
fn Ring.edge(self, place: Int, from: Int, to: Int) -> List<Text> {
  @samples(2 * from, 2 * to).map(sample => {
    radii = Dog.all.map(dog => @radius(dog, sample)).sorted_by(radius => -radius)
    @point_at(radii[place], sample)
  })
}

fn Ring.panes(self) -> Html {
  var glass: Html = ""
  for lane in Lane.all {
    var from = 0
    for to in 1..=@slots() {
      if to < @slots() and @crossings[to - 1].lane != lane { continue }
      order = @orders[from]
      jewel = if lane == :front { own_jewel(order.leader) } else { trailing_jewel(order.last) }
      outline = @edge(Int(lane), from, to) + @edge(Int(lane) + 1, from, to).reversed()
      glass.add("<path d='M{outline.join(" ")}Z' fill='{jewel.fill(to)}'/>\n")
      from = to
    }
  }

  glass
}

// All three leashes are laid first, and then the top one again at each crossing.
fn Ring.leashes(self, walk: Walk) -> Html {
  thickness = min(24.0, 0.6 * tau * inner_track / F64(@slots()))
  var straps = Html.join(Dog.all.map(dog => leash(dog, thickness, @strand(dog, 0, 2 * @slots()))))
  for index, crossing in @crossings {
    top = crossing.event.top()
    bridge = leash(top, thickness, @strand(top, 2 * index + 1, 2 * index + 3))
    straps.add("<g><title>{walk.describe(crossing.event)}</title>{bridge}</g>")
  }

  "<g id='knot'>{straps}</g>"
}

fn petal_outline(petals: Int) -> Text {
  half = 0.5 / F64(petals)
  tip = rim_radius - 10.0
  shoulder = tip - min(50.0, 900.0 / F64(petals))
  "M{polar(petal_root, -half)}L{polar(shoulder, -half)}Q{polar(tip - 8.0, -0.8 * half)} {polar(tip, 0.0)}"
    + "Q{polar(tip - 8.0, 0.8 * half)} {polar(shoulder, half)}L{polar(petal_root, half)}Z"
}

fn Ring.petals(self, walk: Walk) -> Html {
  spacing = min_petals.ceil_div(@slots())
  count = min(@slots() * spacing, max_petals)
  outline = petal_outline(count)
  lettering = Lettering { size: min(23.0, 1300.0 / F64(count)), room: 98.0, colour: ink }
  var petals: Html = ""
  for petal in 0..count {
    degrees = 360.0 * F64(petal) / F64(count)
    slot = if petal % spacing == 0 { (2 * petal * @slots() + count) / (2 * count) } else { 0 }
    var fill = plain_petals[min(petal, count - petal) % plain_petals.size].fill()
    var painting: Html = "<use href='#paw' fill='{gold}' transform='translate(0 {petal_root + 62.0}) scale({short(-lettering.size / 19.0)})'/>"
    if slot > 0 {
      event = @crossings[slot - 1].event
      fill = own_jewel(event.top()).tint()
      upright = if degrees <= 180.0 { -90 } else { 90 }
      label = lettering.write(walk.sheet.dates[event.row], 0.0, 0.0)
      painting =
        "<g class='date' transform='translate(0 {petal_root + 53.0}) rotate({upright})'>{label}</g>"
    }

    petals.add("""
      <g transform="rotate({short(degrees)})"><path d="{outline}" fill="{fill}" stroke="{lead}" stroke-width="{short(min(7.0, 200.0 / F64(count)))}"/>{painting}</g>
      """)
  }

  "<g font-weight='bold'>{petals}</g>"
}

fn heart(walk: Walk) -> Html {
  (left, total) = (walk.knot.crossings.size, walk.braid.crossings.size)
  (count, verdict) = if total == 0 {
    ("Pax", "none ever crossed")
  } else if left == 0 {
    ("Pax", "all {total.with_commas()} came undone")
  } else {
    (left.with_commas(), "of {total.with_noun("crossing", "crossings")}")
  }

  small = Lettering { size: 21.0, room: 190.0, colour: ink }
  """
    <circle r="{heart_radius}" fill="url(#halo)" stroke="{lead}" stroke-width="7"/>
    <circle r="{heart_radius - 11.0}" fill="none" stroke="{ink}" stroke-width="3" stroke-dasharray="0 9" stroke-linecap="round"/>
    <use href="#paw" fill="{ink}" transform="translate(0 -64)"/>
    <g font-weight="bold">{Lettering { ..small, size: 68.0, room: 160.0 }.write(count, 0.0, -14.0)}</g>
    {small.write(verdict, 0.0, 32.0)}{small.write(if left == 0 { "" } else { "held fast" }, 0.0, 57.0)}
    """
}

// Its arrows point the way that time runs.
fn clasp() -> Html {
  """
    <rect x="-17" y="{inner_track - 21.0}" width="34" height="{2.0 * track_gap + 42.0}" rx="10" fill="url(#halo)" stroke="{lead}" stroke-width="5"/>
    <path d="M6 {inner_track - 9.0}l-12 9l12 9m0 {track_gap - 18.0}l-12 9l12 9m0 {track_gap - 18.0}l-12 9l12 9" fill="none" stroke="{ink}" stroke-width="4"/>
    """
}

pub fn draw_rose(walk: Walk) -> Html {
  ring = Ring(walk)
  """
    <g id="rose" transform="translate({centre} {middle_y})">
    <circle r="{rim_radius}" fill="#5a0a26"/>
    {ring.petals(walk)}
    <circle r="{petal_root}" fill="#0d1038" stroke="{lead}" stroke-width="16"/>
    <circle r="{petal_root}" fill="none" stroke="{gold}" stroke-width="5"/>
    {ring.panes()}{ring.leashes(walk)}{clasp()}{heart(walk)}
    <g fill="none"><circle r="{rim_radius}" stroke="{lead}" stroke-width="28"/>
    <circle r="{rim_radius}" stroke="#6b4a12" stroke-width="16"/>
    <circle r="{rim_radius}" stroke="{gold}" stroke-width="11" stroke-dasharray="0 {short(tau * rim_radius / 132.0)}" stroke-linecap="round"/></g>
    </g>
    """
}
