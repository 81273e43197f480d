// The long-suffering walker, who holds all three leashes at the foot of the window.
import markup
import random { Rng }
import ./lancet { Lancet, bar_height }
import ./paint { Lettering, centre, ink, lead, point }
import ./walk { Walk }

const park: Html = embed "art/park.svg"
const figure: Html = embed "art/walker.svg"

pub const panel_height = 660.0
const fist_depth = 142.0
const raincoats: [Str; 4] = ["#f6c521", "#f58a1f", "#7fd4ee", "#e9dcc0"]

fn epitaph(crossings: Int) -> Text {
  if crossings == 0 { return "The Walker, who was spared" }
  "The Walker, who bore {crossings.with_noun("crossing", "crossings")} and let go of nothing"
}

pub fn draw_walker(walk: Walk, lancet: Lancet, edit rng: Rng) -> Html {
  top = lancet.bottom + bar_height
  var tethers: Html = ""
  for place, dog in walk.braid.start.dogs() {
    tethers.add(lancet.tether(dog, :foot, centre + 12.0 * F64(place - 1), top + fist_depth))
  }

  words = Lettering { size: 27.0, room: 820.0, colour: ink }.write(
    epitaph(walk.braid.crossings.size),
    0.0,
    panel_height - 28.0,
  )
  """
    {tethers}<g transform="translate({point(centre, top)})" fill="{raincoats[rng.below(raincoats.size)]}">
    {park}{figure}
    <rect x="-430" y="{panel_height - 54.0}" width="860" height="54" fill="url(#scroll)" stroke="{lead}" stroke-width="6"/>
    <g font-style="italic">{words}</g></g>
    """
}
