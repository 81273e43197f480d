// Puts the whole picture together, in its wall.
import markup
import random { Rng }
import ./dogs { draw_dogs }
import ./key { draw_key, key_height }
import ./lancet { Lancet, bar_height }
import ./paint {
  Lettering, centre, glass_left, glass_right, gold, jewel_gradients, lead, limestone, point, width,
}
import ./rose { draw_rose }
import ./scale { Scale }
import ./walk { Walk }
import ./walker { draw_walker, panel_height }

const tracery: Html = embed "art/tracery.svg"
const materials: Html = embed "art/materials.svg"

const springing = 870.0  // The arch begins here.
const lancet_top = 1830.0

const night_blues: [Str; 8] = [
  "#151540", "#1c1a50", "#111236", "#231748", "#151f4a", "#2b1544", "#10183c", "#22205c",
]

// The dark diamonds behind everything, in a tile that's large enough not to look repeated.
fn quarries(edit rng: Rng) -> Html {
  (columns, rows) = (10, 12)
  tints = List.filled_by(columns * rows, _ => night_blues[rng.below(night_blues.size)])
  var diamonds: Html = ""
  for row in 0..=rows {
    for column in 0..=columns {
      tint = tints[row % rows * columns + column % columns]
      x = F64(43 * column) - if row % 2 == 0 { 0.0 } else { 21.5 }
      diamonds.add("<path d='M{x} {34 * row - 34}l21.5 34l-21.5 34l-21.5 -34z' fill='{tint}'/>")
    }
  }

  """
    <pattern id="quarries" x="{glass_left}" width="{43 * columns}" height="{34 * rows}" patternUnits="userSpaceOnUse">
    <g stroke="{lead}" stroke-width="2.5">{diamonds}</g></pattern>
    """
}

// The edge of the glass, or a line this far outside it.
fn arch(sill: F64, outside: F64) -> Text {
  (left, right) = (glass_left - outside, glass_right + outside)
  radius = glass_right - glass_left + outside
  apex = springing - (radius * radius - (centre - glass_left).powi(2)).sqrt()
  curve = "A{radius} {radius} 0 0 1"
  "M{point(left, sill + outside)}V{springing}{curve} {point(centre, apex)}{curve} {point(right, springing)}V{sill + outside}Z"
}

fn frame(sill: F64) -> Html {
  (border, stone) = (arch(sill, 11.0), arch(sill, 36.0))
  """
    <g fill="none">
    <path d="{stone}" stroke="#08070a" stroke-width="36"/>
    <path d="{stone}" stroke="#3d3743" stroke-width="26"/>
    <path d="{stone}" stroke="#5a5260" stroke-width="7"/>
    <path d="{border}" stroke="{lead}" stroke-width="28"/>
    <path d="{border}" stroke="#c4122f" stroke-width="16" stroke-dasharray="44 84"/>
    <path d="{border}" stroke="#1e5fdc" stroke-width="16" stroke-dasharray="44 84" stroke-dashoffset="64"/>
    <path d="{border}" stroke="{gold}" stroke-width="13" stroke-dasharray="0 64" stroke-dashoffset="10" stroke-linecap="round"/>
    </g>
    """
}

// `is_window` knows a window by these, even one from an older version, so they have to stay last.
const last_words = "◆ marks a crossing that holds fast when the braid is pulled tight in the rose."

fn inscription(walk: Walk, scale: Scale, title: Str, top: F64) -> Html {
  dates = walk.sheet.dates
  taken = if walk.sheet.gathering is some(gathering) { "{gathering.description()} " } else { "" }
  scaled = if scale is :log(_) { ", on a logarithmic scale" } else { "" }
  span = "{walk.sheet.names.join(" · ")}, {taken}from {dates[0]} to {dates[dates.size - 1]}{scaled}"
  small = Lettering { size: 20.0, room: 1100.0, colour: "#a99e8a" }
  Html.join([
    Lettering { size: 52.0, room: 1080.0, colour: gold }.write(title, centre, top),
    Lettering { size: 26.0, room: 1080.0, colour: limestone }.write(span, centre, top + 58.0),
    small.write(
      "Time climbs. Where leashes cross, the one that changed more is on top.",
      centre,
      top + 104.0,
    ),
    small.write(last_words, centre, top + 134.0),
  ])
}

pub fn draw_window(walk: Walk, title: Str, seed: Int, scale: Scale) -> Text {
  var rng = random.new(seed)
  lancet = Lancet(walk, lancet_top, scale)
  sill = lancet.bottom + bar_height + panel_height
  height = sill + 330.0 + key_height
  picture: Html = """
    <svg xmlns="http://www.w3.org/2000/svg" viewBox="0 0 {width} {height}" width="{width}" height="{height}" font-family="Palatino, 'Palatino Linotype', Georgia, 'Liberation Serif', serif">
    <title>{title}</title>
    <defs>{materials}{jewel_gradients()}{quarries(edit rng)}</defs>
    <rect width="{width}" height="{height}" fill="url(#ashlar)"/>
    <path d="{arch(sill, 0.0)}" fill="url(#quarries)"/>
    {tracery}
    {draw_dogs(walk, lancet, edit rng)}
    {draw_walker(walk, lancet, edit rng)}
    {lancet.draw(walk)}
    {frame(sill)}
    {draw_rose(walk)}
    {lancet.dates(walk)}{lancet.lasting_marks(walk)}
    {draw_key(walk.sheet, sill + 310.0)}
    {inscription(walk, scale, title, sill + 120.0)}
    </svg>

    """
  picture.xml()
}

pub const window_ending = "</svg>\n"

// Whether a file holds one window, with nothing before or after it.
pub fn is_window(contents: [u8]) -> Bool {
  inside = contents.strip_prefix("<svg ")?.strip_suffix(window_ending) else return false
  inside.trim_end().ends_with(">{last_words}</text>") and not inside.contains("<svg ")
}
