// The colours, measures and lettering that all parts of the picture share.
import markup
import unicode
import ./braid { Dog }

pub const width = 1200.0
pub const centre = 600.0
pub const glass_left = 170.0
pub const glass_right = 1030.0

pub const lead = "#0c0a10"
pub const gold = "#f2c65a"
pub const parchment = "#f6e9c6"
pub const ink = "#2a170c"
pub const limestone = "#d9ccb0"  // For what's carved in the wall.

pub table Jewel | light: Str | body: Str | deep: Str {
  ruby          | "#ff8f7c"  | "#e3163a" | "#6d0420"
  sapphire      | "#8fd6ff"  | "#1b66f0" | "#0b1c7c"
  emerald       | "#a6f7a8"  | "#0caa5c" | "#03482f"
  amber         | "#ffd98a"  | "#f57f14" | "#8f2f05"
  amethyst      | "#eab0ff"  | "#9a36dc" | "#3e1078"
  citrine       | "#fffbc0"  | "#f0c81e" | "#8f6a06"
}

// The colour of a dog's leash, and of the panes in which it leads.
pub table own_jewel(dog: Dog) -> Jewel {
  :first  => :ruby
  :second => :sapphire
  :third  => :emerald
}

// The colour of the panes in which it comes last.
pub table trailing_jewel(dog: Dog) -> Jewel {
  :first  => :amber
  :second => :amethyst
  :third  => :citrine
}

// Each jewel is lit from three directions, so that neighbouring panes differ.
const lightings: [(F64, F64); 3] = [(0.5, 0.5), (0.38, 0.3), (0.62, 0.68)]

pub fn Jewel.fill(self, variety: Int = 0) -> Text { "url(#{@name}{variety % lightings.size})" }

// Pale enough to write on.
pub fn Jewel.tint(self) -> Text { "url(#{@name}-tint)" }

pub fn jewel_gradients() -> Html {
  var gradients: Html = ""
  for jewel in Jewel.all {
    gradients.add("""
      <radialGradient id="{jewel.name}-tint" r="0.75"><stop offset="0.2" stop-color="#fffaea"/>
      <stop offset="0.65" stop-color="{jewel.light}"/><stop offset="1" stop-color="{jewel.body}"/></radialGradient>
      """)
    for variety, (x, y) in lightings {
      gradients.add("""
        <radialGradient id="{jewel.name}{variety}" cx="{x}" cy="{y}" r="0.72">
        <stop stop-color="{jewel.light}"/><stop offset="0.48" stop-color="{jewel.body}"/>
        <stop offset="1" stop-color="{jewel.deep}"/></radialGradient>
        """)
    }
  }

  gradients
}

pub fn short(length: F64) -> F64 { length.round_to(2) }
pub fn point(x: F64, y: F64) -> Text { "{short(x)} {short(y)}" }

pub type Anchor = start | middle | end

// Text has this size, unless it has to shrink to fit in `room`.
pub data Lettering { size: F64, room: F64, colour: Str, anchor: Anchor = :middle }

// The viewer chooses the font, so this is a generous guess, as a share of the size.
const letter_width = 0.58

pub fn Lettering.size_for(self, text: Str) -> F64 {
  min(@size, @room / (letter_width * F64(max(unicode.display_width(text), 1))))
}

// `y` is the middle of the line.
pub fn Lettering.write(self, text: Str, x: F64, y: F64) -> Html {
  size = @size_for(text)
  """
    <text x="{short(x)}" y="{short(y + 0.33 * size)}" font-size="{short(size)}" fill="{@colour}" text-anchor="{@anchor}">{text}</text>

    """
}

// Draws one strap for each path, with its lead below it and its stitches on top. The leather may
// begin a little before the lead, to hide the joint with an earlier piece.
pub fn strap(dog: Dog, thickness: F64, lead_path: Str, leather_path: Str) -> Html {
  jewel = own_jewel(dog)
  stitches: Html = if thickness < 7.0 {
    ""
  } else {
    """
      <path d="{leather_path}" stroke="{parchment}" stroke-width="{short(thickness * 0.11)}" stroke-dasharray="{short(thickness * 0.4)}"/>
      """
  }

  """
    <g class="{dog.name}" fill="none" stroke-linejoin="round">
    <path d="{lead_path}" stroke="{lead}" stroke-width="{short(thickness)}"/>
    <path d="{leather_path}" stroke="{jewel.light}" stroke-width="{short(thickness * 0.56)}"/>
    <path d="{leather_path}" stroke="{jewel.body}" stroke-width="{short(thickness * 0.4)}"/>{stitches}</g>

    """
}

pub fn leash(dog: Dog, thickness: F64, path: Str) -> Html { strap(dog, thickness, path, path) }
