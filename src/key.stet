// The key to the panes' colours, which is carved below the inscription.
import markup
import ./braid { Dog }
import ./paint {
  Jewel, Lettering, glass_left, glass_right, lead, limestone, own_jewel, short, trailing_jewel,
}
import ./sheet { Sheet }

const column_width = (glass_right - glass_left) / 3.0
const line_height = 36.0
pub const key_height = 2.0 * line_height

fn swatch(jewel: Jewel, meaning: Str, x: F64, y: F64) -> Html {
  lettering = Lettering { size: 20.0, room: column_width - 64.0, colour: limestone, anchor: :start }
  """
    <g class="swatch"><rect x="{short(x)}" y="{short(y - 13.0)}" width="40" height="26" fill="{jewel.fill()}" stroke="{lead}" stroke-width="3"/>
    {lettering.write(meaning, x + 52.0, y)}</g>
    """
}

// `y` is the middle of its first line.
pub fn draw_key(sheet: Sheet, y: F64) -> Html {
  var swatches: Html = ""
  for dog in Dog.all {
    (name, x) = (sheet.name(dog), glass_left + 50.0 + column_width * F64(Int(dog)))
    swatches.add(swatch(own_jewel(dog), "{name} leads", x, y))
    swatches.add(swatch(trailing_jewel(dog), "{name} is last", x, y + line_height))
  }

  "<g id='key'>{swatches}</g>"
}
