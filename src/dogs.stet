// The three haloed dogs, who stand in their finishing order under a row of arches.
import markup
import random { Rng }
import ./braid { Dog }
import ./lancet { Lancet }
import ./paint {
  Lettering, glass_left, glass_right, gold, ink, lead, leash, own_jewel, point, short,
}
import ./walk { Walk }

table Breed | coat: Str | bib: Str  | socks: Str {
  beagle    | "#b9712d" | "#fff6e4" | "#fff6e4"
  corgi     | "#e8862a" | "#fff6e4" | "#fff6e4"
  husky     | "#566174" | "#f7f8fb" | "#f7f8fb"
  poodle    | "#f6cfd6" | "#fbe2e4" | "#fdeee9"
  dalmatian | "#fbfaf4" | "#fbfaf4" | "#fbfaf4"
  pug       | "#d9b27c" | "#f3dfbc" | "#e6c391"
}

// Each drawing is the right half of a head, centred on the origin.
const beagle_head: Html = embed "art/beagle.svg"
const corgi_head: Html = embed "art/corgi.svg"
const husky_head: Html = embed "art/husky.svg"
const poodle_head: Html = embed "art/poodle.svg"
const dalmatian_head: Html = embed "art/dalmatian.svg"
const pug_head: Html = embed "art/pug.svg"

fn Breed.half_head(self) -> Html {
  match self {
    :beagle => beagle_head
    :corgi => corgi_head
    :husky => husky_head
    :poodle => poodle_head
    :dalmatian => dalmatian_head
    :pug => pug_head
  }
}

const floor = 1570.0
const ledge_height = 70.0
const niche_width = (glass_right - glass_left) / 3.0
const leash_offset = 118.0  // The leash leaves a niche this far right of its dog.

fn mirrored(half: Html) -> Html { "{half}<g transform='scale(-1 1)'>{half}</g>" }

// It sits on the origin, and looks to heaven. Only the leader is crowned, and pants about it.
fn portrait(dog: Dog, breed: Breed, is_crowned: Bool) -> Html {
  body: Html = """
    <path d="M40 -122C85 -115 104 -70 96 -24L40 -10Z" fill="{breed.coat}"/>
    <path d="M56 0C54 -30 106 -34 107 -8Q107 0 98 0ZM84 0v-9M95 0v-9" fill="{breed.socks}"/>
    <path d="M-1 -210H38C58 -175 66 -140 60 -95L48 -18H-1" fill="{breed.coat}"/>
    <path d="M10 -108Q26 -140 59 -108L50 -60H12Z" fill="{breed.socks}" stroke="none"/>
    <path d="M10 -110L12 -24C4 -14 6 0 18 0H46C58 0 58 -16 49 -25L58 -110M24 0v-11M39 0v-11" fill="{breed.socks}"/>
    <path d="M-2 -195H32C46 -168 40 -146 30 -132L28 -142C24 -118 14 -100 -2 -87" fill="{breed.bib}" stroke-width="2.5"/>
    <path d="M-3 -194Q24 -194 40 -208L47 -192Q28 -173 -3 -173" fill="{own_jewel(dog).body}"/>
    <circle cx="24" cy="-187" r="3.5" fill="{gold}" stroke="none"/>
    """
  eye: Html = """
    <circle cx="24" cy="-12" r="7.5" fill="{lead}" stroke="#fff" stroke-width="1.5"/>
    <circle cx="22" cy="-15.5" r="2.6" fill="#fff" stroke="none"/>
    <path d="M14 -29Q24 -33 34 -24M0 26V34C6 43 18 42 24 32" fill="none" stroke-width="3"/>
    """
  tongue: Html = if is_crowned {
    "<path d='M-10 39V54C-10 68 10 68 10 54V39L0 34ZM0 40V55' fill='#f0627c' stroke-width='2.5'/>"
  } else {
    ""
  }

  crown: Html = if is_crowned {
    """
      <path d="M-28 -56L-37 -100L-17 -81L0 -110L17 -81L37 -100L28 -56Q0 -64 -28 -56Z" fill="#f5ae1b"/>
      <circle cy="-76" r="6" fill="{own_jewel(dog).body}" stroke-width="2"/>
      """
  } else {
    ""
  }

  """
    <g class="{breed.name}" stroke="{lead}" stroke-width="4.5" stroke-linejoin="round">
    <path d="M-84 -50C-124 -62 -130 -112 -112 -148C-106 -116 -96 -98 -72 -90Z" fill="{breed.coat}"/>
    {mirrored(body)}<circle cy="-163" r="11" fill="{gold}" stroke-width="3"/>
    <g transform="translate(0 -250)">{mirrored(breed.half_head())}{tongue}{mirrored(eye)}
    <path d="M-13 13Q0 7 13 13Q12 25 0 28Q-12 25 -13 13Z" fill="{lead}" stroke-width="2"/>{crown}</g></g>
    """
}

fn niche(dog: Dog) -> Html {
  half = niche_width / 2.0
  arch = "M{short(-half)} 0V-270C{short(-half)} -370 -60 -410 0 -446C60 -410 {point(half, -370.0)} {short(half)} -270V0"
  """
    <path d="{arch}" fill="{own_jewel(dog).fill()}"/><path d="{arch}" fill="url(#paws)"/>
    <g fill="none"><path d="{arch}" stroke="{lead}" stroke-width="22"/>
    <path d="{arch}" stroke="#b9852a" stroke-width="11"/><path d="{arch}" stroke="#fbe7a6" stroke-width="3"/></g>
    <g transform="translate(0 -258)" stroke="{lead}">
    <circle r="108" fill="url(#halo)" stroke-width="6"/>
    <circle r="72" fill="none" stroke="#d98f1c" stroke-opacity="0.45" stroke-width="44" stroke-dasharray="4 8.57"/>
    <circle r="99" fill="none" stroke="#fffbe2" stroke-width="6" stroke-dasharray="0 12.96" stroke-linecap="round"/></g>
    """
}

fn nameplate(walk: Walk, dog: Dog) -> Html {
  lettering = Lettering { size: 30.0, room: niche_width - 24.0, colour: ink }
  value = walk.sheet.value(walk.sheet.rows.size - 1, dog).label()
  """
    <rect x="{short(-niche_width / 2.0)}" width="{short(niche_width)}" height="{ledge_height}" fill="{own_jewel(dog).tint()}" stroke="{lead}" stroke-width="6"/>
    <g font-weight="bold">{lettering.write(walk.sheet.name(dog), 0.0, 23.0)}</g>
    {Lettering { ..lettering, size: 21.0 }.write(value, 0.0, 51.0)}
    """
}

// Nobody is crowned if the lead is shared at the end.
fn is_outright_winner(walk: Walk, dog: Dog) -> Bool {
  (values, finish) = (walk.sheet.rows[walk.sheet.rows.size - 1], walk.braid.finish)
  dog == finish.leader and values.of(dog) != values.of(finish.middle)
}

pub fn draw_dogs(walk: Walk, lancet: Lancet, edit rng: Rng) -> Html {
  breeds = rng.sample(Breed.all, 3)
  var tethers: Html = "", niches: Html = "", saints: Html = ""
  for place, dog in walk.braid.finish.dogs() {
    x = glass_left + niche_width * (F64(place) + 0.5)
    tethers.add(lancet.tether(dog, :summit, x + leash_offset, floor + ledge_height))
    niches.add("<g transform='translate({point(x, floor)})'>{niche(dog)}</g>")
    saints.add("""
      <g transform="translate({point(x, floor)})">
      {leash(dog, 15.0, "M30 -196C80 -196 {leash_offset} -170 {leash_offset} -90V0")}
      {portrait(dog, breeds[Int(dog)], is_outright_winner(walk, dog))}{nameplate(walk, dog)}</g>
      """)
  }

  "<g id='dogs'>{tethers}{niches}{saints}</g>"
}
