// Invents four years of data from a seed.
import random { Rng }
import ./braid { Lane }
import ./sheet { Choice, read_sheet }
import ./walk { Walk }

table Theme | header: Str                 | typical: F64 | places: Int {
  bills     | "Gas,Electricity,Water"     | 80.0         | 2
  vices     | "Coffee,Cheese,Books"       | 45.0         | 2
  evenings  | "Sofa,Garden,Pub"           | 30.0         | 1
  grudges   | "Squirrels,Postmen,Pigeons" | 160.0        | 0
  transport | "Petrol,Trains,Taxis"       | 120.0        | 2
}

const months = 48
const first_year = 2022

// Where each dog is heading for some months, as a share of the typical value.
data Chapter { months: Int, targets: List<F64> }

fn reign(edit rng: Rng, ruler: Int) -> Chapter {
  var targets: List<F64> = [0.25 + 0.2 * rng.float(), 0.7 + 0.3 * rng.float()]
  rng.shuffle(edit targets)
  targets.insert(ruler, 1.7 + 0.3 * rng.float())
  Chapter { months: rng.between(6, 8), targets }
}

fn scuffle(edit rng: Rng) -> Chapter {
  centre = 0.8 + 0.6 * rng.float()
  var targets: List<F64> = [centre - 0.62, centre, centre + 0.62]
  rng.shuffle(edit targets)
  Chapter { months: 2, targets }
}

// Each dog has a reign, and there are scuffles between them.
fn chapters(edit rng: Rng) -> List<Chapter> {
  var rulers = [0, 1, 2], story = List<Chapter>()
  rng.shuffle(edit rulers)
  while story.sum(chapter => chapter.months) < months {
    for ruler in rulers {
      story.push(reign(edit rng, ruler))
      for _ in 0..rng.between(4, 6) { story.push(scuffle(edit rng)) }
    }
  }

  story
}

fn invent(edit rng: Rng, theme: Theme) -> Text {
  story = chapters(edit rng)
  targets = story.flat_map(chapter => List.filled(chapter.months, chapter.targets))
  var text = "Month,{theme.header}\n", aims = copy targets[0], shares = copy targets[0]
  for month in 0..months {
    text.add("{first_year + month / 12}-{(month % 12 + 1).zero_pad(2)}")
    for dog, target in targets[month] {
      // Easing twice makes a dog set off gently as well as arrive gently.
      aims[dog] += 0.6 * (target - aims[dog]) + 0.16 * (rng.float() - 0.5)
      shares[dog] += 0.6 * (aims[dog] - shares[dog])
      text.add(",{(shares[dog] * theme.typical).to_fixed(theme.places)}")
    }

    text.add("\n")
  }

  text
}

// Whether the rose would be a plait that's easy to read, with some crossings slipping away.
fn is_good_story(text: Str) -> Bool {
  story = Walk(read_sheet(text, Choice {}) catch _ { panic("a sample is a valid sheet") })
  knot = story.knot.crossings
  knot.size <= min(14, story.braid.crossings.size - 6)
    and Lane.all.all(lane => knot.count(crossing => crossing.lane == lane) >= 3)
    and knot.map(crossing => crossing.event.row).is_sorted()
}

pub fn sample_csv(seed: Int) -> Text {
  theme = Theme.all[seed.floor_mod(Theme.all.size)]
  var rng = random.new(seed)
  loop {
    text = invent(edit rng, theme)
    if is_good_story(text) { return text }
  }
}
