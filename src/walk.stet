// A sheet with its braid and its knot, and their story in words.
import printf
import ./braid { Braid, Overtaking, is_braid_of, is_unbroken, weave }
import ./knot { pull_tight }
import ./sheet { Sheet }
import ./slack { is_taut }
import ./tangle { is_faithful }

pub type Walk { pub readonly sheet: Sheet, pub readonly braid: Braid, pub readonly knot: Braid }
  claim is_braid_of(@braid, @sheet.rows)
  claim is_faithful(@knot.crossings, @braid.crossings) and is_taut(@knot.crossings)
  claim @knot.start == @braid.start and @knot.finish == @braid.finish and is_unbroken(@knot)

pub fn Walk.new(take sheet: Sheet) -> Walk {
  braid = weave(sheet.rows)
  Walk { sheet, knot: pull_tight(braid), braid }
}

pub fn Walk.describe(self, event: Overtaking) -> Text {
  (passer, passed) = (@sheet.name(event.passer), @sheet.name(event.passed))
  way = if event.is_passer_on_top { "over" } else { "under" }
  "{@sheet.dates[event.row]}: {passer} overtakes {passed}, passing {way}"
}

pub const chronicle_ending = " left in the rose (*)\n"

fn totals(crossings: Int, lasting: Int) -> Text {
  "{crossings.with_noun("crossing", "crossings")}, {lasting.with_commas()}{chronicle_ending}"
}

// Lists every crossing in order, and stars those that are left in the knot.
pub fn Walk.chronicle(self) -> Text {
  lasting = Set.of(@knot.crossings.map(crossing => crossing.event))
  var text = ""
  for crossing in @braid.crossings {
    mark = if lasting.has(crossing.event) { "*" } else { " " }
    text.add("{mark} {printf.replace_control_chars(@describe(crossing.event))}\n")
  }

  text + totals(@braid.crossings.size, @knot.crossings.size)
}

fn tells_of_crossing(line: Str) -> Bool {
  (line.starts_with("* ") or line.starts_with("  "))
    and (line.ends_with(", passing over") or line.ends_with(", passing under"))
}

// Whether a file holds one chronicle, with no line added to it.
pub fn is_chronicle(contents: [u8]) -> Bool {
  lines = contents.utf8()?.lines() else return false
  last = lines.last() else return false
  story = lines[..lines.size - 1]
  story.all(line => tells_of_crossing(line))
    and "{last}\n" == totals(story.size, story.count(line => line.starts_with("*")))
}
