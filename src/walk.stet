// A sheet with its braid and its knot, and their story in words.
import printf
import ./braid { Braid, Overtaking, is_braid_of, is_unbroken, weave }
import ./knot { pull_tight }
import ./sheet { Sheet }
import ./slack { is_taut }
import ./tangle { is_faithful }

pub type Walk { pub readonly sheet: Sheet, pub readonly braid: Braid, pub readonly knot: Braid }
  claim is_braid_of(@braid, @sheet.rows)
  claim is_faithful(@knot.crossings, @braid.crossings) and is_taut(@knot.crossings)
  claim @knot.start == @braid.start and @knot.finish == @braid.finish and is_unbroken(@knot)

pub fn Walk.new(take sheet: Sheet) -> Walk {
  braid = weave(sheet.rows)
  Walk { sheet, knot: pull_tight(braid), braid }
}

pub fn Walk.describe(self, event: Overtaking) -> Text {
  (passer, passed) = (@sheet.name(event.passer), @sheet.name(event.passed))
  way = if event.is_passer_on_top { "over" } else { "under" }
  "{@sheet.dates[event.row]}: {passer} overtakes {passed}, passing {way}"
}

const chronicle_ending = " left in the rose (*)\n"

// Lists every crossing in order, and stars those that are left in the knot.
pub fn Walk.chronicle(self) -> Text {
  lasting = Set.of(@knot.crossings.map(crossing => crossing.event))
  var text = ""
  for crossing in @braid.crossings {
    mark = if lasting.has(crossing.event) { "*" } else { " " }
    text.add("{mark} {printf.replace_control_chars(@describe(crossing.event))}\n")
  }

  total = @braid.crossings.size.with_noun("crossing", "crossings")
  text + "{total}, {@knot.crossings.size.with_commas()}{chronicle_ending}"
}

// Whether a file that starts and ends with these bytes is a chronicle.
pub fn is_chronicle(start: [u8], end: [u8]) -> Bool {
  (story, totals) = (end.strip_suffix(chronicle_ending) else return false).cut_last('\n')
  if totals is none { return start.starts_with("0 crossings, 0") }
  ["* ", "  "].any(mark => start.starts_with(mark))
    and ["over", "under"].any(way => story.ends_with(", passing {way}"))
}
