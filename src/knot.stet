// Pulls a braid tight. This module only chooses the moves, and ./tangle makes them.
//
// In a *sweep*, one leash passes over both of the others, or under both: two crossings in a row,
// in different lanes, with the same twist. A sweep can slide along a run of crossings between the
// other two leashes. A *half turn* of the whole braid is two sweeps that overlap, and can slide
// along any crossings that twist its way. Either may then meet a crossing that undoes it.
part proofs/knot

import ./braid { Braid, Crossing, Lane }
import ./slack { Ending, ending_of, ending_shows_tautness, extended, is_over, is_taut }
import ./tangle { cancel, is_faithful, slide, undoes }

fn is_alike(one: Crossing, other: Crossing) -> Bool {
  one.lane == other.lane and one.twist() == other.twist()
}

fn is_sweep(crossings: [Crossing], at: Int) -> Bool {
  0 <= at < crossings.size - 1
    and crossings[at].lane != crossings[at + 1].lane
    and crossings[at].twist() == crossings[at + 1].twist()
}

fn is_half_turn(crossings: [Crossing], at: Int) -> Bool {
  is_sweep(crossings, at) and is_sweep(crossings, at + 1)
}

// Where the run of like crossings that ends at `last` begins.
fn run_start(crossings: [Crossing], last: Int) -> Int {
  claim result == start_of_run(crossings, last)

  var start = last
  while start > 0 and is_alike(crossings[start - 1], crossings[last]) { start -= 1 }

  start
}

// Going back from `from` over crossings with this twist, the first place that has the other twist
// or begins a half turn.
fn next_obstacle(crossings: [Crossing], from: Int, twist: Int) -> Int? {
  for at in reverse 0..from + 1 {
    if crossings[at].twist() != twist or is_half_turn(crossings, at) { return at }
  }

  none
}

// Slides at each of these places in turn, and then cancels the pair that has met.
data Pull { slides: List<Int>, meeting: Int }

// Brings a sweep up through the run that includes `run`, to meet `target`, which will be at `top`.
fn sweep_sliding_up(crossings: [Crossing], run: Int, target: Crossing, top: Int) -> Pull? {
  claim if sweep_is_below(crossings, run, target.lane, not is_over(target)) { result is not none }

  sweep = run_start(crossings, run) - 2
  if not is_sweep(crossings, sweep) or not undoes(crossings[sweep + 1], target) { return none }
  Pull { slides: List.filled_by(top - 2 - sweep, i => sweep + i), meeting: top - 1 }
}

fn sweep_sliding_down(crossings: [Crossing], top: Int) -> Pull? {
  claim if sweeps_at(crossings, top - 1)
      and run_follows_sweep(crossings, top - 2, crossings[top].lane, not is_over(crossings[top])) {
    result is not none
  }

  if top < 3 or not is_sweep(crossings, top - 1) { return none }
  run = run_start(crossings, top - 2)
  if run == 0 or crossings[run].lane != crossings[top].lane { return none }

  slides = List.filled_by(top - 1 - run, i => top - 2 - i)
  if undoes(crossings[run - 1], crossings[top - 1]) { return Pull { slides, meeting: run - 1 } }

  // Another sweep may come up to meet it.
  rising = try sweep_sliding_up(crossings, run - 1, target: crossings[top], top: run + 1)
  Pull { ..rising, slides: slides + rising.slides }
}

// A half turn moves one place for each crossing that it passes, and needs a slide to do so unless
// the lanes already alternate. It takes the lanes of the crossings that it passes.
fn half_turn_sliding_up(crossings: [Crossing], top: Int) -> Pull? {
  require 0 <= top < crossings.size
  claim if (every at in 0..top { is_over(crossings[at]) != is_over(crossings[top]) })
      and (any at in 0..top - 2 { turns_at(crossings, at) }) {
    result is not none
  }

  twist = -crossings[top].twist()
  turn = try next_obstacle(crossings, top - 1, twist)
  if crossings[turn].twist() != twist { return none }

  var slides = List<Int>()
  for at in turn..top - 3 {
    if crossings[at + 3].lane == crossings[at + 2].lane { slides.push(at) }
  }

  if crossings[top].lane != crossings[top - 1].lane { slides.push(top - 3) }
  Pull { slides, meeting: top - 1 }
}

fn half_turn_sliding_down(crossings: [Crossing], top: Int) -> Pull? {
  require 0 <= top < crossings.size
  claim if turns_at(crossings, top - 2)
      and (every at in 0..top - 2 { not turns_at(crossings, at) })
      and (any at in 0..top { is_over(crossings[at]) != is_over(crossings[top]) }) {
    result is not none
  }

  if not is_half_turn(crossings, top - 2) { return none }
  twist = crossings[top].twist()
  meeting = try next_obstacle(crossings, top - 3, twist)

  // An earlier half turn in the way has already found nothing to meet.
  if crossings[meeting].twist() == twist { return none }

  var slides = List<Int>()
  for at in reverse meeting + 2..top - 1 {
    if crossings[at - 1].lane == crossings[at].lane { slides.push(at) }
  }

  if crossings[meeting].lane != crossings[meeting + 1].lane { slides.push(meeting + 1) }
  Pull { slides, meeting }
}

// A way to lose two crossings that the last one has opened up.
fn find_pull(crossings: [Crossing], may_slide: Bool) -> Pull? {
  // It misses no slack.
  claim if may_slide and result is none and ending_of(crossings).shape == :slack {
    crossings.size > 0 and ending_of(crossings[..crossings.size - 1]).shape == :slack
  }

  top = crossings.size - 1
  if top < 1 { return none }
  proof shape_always_fits(crossings, top)
  proof twists_always_fit(crossings, top)
  if undoes(crossings[top - 1], crossings[top]) { return Pull { slides: [], meeting: top - 1 } }
  if not may_slide or is_alike(crossings[top - 1], crossings[top]) { return none }

  sweep_sliding_up(crossings, top - 1, target: crossings[top], top: top)
    else sweep_sliding_down(crossings, top)
    else half_turn_sliding_up(crossings, top)
    else half_turn_sliding_down(crossings, top)
}

fn pull_once(loose: [Crossing], may_slide: Bool) -> List<Crossing> {
  claim is_faithful(result, loose) and result.size <= loose.size
  claim if may_slide and result.size == loose.size { ending_of(loose).shape != :slack }

  var tight = List<Crossing>()
  for done, crossing in loose {
    invariant is_faithful(tight, loose[..done])
    invariant tight.size <= done
    invariant if may_slide and tight.size == done {
      tight == loose[..done] and ending_of(tight).shape != :slack
    }

    tight.push(crossing)
    pull = find_pull(tight, may_slide) else continue
    for at in pull.slides {
      invariant is_faithful(tight, loose[..done + 1])

      slide(edit tight, at)
    }

    cancel(edit tight, pull.meeting)
  }

  tight
}

pub fn pull_tight(braid: Braid) -> Braid {
  claim is_faithful(result.crossings, braid.crossings)
  claim is_taut(result.crossings)
  claim result.start == braid.start and result.finish == braid.finish
  claim terminates

  // Sliding puts dates out of order, so whatever can go without it goes first.
  var crossings = pull_once(braid.crossings, may_slide: false)
  loop {
    decreases crossings.size

    tighter = pull_once(crossings, may_slide: true)
    if tighter.size == crossings.size {
      proof ending_shows_tautness(crossings)
      return Braid { ..braid, crossings }
    }

    crossings = tighter
  }
}
