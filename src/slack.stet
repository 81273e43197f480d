// What it means for a braid to have no slack, and a way to tell by reading it once from the start.
// Only proofs use this module.
import ./braid { Crossing, Lane }

pub spec fn is_over(crossing: Crossing) -> Bool { crossing.event.is_passer_on_top }

// The braid with the triangle that begins at `at` turned over, if there is one and it's free to.
pub spec fn slid(crossings: [Crossing], at: Int) -> [Crossing] {
  if not 0 <= at < crossings.size - 2 { return crossings }
  (first, second, third) = (crossings[at], crossings[at + 1], crossings[at + 2])
  is_locked = is_over(first) != is_over(second) and is_over(second) != is_over(third)
  if first.lane == second.lane or second.lane == third.lane or is_locked { return crossings }
  turned = [
    Crossing { lane: second.lane, event: third.event },
    Crossing { lane: first.lane, event: second.event },
    Crossing { lane: second.lane, event: first.event },
  ]
  crossings[..at] + turned + crossings[at + 3..]
}

spec fn slid_at_each(crossings: [Crossing], places: [Int]) -> [Crossing] {
  last = places.last() else return crossings
  slid(slid_at_each(crossings, places[..places.size - 1]), last)
}

spec fn has_undoing_pair(crossings: [Crossing]) -> Bool {
  any at in 1..crossings.size {
    crossings[at - 1].lane == crossings[at].lane
      and is_over(crossings[at - 1]) != is_over(crossings[at])
  }
}

// However its leashes are slid about, no crossing ever comes next to one that undoes it.
pub spec fn is_taut(crossings: [Crossing]) -> Bool {
  every places: List<Int> { not has_undoing_pair(slid_at_each(crossings, places)) }
}

// How a braid ends, which is all that decides whether more crossings will give it slack. In the
// examples, a and b cross in the two lanes, and A and B undo them. ./knot explains the terms.
pub spec type Shape =
  | empty
  | run                    // Like crossings, with nothing before them that matters: Abb.
  | sweep                  // A sweep is at the end, or can slide there: ab, abAA.
  | run_after_sweep        // abb, abAAb.
  | half_of_undoing_sweep  // abbA, since AB would slide down to the a.
  | half_turn              // There's one somewhere, and every crossing twists its way: abaabb.
  | slack

// `lane` and `is_over` are the last crossing's, or for a sweep those of its second. A braid is
// *mixed* if it twists both ways.
pub spec data Ending { shape: Shape, lane: Lane, is_over: Bool, is_mixed: Bool }

spec fn slack_ending() -> Ending {
  Ending { shape: :slack, lane: :rear, is_over: true, is_mixed: true }
}

pub spec fn extended(before: Ending, crossing: Crossing) -> Ending {
  (same_lane, same_twist) = (before.lane == crossing.lane, before.is_over == is_over(crossing))
  is_mixed = before.shape != :empty and (before.is_mixed or not same_twist)
  last = Ending { shape: :run, lane: crossing.lane, is_over: is_over(crossing), is_mixed }
  half_turn = if is_mixed {
    slack_ending()
  } else {
    Ending { ..last, shape: :half_turn, lane: :rear }
  }

  match (before.shape, same_lane, same_twist) {
    (:empty, _, _) => last
    (:half_turn, _, _) | (:sweep, false, true) => half_turn
    (:slack, _, _) | (_, true, false) | (:half_of_undoing_sweep, false, true) => slack_ending()
    (:sweep, false, false) => Ending { ..before, is_mixed }
    (:sweep, true, true) | (:run_after_sweep, true, true) => Ending {
      ..last,
      shape: :run_after_sweep,
    }
    (:run_after_sweep, false, false) => Ending { ..last, shape: :half_of_undoing_sweep }
    (_, false, true) => Ending { ..last, shape: :sweep }
    else => last
  }
}

pub spec fn ending_of(crossings: [Crossing]) -> Ending {
  claim result.is_mixed or result.shape != :half_of_undoing_sweep

  last = crossings.last()
    else return Ending { shape: :empty, lane: :rear, is_over: true, is_mixed: false }

  extended(ending_of(crossings[..crossings.size - 1]), last)
}

proof fn same_from_then_on(one: [Crossing], other: [Crossing], rest: [Crossing]) {
  require ending_of(one) == ending_of(other)
  claim ending_of(one + rest) == ending_of(other + rest)

  if rest.size > 0 { same_from_then_on(one, other, rest[..rest.size - 1]) }
}

proof fn turning_keeps_the_ending(
  before: Ending,
  first: Crossing,
  second: Crossing,
  third: Crossing,
) {
  require before.is_mixed or before.shape != :half_of_undoing_sweep
  require first.lane != second.lane and second.lane != third.lane
  require is_over(first) == is_over(second) or is_over(second) == is_over(third)
  claim extended(extended(extended(before, first), second), third)
    == extended(
      extended(extended(before, Crossing { lane: second.lane, event: third.event }), Crossing {
        lane: first.lane,
        event: second.event,
      }),
      Crossing { lane: second.lane, event: first.event },
    )
}

proof fn sliding_keeps_the_ending(crossings: [Crossing], at: Int) {
  claim ending_of(slid(crossings, at)) == ending_of(crossings)

  after = slid(crossings, at)
  if after != crossings {
    turning_keeps_the_ending(
      ending_of(crossings[..at]),
      crossings[at],
      crossings[at + 1],
      crossings[at + 2],
    )
    same_from_then_on(after[..at + 3], crossings[..at + 3], crossings[at + 3..])
  }
}

proof fn any_sliding_keeps_the_ending(crossings: [Crossing], places: [Int]) {
  claim ending_of(slid_at_each(crossings, places)) == ending_of(crossings)

  if places.last() is some(last) {
    any_sliding_keeps_the_ending(crossings, places[..places.size - 1])
    sliding_keeps_the_ending(slid_at_each(crossings, places[..places.size - 1]), last)
  }
}

proof fn undoing_pair_is_slack(crossings: [Crossing]) {
  claim if has_undoing_pair(crossings) { ending_of(crossings).shape == :slack }

  if crossings.size > 0 { undoing_pair_is_slack(crossings[..crossings.size - 1]) }
}

pub proof fn ending_shows_tautness(crossings: [Crossing]) {
  require ending_of(crossings).shape != :slack
  claim is_taut(crossings)

  prove every places: List<Int> { not has_undoing_pair(slid_at_each(crossings, places)) } by {
    any_sliding_keeps_the_ending(crossings, places)
    undoing_pair_is_slack(slid_at_each(crossings, places))
  }
}
