// What a braid's tangle is, and the two moves that keep it.
import ./braid { Crossing, Order, Overtaking, order_after }
import ./slack { slid }

// Two braids of three strands can be moved into one another, with their ends held, exactly when
// they have the same total twist and the same matrix (Burau's, at t = -1).
pub spec data Tangle { a: Int, b: Int, c: Int, d: Int, twist: Int }

spec fn crossed(t: Tangle, crossing: Crossing) -> Tangle {
  match (crossing.lane, crossing.event.is_passer_on_top) {
    (:rear, true) => Tangle { ..t, b: t.b + t.a, d: t.d + t.c, twist: t.twist + 1 }
    (:rear, false) => Tangle { ..t, b: t.b - t.a, d: t.d - t.c, twist: t.twist - 1 }
    (:front, true) => Tangle { ..t, a: t.a - t.b, c: t.c - t.d, twist: t.twist + 1 }
    (:front, false) => Tangle { ..t, a: t.a + t.b, c: t.c + t.d, twist: t.twist - 1 }
  }
}

pub spec fn tangle_of(crossings: [Crossing]) -> Tangle {
  last = crossings.last() else return Tangle { a: 1, b: 0, c: 0, d: 1, twist: 0 }
  crossed(tangle_of(crossings[..crossings.size - 1]), last)
}

spec fn times(crossings: [Crossing], event: Overtaking) -> Int {
  crossings.count(crossing => crossing.event == event)
}

// Whether the lanes of `tight` fit its dogs wherever those of `loose` do, and lead to the same
// places.
spec fn leads_the_same_way(tight: [Crossing], loose: [Crossing]) -> Bool {
  every start: Order {
    if order_after(start, loose) is some(finish) { order_after(start, tight) == finish }
  }
}

// Whether `tight` has the tangle of `loose`, and invents or repeats none of its overtakings.
pub spec fn is_faithful(tight: [Crossing], loose: [Crossing]) -> Bool {
  tangle_of(tight) == tangle_of(loose)
    and leads_the_same_way(tight, loose)
    and every event: Overtaking { times(tight, event) <= times(loose, event) }
}

proof fn same_ending(one: [Crossing], other: [Crossing], ending: [Crossing]) {
  require tangle_of(one) == tangle_of(other), leads_the_same_way(one, other)
  claim tangle_of(one + ending) == tangle_of(other + ending)
  claim leads_the_same_way(one + ending, other + ending)

  if ending.size > 0 { same_ending(one, other, ending[..ending.size - 1]) }
}

pub fn undoes(one: Crossing, other: Crossing) -> Bool {
  one.lane == other.lane and one.twist() != other.twist()
}

// Removes the crossing at `at` and the next one, which undoes it.
pub fn cancel(edit crossings: List<Crossing>, at: Int) {
  require 0 <= at < crossings.size - 1, undoes(crossings[at], crossings[at + 1])
  claim is_faithful(crossings, old crossings)

  proof same_ending(crossings[..at], crossings[..at + 2], crossings[at + 2..])
  crossings.remove_range(at, at + 2)
}

// Three crossings make a triangle. It can turn over unless each leash is above one of the others
// and below the other, in which case they hold each other in place.
pub fn can_slide(first: Crossing, second: Crossing, third: Crossing) -> Bool {
  first.lane != second.lane
    and second.lane != third.lane
    and (first.twist() == second.twist() or second.twist() == third.twist())
}

// Slides a leash past the place where the other two cross, which reverses the three crossings that
// begin at `at`. Each keeps its dogs and its date.
pub fn slide(edit crossings: List<Crossing>, at: Int) {
  require 0 <= at < crossings.size - 2
  require can_slide(crossings[at], crossings[at + 1], crossings[at + 2])
  claim is_faithful(crossings, old crossings) and crossings.size == old crossings.size
  claim crossings == slid(old crossings, at)

  spec before = crossings
  (first, second, third) = (crossings[at], crossings[at + 1], crossings[at + 2])
  crossings[at] = Crossing { lane: second.lane, event: third.event }
  crossings[at + 1] = Crossing { lane: first.lane, event: second.event }
  crossings[at + 2] = Crossing { lane: second.lane, event: first.event }
  proof same_ending(crossings[..at + 3], before[..at + 3], before[at + 3..])
}
