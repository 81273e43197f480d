// Ties each shape in ./slack to the crossings that `find_pull` looks for, to show that it finds a
// pull whenever a crossing gives a taut braid slack.
part of knot

spec fn sweeps_at(crossings: [Crossing], at: Int) -> Bool {
  0 <= at < crossings.size - 1
    and crossings[at].lane != crossings[at + 1].lane
    and is_over(crossings[at]) == is_over(crossings[at + 1])
}

spec fn turns_at(crossings: [Crossing], at: Int) -> Bool {
  sweeps_at(crossings, at) and sweeps_at(crossings, at + 1)
}

spec fn is_at(crossings: [Crossing], at: Int, lane: Lane, over: Bool) -> Bool {
  0 <= at < crossings.size and crossings[at].lane == lane and is_over(crossings[at]) == over
}

spec fn start_of_run(crossings: [Crossing], last: Int) -> Int {
  claim result <= last and (result >= 0 or last < 0)

  if not 0 < last < crossings.size { return last }
  if is_at(crossings, last - 1, crossings[last].lane, is_over(crossings[last])) {
    start_of_run(crossings, last - 1)
  } else {
    last
  }
}

// Whether a sweep that ends with such a crossing comes just before the run that includes `at`.
spec fn sweep_is_below(crossings: [Crossing], at: Int, lane: Lane, over: Bool) -> Bool {
  start = start_of_run(crossings, at)
  sweeps_at(crossings, start - 2) and is_at(crossings, start - 1, lane, over)
}

spec fn other(lane: Lane) -> Lane {
  if lane == :rear { :front } else { :rear }
}

// Whether the run that includes `at` follows a sweep that it continues, or one that can slide
// there.
spec fn run_follows_sweep(crossings: [Crossing], at: Int, lane: Lane, over: Bool) -> Bool {
  start = start_of_run(crossings, at)
  is_at(crossings, at, lane, over)
    and (is_at(crossings, start - 1, other(lane), over)
      or sweep_is_below(crossings, start - 1, lane, over))
}

// What an ending says about the last of the crossings up to `top`.
spec fn shape_fits(ending: Ending, crossings: [Crossing], top: Int) -> Bool {
  (lane, over) = (ending.lane, ending.is_over)
  is_last = is_at(crossings, top, lane, over)
  is_plain = is_last and not sweeps_at(crossings, top - 1)
  match ending.shape {
    :empty => top == -1
    :run => is_plain
    :sweep => (is_last and sweeps_at(crossings, top - 1))
      or (is_at(crossings, top, other(lane), not over)
        and not sweeps_at(crossings, top - 1)
        and sweep_is_below(crossings, top, lane, over))
    :run_after_sweep => is_plain and run_follows_sweep(crossings, top, lane, over)
    :half_of_undoing_sweep =>
      is_plain and run_follows_sweep(crossings, top - 1, other(lane), not over)
    :half_turn => top >= 2 and not ending.is_mixed
    :slack => true
  }
}

proof fn shape_always_fits(crossings: [Crossing], size: Int) {
  require 0 <= size <= crossings.size
  claim shape_fits(ending_of(crossings[..size]), crossings, size - 1)

  if size > 0 { shape_always_fits(crossings, size - 1) }
}

// What an ending says about all of the first `size` crossings.
spec fn twists_fit(ending: Ending, crossings: [Crossing], size: Int) -> Bool {
  0 <= size <= crossings.size
    and (ending.shape == :slack
      or (ending.is_mixed == (any at in 0..size { is_over(crossings[at]) != ending.is_over })
        and (ending.shape == :half_turn) == (any at in 0..size - 2 { turns_at(crossings, at) })))
}

proof fn twists_always_fit(crossings: [Crossing], size: Int) {
  require 0 <= size <= crossings.size
  claim twists_fit(ending_of(crossings[..size]), crossings, size)

  if size > 0 { twists_always_fit(crossings, size - 1) }
}
