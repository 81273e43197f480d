// Puts the entries in the order that they happened, as far as their dates show it.
part of sheet

// How the entries stand, by their dates. An `at` is the first entry that shows it.
type Arrangement =
  | oldest_first
  | newest_first
  | newest_first_with_ties
  | out_of_order(at: Int)
  | partly_iso(at: Int)
  | unknown

// What the dates are when they're taken as whole numbers, such as a count of steps.
type Count = not_whole_numbers | never_falls | falls

fn count_in(entries: [Entry]) -> Count {
  var previous: Integer? = none, count = Count.never_falls
  for entry in entries {
    number = Integer.parse_decimal(entry.date) else return :not_whole_numbers
    if previous is some(earlier) and number.compare(earlier) < 0 { count = :falls }
    previous = number
  }

  count
}

// Where some date isn't an ISO one, the user's word settles what the dates can't.
fn arrangement_by_count(entries: [Entry], first_not_iso: Int, was_turned: Bool) -> Arrangement {
  match count_in(entries) {
    // Among whole numbers, those with four digits only look like years.
    :not_whole_numbers if entries.any(entry => entry.instant is not none) =>
      :partly_iso(first_not_iso)
    :never_falls => :oldest_first
    :not_whole_numbers | :falls => if was_turned { :oldest_first } else { :unknown }
  }
}

fn Entry.time(self) -> Instant { @instant else panic("every date was read") }

// Dates can repeat, or go back with the clocks, so only distinct ones that always fall are plainly
// newest first. What the user has turned round isn't turned back on a guess.
fn arrangement_by_time(entries: [Entry], was_turned: Bool) -> Arrangement {
  var first_fall: Int? = none, has_rise = false, has_tie = false
  for at in 1..entries.size {
    (above, time) = (entries[at - 1].time(), entries[at].time())
    if time < above { first_fall = first_fall else at }
    if time > above { has_rise = true }
    if time == above { has_tie = true }
  }

  match first_fall {
    none => :oldest_first
    some(at) if has_rise or (has_tie and was_turned) => :out_of_order(at)
    some(_) => if has_tie { :newest_first_with_ties } else { :newest_first }
  }
}

// `was_turned` says that --newest-first has already turned the entries round.
fn arrangement_of(entries: [Entry], was_turned: Bool) -> Arrangement {
  match entries.find_where(entry => entry.instant is none) {
    none => arrangement_by_time(entries, was_turned)
    some(first_not_iso) => arrangement_by_count(entries, first_not_iso, was_turned)
  }
}

fn Arrangement.doubt(self, entries: [Entry]) -> Doubt? {
  match self {
    :oldest_first | :newest_first => none
    :newest_first_with_ties => Doubt.reversed
    :out_of_order(at) => Doubt.sorted(entries[at].line, entries[at].date)
    :partly_iso(at) => Doubt.unsorted(entries[at].line, entries[at].date)
    :unknown => Doubt.no_iso_dates
  }
}

fn Arrangement.mend(self, edit entries: List<Entry>) {
  match self {
    :oldest_first | :partly_iso(_) | :unknown => {}
    :newest_first | :newest_first_with_ties => entries.reverse()
    :out_of_order(_) => entries.sort_by(entry => entry.time())
  }
}

fn Choice.sorts_by(self, columns: Columns) -> Bool { @may_sort and columns.date is not none }

// Returns its doubt, if the order is a guess.
fn put_in_order(edit entries: List<Entry>, columns: Columns, choice: Choice) -> Doubt? {
  if choice.is_newest_first { entries.reverse() }
  if not choice.sorts_by(columns) { return none }
  arrangement = arrangement_of(entries, choice.is_newest_first)
  doubt = arrangement.doubt(entries)
  arrangement.mend(edit entries)
  doubt
}
