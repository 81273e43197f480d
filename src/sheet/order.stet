// Puts the entries in the order that they happened, as far as their dates show it.
part of sheet

fn Entry.time(self) -> Instant { @instant else panic("every date was read") }

// Whether the dates never fall. It's none unless they're all whole numbers.
fn counts_up(entries: [Entry]) -> Bool? {
  var previous: Integer? = none, has_fallen = false
  for entry in entries {
    count = try Integer.parse_decimal(entry.date)
    if previous is some(earlier) and count.compare(earlier) < 0 { has_fallen = true }
    previous = count
  }

  not has_fallen
}

// Keeps the rows' order, or reverses it, if the dates plainly call for that. Anything else is a
// guess, since dates can repeat, or go back with the clocks, so then it returns its doubt.
fn sort_by_date(edit entries: List<Entry>, is_reversed_already: Bool) -> Doubt? {
  if entries.first_where(entry => entry.instant is none) is some(undated) {
    // In a count of steps, those with four digits only look like years.
    count_rises = counts_up(entries)
    if count_rises is none and entries.any(entry => entry.instant is not none) {
      return Doubt.unsorted(undated.line, undated.date)
    }

    return if is_reversed_already or count_rises == true { none } else { Doubt.no_iso_dates }
  }

  steps = List.filled_by(entries.size - 1, at => at + 1)
  is_backward = steps.all(at => entries[at].time() < entries[at - 1].time())
  early = try steps.first_where(at => entries[at].time() < entries[at - 1].time())
  if not is_reversed_already and steps.all(at => entries[at].time() <= entries[at - 1].time()) {
    entries.reverse()
    return if is_backward { none } else { Doubt.reversed }
  }

  doubt = Doubt.sorted(entries[early].line, entries[early].date)
  entries.sort_by(entry => entry.time())
  if is_backward { none } else { doubt }
}

// Returns its doubt, if the order is a guess.
fn put_in_order(edit entries: List<Entry>, columns: Columns, choice: Choice) -> Doubt? {
  if choice.is_newest_first { entries.reverse() }
  if not choice.may_sort or columns.date is none { return none }
  sort_by_date(edit entries, choice.is_newest_first)
}
