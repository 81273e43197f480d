// Cuts the entries to the span, and makes a step of each one, or of each period.
part of sheet

// The largest unit, up to 1, in which all of their numbers are whole.
fn common_exponent(entries: [Entry]) -> Int {
  var exponent = 0
  for entry in entries {
    for number in entry.numbers {
      if number is some(filled) { exponent = min(exponent, filled.exponent) }
    }
  }

  exponent
}

// Its numbers as counts of 10 ^ `exponent`.
fn Entry.cells(self, exponent: Int) -> [Integer?; 3] {
  arrays.map(@numbers, number => number?.in_units(exponent))
}

fn Entry.values(self, exponent: Int) -> Values {
  [some(first), some(second), some(third)] = @cells(exponent) else panic("the row is whole")
  Values { first, second, third }
}

fn Entry.known_days(self) -> Days { @days else panic("every date was read") }

fn check_fit(entries: [Entry], period: Period) {
  misfits = entries.filter(entry => not period.can_hold(entry.known_days()))
  if misfits.min_by(entry => entry.line) is some(first) {
    fail Problem.outlasts_period(first.line, first.date, period)
  }
}

fn step_for_each_entry(entries: [Entry]) -> (Steps, Int) {
  exponent = common_exponent(entries)
  dates = entries.map(entry => copy entry.date)
  (Steps { dates, rows: entries.map(entry => entry.values(exponent)) }, exponent)
}

fn step_for_each_period(
  entries: [Entry],
  gathering: Gathering,
  file_exponent: Int,
) -> (Steps, Int) {
  check_fit(entries, gathering.period)
  exponent = file_exponent - gathering.measure.extra_places
  rows = entries.map(entry => Row { day: entry.known_days().first, cells: entry.cells(exponent) })
  (gather(rows, gathering), exponent)
}

// Also returns the exponent of their unit. Cells outside the span count towards a period's.
fn steps_of(take entries: List<Entry>, choice: Choice) -> (Steps, Int) {
  file_exponent = common_exponent(entries)
  entries.retain(entry => entry.is_in(choice.span))
  (steps, exponent) = match choice.gathering {
    none => step_for_each_entry(entries)
    some(gathering) => step_for_each_period(entries, gathering, file_exponent)
  }

  if steps.rows.size < 2 { fail choice.shortage() }
  (steps, exponent)
}
