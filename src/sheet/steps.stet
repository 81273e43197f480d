// Cuts the entries to the span, and makes a step of each one, or of each period.
part of sheet

// The largest unit, up to 1, in which all of their numbers are whole.
fn common_exponent(entries: [Entry]) -> Int {
  var exponent = 0
  for entry in entries {
    for number in entry.numbers {
      if number is some(filled) { exponent = min(exponent, filled.exponent) }
    }
  }

  exponent
}

// One of its numbers, as a count of 10 ^ `exponent`.
fn Entry.cell(self, dog: Dog, exponent: Int) -> Integer? { @numbers[Int(dog)]?.in_units(exponent) }

fn Entry.filled_cell(self, dog: Dog, exponent: Int) -> Integer {
  @cell(dog, exponent) else panic("the row is whole")
}

fn Entry.values(self, exponent: Int) -> Values {
  Values {
    first: @filled_cell(:first, exponent),
    second: @filled_cell(:second, exponent),
    third: @filled_cell(:third, exponent),
  }
}

fn Entry.known_days(self) -> Days { @days else panic("every date was read") }

fn check_fit(entries: [Entry], period: Period) {
  misfits = entries.filter(entry => not period.can_hold(entry.known_days()))
  if misfits.min_by(entry => entry.line) is some(first) {
    fail Problem.outlasts_period(first.line, first.date, period)
  }
}

fn step_for_each_entry(take entries: List<Entry>, span: Days?) -> (Steps, Int) {
  if span is not none { entries.retain(entry => entry.is_in(span)) }
  exponent = common_exponent(entries)
  dates = entries.map(entry => copy entry.date)
  (Steps { dates, rows: entries.map(entry => entry.values(exponent)) }, exponent)
}

fn step_for_each_period(
  take entries: List<Entry>,
  span: Days?,
  gathering: Gathering,
) -> (Steps, Int) {
  // Cells outside the span count towards a mean's decimals.
  exponent = common_exponent(entries) - gathering.measure.extra_places
  entries.retain(entry => entry.is_in(span))
  check_fit(entries, gathering.period)
  rows = entries.map(entry => Row {
    day: entry.known_days().first,
    cells: [
      entry.cell(:first, exponent),
      entry.cell(:second, exponent),
      entry.cell(:third, exponent),
    ],
  })

  (gather(rows, gathering), exponent)
}

// Also returns the exponent of their unit.
fn steps_of(take entries: List<Entry>, choice: Choice) -> (Steps, Int) {
  (steps, exponent) = match choice.gathering {
    none => step_for_each_entry(entries, choice.span)
    some(gathering) => step_for_each_period(entries, choice.span, gathering)
  }

  if steps.rows.size < 2 { fail choice.shortage() }
  (steps, exponent)
}
