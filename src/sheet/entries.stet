// Reads each record's date and its three numbers.
part of sheet

// Parsing is slow, so `instant` is only read if the entries will be sorted, and `days` if a span, a
// period or a refusal may depend on it.
data Entry { line: Int, date: Text, instant: Instant?, days: Days?, numbers: [Number?; 3] }

fn Entry.is_in(self, span: Days?) -> Bool {
  limits = span else return true
  @days is some(days) and days.is_within(limits)
}

// A missing value is none. `units` has one for each of `columns`.
fn Grid.numbers_in(
  self,
  record: Record,
  columns: [Int],
  mark: DecimalMark,
  edit units: [Unit],
) -> [Number?; 3] {
  var numbers: [Number?; 3] = [none, none, none]
  for at, column in columns {
    cell = record.cells[column]
    if is_missing(cell) { continue }
    number =
      read_number(cell, mark) else fail Problem.not_a_number(record.line, @header[column], cell)
    if not units[at].admit(cell, number) {
      fail Problem.mixed_units(record.line, @header[column], cell)
    }

    numbers[at] = number
  }

  numbers
}

// The entries that can be walked or gathered, in the file's order. The lines of those that are left
// out for a missing value go in `incomplete_lines`.
fn Grid.read_entries(
  self,
  columns: Columns,
  mark: DecimalMark,
  choice: Choice,
  edit incomplete_lines: List<Int>,
) -> List<Entry> {
  var entries = List<Entry>(), units = List.filled(columns.dogs.size, Unit {})
  entries.reserve(@records.size)
  for index, record in @records {
    numbers = @numbers_in(record, columns.dogs, mark, edit units)
    filled = numbers.count(number => number is not none)
    if filled == 0 and choice.gathering is not none { continue }

    date = if columns.date is some(column) { @date_in(record, column) } else { "row {index + 1}" }
    needs_date = choice.needs_dates() and filled > 0
    days = if needs_date or choice.span is not none { written_days(date) } else { none }
    if needs_date and days is none { fail Problem.not_a_date(record.line, date) }
    instant = if choice.sorts_by(columns) { instant_of(date) } else { none }

    // A period takes whichever cells are filled, but a row that's a step needs them all.
    entry = Entry { line: record.line, instant, days, date, numbers }
    if choice.gathering is not none or filled == columns.dogs.size {
      entries.push(entry)
    } else if entry.is_in(choice.span) {
      incomplete_lines.push(entry.line)
    }
  }

  if entries.size < 2 { fail choice.shortage() }
  entries
}
