// Takes three columns and their dates from a CSV.
part sheet/grid
part sheet/separator
part sheet/summaries
part sheet/columns
part sheet/date_column
part sheet/decimal_mark
part sheet/entries
part sheet/order
part sheet/steps
part sheet/messages

import big { Integer }
import csv
import unicode
import ./braid { Dog, Values }
import ./calendar { DateOrder, Days, Instant, Period, as_iso, instant_of, written_days }
import ./gather { Gathering, Row, Steps, gather }
import ./number { DecimalMark, Number, Unit, read_number }

// The rows are oldest first, and count in units of 10 ^ `exponent` / `divisor`, so that a mean such
// as a third is exact.
pub data Sheet {
  names: List<Text>,
  dates: List<Text>,
  rows: List<Values>,
  exponent: Int,
  dated_by: Text? = none,  // What to call the dates' column, unless the rows are only numbered.
  divisor: Integer = Integer.from_int(1),
  incomplete_lines: List<Int>,          // These were left out.
  summary_lines: List<Int> = [],        // So were these.
  incomplete_periods: List<Text> = [],  // And these.
  gathering: Gathering? = none,
  doubt: Doubt? = none,
} where names.size == 3, rows.size >= 2, dates.size == rows.size, divisor.sign() > 0

pub fn Sheet.name(self, dog: Dog) -> Str { @names[Int(dog)] }

// It's rounded to a whole 10 ^ `exponent`, so it's only for writing. Compare and draw the rows.
pub fn Sheet.value(self, row: Int, dog: Dog) -> Number {
  digits = @rows[row].of(dog).div_rounded(@divisor, :half_up) else panic("the divisor is positive")
  Number { digits, exponent: @exponent }
}

// With no columns, the first three that hold numbers are used.
pub data Choice {
  columns: List<Text> = [],
  date: Text? = none,
  is_newest_first: Bool = false,
  may_sort: Bool = true,
  mark: DecimalMark? = none,
  order: DateOrder? = none,
  span: Days? = none,
  gathering: Gathering? = none,
} where columns.size == 0 or columns.size == 3

pub fn Choice.leaves_a_guess(self) -> Bool { @columns.is_empty() or @date is none }

fn Choice.needs_dates(self) -> Bool {
  @order is not none or @span is not none or @gathering is not none
}

pub fn read_sheet(text: Str, choice: Choice) -> Sheet {
  var grid = read_grid(text, choice) catch csv.ParseError(error) { fail Problem.bad_csv(error) }
  if grid.records.size < 2 { fail Problem.too_few_rows }
  named = grid.named_columns(choice.columns)
  named_date: Int? = if choice.date is some(name) { grid.column_called(name) } else { none }
  summary_lines = grid.remove_summaries(named_date, named)
  if grid.records.size < 2 { fail Problem.too_few_rows }

  date_column = named_date else grid.guess_date_column(named)
  columns = if named.is_empty() { grid.guess_value_columns(date_column) } else { named }
  if choice.needs_dates() and date_column is none { fail Problem.no_dates }
  grid.check_mark_is_clear(columns)
  mark = grid.decimal_mark(columns)

  var entries = List<Entry>(), incomplete_lines = List<Int>()
  var units = List.filled(columns.size, Unit {})
  for index, record in grid.records {
    numbers = grid.numbers_in(record, columns, mark, edit units)
    date = if date_column is some(column) {
      grid.date_in(record, column)
    } else {
      "row {index + 1}"
    }

    entry = Entry { line: record.line, instant: instant_of(date), date, numbers }
    if choice.needs_dates() and entry.filled() > 0 and written_days(entry.date) is none {
      fail Problem.not_a_date(entry.line, entry.date)
    }

    if choice.gathering is not none {
      if entry.filled() > 0 { entries.push(entry) }
    } else if entry.filled() == columns.size {
      entries.push(entry)
    } else if entry.is_in(choice.span) {
      incomplete_lines.push(entry.line)
    }
  }

  if entries.size < 2 { fail choice.shortage() }
  if choice.is_newest_first { entries.reverse() }
  may_sort = choice.may_sort and date_column is not none
  doubt = if may_sort { sort_by_date(edit entries, choice.is_newest_first) } else { none }
  (steps, exponent) = steps_of(entries, choice)
  if steps.rows.size < 2 { fail choice.shortage() }
  Sheet {
    names: columns.map(column => copy grid.header[column]),
    dates: steps.dates,
    rows: steps.rows,
    exponent,
    dated_by: date_column.map(column => grid.name_or_place(column)),
    divisor: steps.divisor,
    incomplete_lines,
    summary_lines,
    incomplete_periods: steps.incomplete_periods,
    gathering: choice.gathering,
    doubt,
  }
}
