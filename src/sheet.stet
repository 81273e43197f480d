// Takes three columns and their dates from a CSV. `read_sheet` has the stages in order, and each
// part does one of their jobs.
part sheet/separator
part sheet/grid
part sheet/summaries
part sheet/columns
part sheet/date_column
part sheet/decimal_mark
part sheet/entries
part sheet/order
part sheet/steps
part sheet/messages

import big { Integer }
import csv
import unicode
import ./braid { Dog, Values }
import ./calendar { DateOrder, Days, Instant, Period, as_iso, instant_of, written_days }
import ./gather { Gathering, Row, Steps, gather }
import ./number { DecimalMark, Number, Unit, read_number }

// The rows are oldest first, and count in units of 10 ^ `exponent` / `divisor`, so that a mean such
// as a third is exact.
pub data Sheet {
  names: List<Text>,
  dates: List<Text>,
  rows: List<Values>,
  exponent: Int,
  dated_by: Text? = none,  // What to call the dates' column, unless the rows are only numbered.
  divisor: Integer = Integer.from_int(1),
  incomplete_lines: List<Int>,          // These were left out.
  summary_lines: List<Int> = [],        // So were these.
  incomplete_periods: List<Text> = [],  // And these.
  gathering: Gathering? = none,
  doubt: Doubt? = none,
} where names.size == 3, rows.size >= 2, dates.size == rows.size, divisor.sign() > 0

pub fn Sheet.name(self, dog: Dog) -> Str { @names[Int(dog)] }

// It's rounded to a whole 10 ^ `exponent`, so it's only for writing. Compare and draw the rows.
pub fn Sheet.value(self, row: Int, dog: Dog) -> Number {
  digits = @rows[row].of(dog).div_rounded(@divisor, :half_up) else panic("the divisor is positive")
  Number { digits, exponent: @exponent }
}

// With no columns, the first three that hold numbers are used.
pub data Choice {
  columns: List<Text> = [],
  date: Text? = none,
  is_newest_first: Bool = false,
  may_sort: Bool = true,
  mark: DecimalMark? = none,
  order: DateOrder? = none,
  span: Days? = none,
  gathering: Gathering? = none,
} where columns.size == 0 or columns.size == 3

pub fn Choice.leaves_a_guess(self) -> Bool { @columns.is_empty() or @date is none }

fn Choice.needs_dates(self) -> Bool {
  @order is not none or @span is not none or @gathering is not none
}

// A file with several faults is refused for the one that the earliest stage finds.
pub fn read_sheet(text: Str, choice: Choice) -> Sheet {
  var grid = read_grid(choose_separator(text, choice), choice)
  grid.check_two_rows()
  grid.check_named_columns(choice)
  summary_lines = grid.remove_summaries(choice)
  grid.check_two_rows()
  columns = grid.choose_columns(choice)
  mark = grid.settle_decimal_mark(columns.dogs)
  var incomplete_lines = List<Int>()
  var entries = grid.read_entries(columns, mark, choice, edit incomplete_lines)
  doubt = put_in_order(edit entries, columns, choice)
  (steps, exponent) = steps_of(entries, choice)
  Sheet {
    names: columns.dogs.map(column => copy grid.header[column]),
    dates: steps.dates,
    rows: steps.rows,
    exponent,
    dated_by: columns.date.map(column => grid.name_or_place(column)),
    divisor: steps.divisor,
    incomplete_lines,
    summary_lines,
    incomplete_periods: steps.incomplete_periods,
    gathering: choice.gathering,
    doubt,
  }
}
