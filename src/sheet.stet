// Takes three columns and their dates from a CSV.
part sheet/summaries
part sheet/columns
part sheet/date_column
part sheet/decimal_mark
part sheet/entries
part sheet/order
part sheet/steps
part sheet/messages

import big { Integer }
import csv
import unicode
import ./braid { Dog, Values }
import ./calendar { DateOrder, Days, Instant, Period, as_iso, instant_of, written_days }
import ./gather { Gathering, Row, Steps, gather }
import ./number { DecimalMark, Number, Unit, read_number }

// The rows are oldest first, and count in units of 10 ^ `exponent` / `divisor`, so that a mean such
// as a third is exact.
pub data Sheet {
  names: List<Text>,
  dates: List<Text>,
  rows: List<Values>,
  exponent: Int,
  dated_by: Text? = none,  // What to call the dates' column, unless the rows are only numbered.
  divisor: Integer = Integer.from_int(1),
  incomplete_lines: List<Int>,          // These were left out.
  summary_lines: List<Int> = [],        // So were these.
  incomplete_periods: List<Text> = [],  // And these.
  gathering: Gathering? = none,
  doubt: Doubt? = none,
} where names.size == 3, rows.size >= 2, dates.size == rows.size, divisor.sign() > 0

pub fn Sheet.name(self, dog: Dog) -> Str { @names[Int(dog)] }

// It's rounded to a whole 10 ^ `exponent`, so it's only for writing. Compare and draw the rows.
pub fn Sheet.value(self, row: Int, dog: Dog) -> Number {
  digits = @rows[row].of(dog).div_rounded(@divisor, :half_up) else panic("the divisor is positive")
  Number { digits, exponent: @exponent }
}

// With no columns, the first three that hold numbers are used.
pub data Choice {
  columns: List<Text> = [],
  date: Text? = none,
  is_newest_first: Bool = false,
  may_sort: Bool = true,
  mark: DecimalMark? = none,
  order: DateOrder? = none,
  span: Days? = none,
  gathering: Gathering? = none,
} where columns.size == 0 or columns.size == 3

pub fn Choice.leaves_a_guess(self) -> Bool { @columns.is_empty() or @date is none }

fn Choice.needs_dates(self) -> Bool {
  @order is not none or @span is not none or @gathering is not none
}

// A ragged record's cells have been cut or padded to fit the header.
data Record { line: Int, cells: List<Text>, is_ragged: Bool }

fn Record.miscount(self) -> csv.ParseError {
  csv.ParseError { line: @line, kind: :wrong_cell_count }
}

// A copy shares its names and records, since one is made for each column that may name summaries.
data Grid {
  header: Frozen<List<Text>>,
  records: List<Frozen<Record>>,
  separator: csv.Separator,
  mark: DecimalMark?,
  order: DateOrder?,
}

fn Grid.date_in(self, record: Record, column: Int) -> Text { as_iso(record.cells[column], @order) }

// Unless it's given, the decimal mark isn't known yet, so either will do.
fn is_data(cell: Str, mark: DecimalMark?) -> Bool {
  read_number(cell, mark else :point) is not none
    or read_number(cell, mark else :comma) is not none
    or instant_of(cell) is not none
}

// The file as strict CSV, if this is its separator.
data Source { text: Text, separator: csv.Separator }

fn Source.new(text: Str, separator: csv.Separator) -> Source {
  leniency = csv.Leniency { trim_around_quotes: true, allow_lone_cr: true }
  Source { text: csv.repair(text, separator, leniency), separator }
}

// It's empty if the first row can't be split this way.
fn Source.names(self) -> List<Text> {
  var reader = csv.reader(@text, @separator)
  _ = reader.next() catch _ { return [] }
  reader.row
}

// A grid with the names, and no records yet.
fn Grid.new(source: Source, choice: Choice) -> Grid {
  header = Frozen.of(source.names().map(name => copy unicode.trim(name)))
  Grid { header, records: [], separator: source.separator, mark: choice.mark, order: choice.order }
}

// If it fails, the records before the faulty one are kept.
fn Grid.read_records(edit self, source: Source) {
  var reader = csv.reader(source.text, source.separator)
  _ = reader.next()
  while reader.next() {
    record = Record {
      line: reader.line,
      cells: List.filled_by(
        @header.size,
        column => copy unicode.trim(reader.row.get(column) else ""),
      ),
      is_ragged: reader.row.size != @header.size,
    }

    if record.is_ragged and not record.cells.any(cell => names_a_summary(cell)) {
      fail record.miscount()
    }

    @records.push(Frozen.of(record))
  }
}

// A comma between two digits may be a decimal one, so it doesn't make another name here.
fn Source.width(self) -> Int {
  names = @names()
  var width = names.size
  if @separator != ',' { return width }
  for at in 1..names.size {
    if names[at - 1].bytes.last()?.is_digit() == true and names[at].get(0)?.is_digit() == true {
      width -= 1
    }
  }

  width
}

// Whether the separator fits, and whether it gives three columns of numbers.
fn Source.merits(self, choice: Choice) -> (Bool, Bool) {
  var grid = Grid(self, choice)
  fits = {
    grid.read_records(self)
    named = choice.columns.filter_map(name => grid.find_column(name))
    named_date = if choice.date is some(name) { grid.find_column(name) } else { none }
    _ = grid.remove_summaries(named_date, named)
    true
  } catch _ {
    false
  }

  (fits, grid.free_columns([]).count(column => grid.holds_numbers(column)) >= 3)
}

// Of two that give as many names, the earlier one is tried first.
const separators: [csv.Separator; 4] = ['\t', ';', ',', '|']

fn choose_source(text: Str, choice: Choice) -> Source {
  var sources =
    separators.filter(separator => text.has(separator)).map(separator => Source(text, separator))
  sources.retain(source => source.names().size >= 3)
  if sources.size == 1 { return sources.remove(0) }
  sources.sort_by(source => -source.width())
  if sources.find_where(source => source.merits(choice) == (true, true)) is some(at) {
    return sources.remove(at)
  }

  // The file is faulty, so what's left is to refuse it for the right fault.
  sources.max_by(source => source.merits(choice)) else Source(text, csv.guess_separator(text))
}

fn read_grid(text: Str, choice: Choice) -> Grid {
  source = choose_source(text, choice)
  var grid = Grid(source, choice)
  is_unnamed = choice.columns.is_empty()
    and not grid.header.is_empty()
    and grid.header.all(cell => is_data(as_iso(cell, choice.order), choice.mark))
  if is_unnamed { fail Problem.no_names }

  // A named reader refuses repeated names. It would refuse a short summary row too, so it stops
  // here.
  _ = csv.named_reader(source.text, source.separator)
  grid.read_records(source)
  grid
}

fn is_missing(cell: Str) -> Bool {
  ["", "na", "n/a", "nan", "null"].any(word => cell.equals_no_case_ascii(word))
}

pub fn read_sheet(text: Str, choice: Choice) -> Sheet {
  var grid = read_grid(text, choice) catch csv.ParseError(error) { fail Problem.bad_csv(error) }
  if grid.records.size < 2 { fail Problem.too_few_rows }
  named = grid.named_columns(choice.columns)
  named_date: Int? = if choice.date is some(name) { grid.column_called(name) } else { none }
  summary_lines = grid.remove_summaries(named_date, named)
  if grid.records.size < 2 { fail Problem.too_few_rows }

  date_column = named_date else grid.guess_date_column(named)
  columns = if named.is_empty() { grid.guess_value_columns(date_column) } else { named }
  if choice.needs_dates() and date_column is none { fail Problem.no_dates }
  grid.check_mark_is_clear(columns)
  mark = grid.decimal_mark(columns)

  var entries = List<Entry>(), incomplete_lines = List<Int>()
  var units = List.filled(columns.size, Unit {})
  for index, record in grid.records {
    numbers = grid.numbers_in(record, columns, mark, edit units)
    date = if date_column is some(column) {
      grid.date_in(record, column)
    } else {
      "row {index + 1}"
    }

    entry = Entry { line: record.line, instant: instant_of(date), date, numbers }
    if choice.needs_dates() and entry.filled() > 0 and written_days(entry.date) is none {
      fail Problem.not_a_date(entry.line, entry.date)
    }

    if choice.gathering is not none {
      if entry.filled() > 0 { entries.push(entry) }
    } else if entry.filled() == columns.size {
      entries.push(entry)
    } else if entry.is_in(choice.span) {
      incomplete_lines.push(entry.line)
    }
  }

  if entries.size < 2 { fail choice.shortage() }
  if choice.is_newest_first { entries.reverse() }
  may_sort = choice.may_sort and date_column is not none
  doubt = if may_sort { sort_by_date(edit entries, choice.is_newest_first) } else { none }
  (steps, exponent) = steps_of(entries, choice)
  if steps.rows.size < 2 { fail choice.shortage() }
  Sheet {
    names: columns.map(column => copy grid.header[column]),
    dates: steps.dates,
    rows: steps.rows,
    exponent,
    dated_by: date_column.map(column => grid.name_or_place(column)),
    divisor: steps.divisor,
    incomplete_lines,
    summary_lines,
    incomplete_periods: steps.incomplete_periods,
    gathering: choice.gathering,
    doubt,
  }
}
