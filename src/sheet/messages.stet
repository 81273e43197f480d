// Words the refusals, and what's said of a sheet that was read.
part of sheet

pub type Problem =
  | bad_csv(csv.ParseError)
  | no_names
  | no_such_column(name: Text, header: List<Text>)
  | repeated_column(name: Text)
  | too_few_columns
  | too_few_rows
  | too_few_steps(period: Period?, is_cut: Bool)
  | no_dates
  | not_a_date(line: Int, cell: Text)
  | outlasts_period(line: Int, date: Text, period: Period)
  | not_a_number(line: Int, column: Text, cell: Text)
  | mixed_units(line: Int, column: Text, cell: Text)
  | unclear_mark(line: Int, column: Text, cell: Text)

pub fn Problem.message(self) -> Text {
  match self {
    :bad_csv(error) => "{error}"
    :no_names => "the file needs a row of names, but its first row has only numbers and dates. If those are the names, name three columns"
    :no_such_column(name, header) =>
      "no column is called \"{name}\". There are: {header.join(", ")}"
    :repeated_column(name) => "\"{name}\" was chosen twice, and a dog can't race itself"
    :too_few_columns => "three columns of numbers are needed, under a row of names"
    :too_few_rows => "a walk needs at least two rows with all three values"
    :too_few_steps(period, is_cut) => {
      within = if is_cut { ", within --from and --to" } else { "" }
      "a walk needs at least two {period?.name else "row"}s with all three values{within}"
    }
    :no_dates => "no column of dates was found. Name one with --date"
    :not_a_date(line, cell) => "line {line}: \"{cell}\" can't be read as a date. Give the order of its numbers with --date-order, or another column with --date"
    :outlasts_period(line, date, period) => "line {line}: \"{date}\" doesn't fit inside one {period.name}. Choose a longer period for --by"
    :not_a_number(line, column, cell) => "line {line}: \"{cell}\" under {column} isn't a number"
    :mixed_units(line, column, cell) =>
      "line {line}: \"{cell}\" under {column} isn't in the same unit as a cell above it"
    :unclear_mark(line, column, cell) => "line {line}: \"{cell}\" under {column} can be read in two ways. Add --decimal point or --decimal comma"
  }
}

fn Choice.shortage(self) -> Problem {
  if @gathering is none and @span is none { return :too_few_rows }
  :too_few_steps(@gathering?.period, @span is not none)
}

// Why the rows may not be in the order that they happened.
pub type Doubt =
  | reversed
  | sorted(line: Int, date: Text)
  | unsorted(line: Int, date: Text)
  | no_iso_dates

fn Doubt.message(self) -> Text {
  match self {
    :reversed =>
      "the file was taken as newest first, equal dates included. If that's wrong, see --no-sort"
    :sorted(line, date) => "line {line}: \"{date}\" is out of order, so the rows were sorted by date. If that's wrong, see --newest-first and --no-sort"
    :unsorted(line, date) => "line {line}: \"{date}\" isn't an ISO date, so no rows were sorted"
    :no_iso_dates => "no date is an ISO one, so the rows keep the file's order. If that's wrong, see --date-order and --newest-first"
  }
}

pub fn Sheet.describe_columns(self) -> Text {
  dating = if @dated_by is some(column) { "dated by {column}" } else { "in numbered rows" }
  "walking {@name(:first)}, {@name(:second)} and {@name(:third)}, {dating}"
}

// What was left out, and then any doubt about the order.
pub fn Sheet.warnings(self) -> List<Text> {
  var warnings = List<Text>()
  if @summary_lines.first() is some(line) {
    count = @summary_lines.size.with_noun("summary row", "summary rows")
    warnings.push("left out {count}, starting at line {line}")
  }

  if @incomplete_lines.first() is some(line) {
    count = @incomplete_lines.size.with_noun("row", "rows")
    warnings.push("left out {count} with a missing value, starting at line {line}")
  }

  if @incomplete_periods.first() is some(date) {
    count = @incomplete_periods.size.with_noun("period", "periods")
    warnings.push("left out {count} with a missing value, starting at {date}")
  }

  if @doubt is some(doubt) { warnings.push(doubt.message()) }
  warnings
}
