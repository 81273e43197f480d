// Finds the columns that were named, and guesses the dogs' if they weren't.
part of sheet

// Where the dogs' values and the dates are.
data Columns { dogs: List<Int>, date: Int? }

fn Grid.find_column(self, name: Str) -> Int? {
  @header.find_where(heading => heading == name)
    else @header.find_where(heading => unicode.equals_no_case(heading, name))
}

fn Grid.column_called(self, name: Str) -> Int {
  @find_column(name) else fail Problem.no_such_column(name, @header)
}

// Those that the choice names, leaving out any that the file doesn't have.
fn Grid.named_columns(self, choice: Choice) -> Columns {
  Columns {
    dogs: choice.columns.filter_map(name => @find_column(name)),
    date: if choice.date is some(name) { @find_column(name) } else { none },
  }
}

fn Grid.check_named_columns(self, choice: Choice) {
  var dogs = List<Int>()
  for name in choice.columns {
    column = @column_called(name)
    if dogs.has(column) { fail Problem.repeated_column(name) }
    dogs.push(column)
  }

  if choice.date is some(name) { _ = @column_called(name) }
}

fn Grid.name_or_place(self, column: Int) -> Text {
  if @header[column].is_empty() { "column {column + 1}" } else { @header[column] }
}

fn Grid.free_columns(self, taken: [Int]) -> List<Int> {
  List.filled_by(@header.size, column => column).filter(column => not taken.has(column))
}

// Most of the cells decide, so that one typing mistake is reported and doesn't disqualify a column.
fn Grid.holds_numbers(self, column: Int) -> Bool {
  mark = @decimal_mark([column])
  var majority = 0
  for at, record in @records {
    if majority.abs() > @records.size - at { break }  // The rest can't turn it.
    cell = record.cells[column]
    if not is_missing(cell) {
      majority += if read_number(cell, mark) is none { -1 } else { 1 }
    }
  }

  majority > 0
}

fn Grid.holds_text(self, column: Int) -> Bool {
  @records.any(record => not is_missing(record.cells[column])) and not @holds_numbers(column)
}

fn Grid.has_numbers_for_three(self) -> Bool {
  @free_columns([]).count(column => @holds_numbers(column)) >= 3
}

// A column with no name is usually a spreadsheet's row numbers.
fn Grid.guess_value_columns(self, date_column: Int?) -> List<Int> {
  var columns = List<Int>()
  for column, heading in @header {
    is_time = column == date_column or is_time_heading(heading)
    if not is_time and not heading.is_empty() and @holds_numbers(column) { columns.push(column) }
    if columns.size == 3 { return columns }
  }

  fail Problem.too_few_columns
}

// Guesses those that weren't named.
fn Grid.choose_columns(self, choice: Choice) -> Columns {
  named = @named_columns(choice)
  date = named.date else @guess_date_column(named.dogs)
  dogs = if named.dogs.is_empty() { @guess_value_columns(date) } else { named.dogs }
  if choice.needs_dates() and date is none { fail Problem.no_dates }
  Columns { dogs, date }
}
