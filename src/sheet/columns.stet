// Finds the columns that were named, and guesses the dogs' if they weren't.
part of sheet

fn Grid.find_column(self, name: Str) -> Int? {
  @header.find_where(heading => heading == name)
    else @header.find_where(heading => unicode.equals_no_case(heading, name))
}

fn Grid.column_called(self, name: Str) -> Int {
  @find_column(name) else fail Problem.no_such_column(name, @header)
}

fn Grid.named_columns(self, names: [Text]) -> List<Int> {
  var columns = List<Int>()
  for name in names {
    column = @column_called(name)
    if columns.has(column) { fail Problem.repeated_column(name) }
    columns.push(column)
  }

  columns
}

fn Grid.name_or_place(self, column: Int) -> Text {
  if @header[column].is_empty() { "column {column + 1}" } else { @header[column] }
}

fn Grid.free_columns(self, taken: [Int]) -> List<Int> {
  List.filled_by(@header.size, column => column).filter(column => not taken.has(column))
}

// Most of the cells decide, so that one typing mistake is reported and doesn't disqualify a column.
fn Grid.holds_numbers(self, column: Int) -> Bool {
  mark = @decimal_mark([column])
  var majority = 0
  for at, record in @records {
    if majority.abs() > @records.size - at { break }  // The rest can't turn it.
    cell = record.cells[column]
    if not is_missing(cell) {
      majority += if read_number(cell, mark) is none { -1 } else { 1 }
    }
  }

  majority > 0
}

fn Grid.holds_text(self, column: Int) -> Bool {
  @records.any(record => not is_missing(record.cells[column])) and not @holds_numbers(column)
}

// A column with no name is usually a spreadsheet's row numbers.
fn Grid.guess_value_columns(self, date_column: Int?) -> List<Int> {
  var columns = List<Int>()
  for column, heading in @header {
    is_time = column == date_column or is_time_heading(heading)
    if not is_time and not heading.is_empty() and @holds_numbers(column) { columns.push(column) }
    if columns.size == 3 { return columns }
  }

  fail Problem.too_few_columns
}
