// Guesses which column holds the dates.
part of sheet

const time_headings: [Str; 11] = [
  "date", "time", "timestamp", "year", "quarter", "month", "week", "day", "period", "step", "t",
]

fn is_time_heading(heading: Str) -> Bool {
  time_headings.any(word => heading.equals_no_case_ascii(word))
}

// Whether most rows have an ISO date of their own here, which can't be just a number.
fn Grid.holds_dates(self, column: Int) -> Bool {
  var dates = Set<Text>()
  for at, record in @records {
    if 2 * (at - dates.size) >= @records.size { return false }  // Half have had none.
    cell = @date_in(record, column)
    if cell.to_int() is none and instant_of(cell) is not none { dates.add(cell) }
  }

  2 * dates.size > @records.size
}

// A bare 2300 may be a time or an amount, though ISO would read it as a year.
fn is_plain_date(cell: Str) -> Bool {
  (cell.to_int() is none or cell.size == "20250101".size) and instant_of(cell) is not none
}

// Whether it's called Day, and most of its cells are ISO dates, which may repeat.
fn Grid.is_day_of_dates(self, column: Int) -> Bool {
  @header[column].equals_no_case_ascii("day")
    and 2 * @records.count(record => is_plain_date(@date_in(record, column)))
      > @records.count(record => not is_missing(record.cells[column]))
}

// A column that's named like a time, or else one of ISO dates, or else the first one of text.
fn Grid.guess_date_column(self, taken: [Int]) -> Int? {
  free = @free_columns(taken)
  for heading in time_headings {
    if free.first_where(column => @header[column].equals_no_case_ascii(heading)) is some(found) {
      // Numbers under Day or T may be daytime electricity or a temperature.
      may_be_amounts = heading != "date" and heading != "year" and @holds_numbers(found)
      if may_be_amounts and free.first_where(column => @holds_dates(column)) is some(dates) {
        return dates
      }

      if heading == "time" and not @records.any(record => is_plain_date(@date_in(record, found))) {
        return free.first_where(column => @is_day_of_dates(column)) else found
      }

      return found
    }
  }

  free.first_where(column => @holds_dates(column))
    else free.first_where(column => @holds_text(column))
}

// Rules out most columns as the dates without reading the whole grid, as guessing them would. The
// free columns to its left are searched from the nearest, so that a wide file's ratings rule each
// other out.
fn Grid.may_be_dated_by(self, column: Int, to_its_left: [Int]) -> Bool {
  if is_time_heading(@header[column]) or @holds_dates(column) { return true }
  (@header[column].is_empty() or @holds_text(column))
    and to_its_left.last_where(other => @holds_text(other)) is none
}
