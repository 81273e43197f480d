// Guesses which column holds the dates.
part of sheet

// The names that mark a column as the dates, in order of preference. Numbers under most of them may
// be amounts instead, such as daytime electricity under Day, or a temperature under T.
table TimeHeading | may_be_amounts: Bool | may_be_clock_times: Bool {
  date            | false                | false
  time            | true                 | true
  timestamp       | true                 | false
  year            | false                | false
  quarter         | true                 | false
  month           | true                 | false
  week            | true                 | false
  day             | true                 | false
  period          | true                 | false
  step            | true                 | false
  t               | true                 | false
}

fn TimeHeading.matches(self, heading: Str) -> Bool { heading.equals_no_case_ascii(@name) }

fn is_time_heading(heading: Str) -> Bool { TimeHeading.all.any(known => known.matches(heading)) }

// Whether most rows have an ISO date here that no row above has, and that isn't just digits.
fn Grid.most_rows_have_own_date(self, column: Int) -> Bool {
  var dates = Set<Text>()
  for at, record in @records {
    if 2 * (at - dates.size) >= @records.size { return false }  // Half have had none.
    cell = @date_in(record, column)
    if cell.to_int() is none and instant_of(cell) is not none { dates.add(cell) }
  }

  2 * dates.size > @records.size
}

// A bare 2300 may be a time or an amount, though ISO would read it as a year. 20250101 is a date.
fn is_date_not_clock_time(cell: Str) -> Bool {
  (cell.to_int() is none or cell.size == "20250101".size) and instant_of(cell) is not none
}

fn Grid.has_no_date(self, column: Int) -> Bool {
  not @records.any(record => is_date_not_clock_time(@date_in(record, column)))
}

// Whether it's called Day, and most of its filled cells are ISO dates, which may repeat.
fn Grid.can_replace_clock_times(self, column: Int) -> Bool {
  TimeHeading.day.matches(@header[column])
    and 2 * @records.count(record => is_date_not_clock_time(@date_in(record, column)))
      > @records.count(record => not is_missing(record.cells[column]))
}

// The column that the one under this heading gives way to, if there is one.
fn Grid.replacement_for(self, column: Int, heading: TimeHeading, free: [Int]) -> Int? {
  if heading.may_be_amounts
      and @holds_numbers(column)
      and free.first_where(other => @most_rows_have_own_date(other)) is some(dates) {
    return dates
  }

  if heading.may_be_clock_times and @has_no_date(column) {
    return free.first_where(other => @can_replace_clock_times(other))
  }

  none
}

fn Grid.guess_by_heading(self, free: [Int]) -> Int? {
  for heading in TimeHeading.all {
    column = free.first_where(other => heading.matches(@header[other])) else continue
    return @replacement_for(column, heading, free) else column
  }

  none
}

// What can show that a column holds the dates, in order of preference.
type DateClue = heading | own_dates | text

// `may_be_dated_by` has to allow every column that this can return, so change the two together.
fn Grid.guess_date_column(self, taken: [Int]) -> Int? {
  free = @free_columns(taken)
  for clue in DateClue.all {
    guess: Int? = match clue {
      :heading => @guess_by_heading(free)
      :own_dates => free.first_where(column => @most_rows_have_own_date(column))
      :text => free.first_where(column => @holds_text(column))
    }

    if guess is not none { return guess }
  }

  none
}

// A shortcut for `guess_summary_column`, which rules out most columns without reading the whole
// grid. It must allow any column that `guess_date_column` returns, and one with no name where that
// returns none. A test checks that it does.
fn Grid.may_be_dated_by(self, column: Int, to_its_left: [Int]) -> Bool {
  DateClue.all.any(clue => match clue {
    // A replacement is called Day or has its own dates, so it passes here or in the next arm.
    :heading => is_time_heading(@header[column])
    :own_dates => @most_rows_have_own_date(column)

    // The search starts from the nearest, so that a wide file's ratings rule each other out.
    :text => (@header[column].is_empty() or @holds_text(column))
      and to_its_left.last_where(other => @holds_text(other)) is none
  })
}
