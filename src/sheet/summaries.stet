// Finds the rows such as Total and Average, and leaves them out.
part of sheet

const summary_names: [Str; 7] = [
  "total", "totals", "subtotal", "grand total", "sum", "average", "mean",
]

fn names_a_summary(cell: Str) -> Bool {
  name = cell.strip_suffix(":") else cell
  summary_names.any(word => name.equals_no_case_ascii(word))
}

fn Grid.names_summaries(self, column: Int) -> Bool {
  @records.any(record => names_a_summary(record.cells[column]))
}

fn Grid.without_summaries(self, column: Int) -> Grid {
  Grid {
    ..copy self,
    records: @records.filter(record => not names_a_summary(record.cells[column])),
  }
}

// A summary is known by its date, but mustn't sway the guess of which column that is. So each
// column is judged without the rows that it names as summaries. One with no name stands in for the
// dates where there are none. One of ISO dates comes first, since its summaries can hide them when
// another is judged.
fn Grid.guess_summary_column(self, taken: [Int]) -> Int? {
  free = @free_columns(taken)
  if not free.any(column => @names_summaries(column)) { return none }
  var runner_up: Int? = none
  for at, column in free {
    if not @names_summaries(column) { continue }
    rest = @without_summaries(column)
    if not rest.may_be_dated_by(column, free[..at]) { continue }
    dates = rest.guess_date_column(taken)
    is_dating = dates == column or (dates is none and @header[column].is_empty())
    if not is_dating or rest.records.is_empty() { continue }
    if rest.most_rows_have_own_date(column) { return column }
    runner_up = runner_up else column
  }

  runner_up else @guess_date_column(taken)
}

// Returns their lines, in order. What's left is read as if they had never been there, so it may
// have its dates, and more summaries, in another column.
fn Grid.remove_summaries(edit self, choice: Choice) -> List<Int> {
  named = @named_columns(choice)
  var lines = List<Int>()
  while (named.date else @guess_summary_column(named.dogs)) is some(column)
      and @names_summaries(column) {
    for record in @records {
      if names_a_summary(record.cells[column]) { lines.push(record.line) }
    }

    @records = @without_summaries(column).records
  }

  if @records.first_where(record => record.is_ragged) is some(ragged) {
    fail Problem.bad_csv(ragged.miscount())
  }

  lines.sorted()
}
