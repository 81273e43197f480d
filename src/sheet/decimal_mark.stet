// Settles whether the point or the comma is the decimal mark.
part of sheet

fn Grid.decimal_mark(self, columns: [Int]) -> DecimalMark {
  if @mark is some(mark) { return mark }
  has_comma = @separator == ';'
    and @records.any(record => columns.any(column => record.cells[column].has(',')))
  if has_comma { :comma } else { :point }
}

// Unless commas separate the cells, 1.200 and 1,200 may each be above a thousand or below two.
// Fails if there's such a cell, and no other that shows which mark is meant.
fn Grid.check_mark_is_clear(self, columns: [Int]) {
  if @mark is not none or @separator == ',' { return }
  var doubt: Problem? = none
  for record in @records {
    for column in columns {
      cell = record.cells[column]
      if is_missing(cell) { continue }
      with_point = read_number(cell, :point) else return
      with_comma = read_number(cell, :comma) else return
      if doubt is none and with_point != with_comma {
        doubt = Problem.unclear_mark(record.line, @header[column], cell)
      }
    }
  }

  if doubt is some(problem) { fail problem }
}

fn Grid.settle_decimal_mark(self, columns: [Int]) -> DecimalMark {
  @check_mark_is_clear(columns)
  @decimal_mark(columns)
}
