// Reads each record's date and its three numbers.
part of sheet

data Entry { line: Int, date: Text, instant: Instant?, numbers: [Number?; 3] }

fn Entry.is_in(self, span: Days?) -> Bool {
  limits = span else return true
  written_days(@date) is some(days) and days.is_within(limits)
}

fn Entry.filled(self) -> Int { @numbers.count(number => number is not none) }

// A missing value is none. `units` has one for each of `columns`.
fn Grid.numbers_in(
  self,
  record: Record,
  columns: [Int],
  mark: DecimalMark,
  edit units: [Unit],
) -> [Number?; 3] {
  var numbers: [Number?; 3] = [none, none, none]
  for at, column in columns {
    cell = record.cells[column]
    if is_missing(cell) { continue }
    number =
      read_number(cell, mark) else fail Problem.not_a_number(record.line, @header[column], cell)
    if not units[at].admit(cell, number) {
      fail Problem.mixed_units(record.line, @header[column], cell)
    }

    numbers[at] = number
  }

  numbers
}
