import ./examples { Small }

// The days lie on both sides of a new year, and are few enough to repeat.
type Offset = Int where -40 <= it <= 40
data Bill { offset: Offset, amounts: [Small?; 3] }

fn Bill.day(self) -> Date {
  Date { year: 2025, month: 1, day: 1 }.plus_days(@offset) else panic("it's in range")
}

fn Bill.row(self) -> Row {
  cells = @amounts.map(amount => amount.map(n => Integer.from_int(n)))
  Row { day: @day(), cells: [cells[0], cells[1], cells[2]] }
}

test "each period has the exact mean, sum or last of its own filled cells, or is left out" (
  bills: List<Bill>,
  gathering: Gathering,
) {
  gathered = gather(bills.map(bill => bill.row()), gathering)
  var dates = List<Text>(), incomplete = List<Text>()
  for date in Set.of(bills.map(bill => gathering.period.label(bill.day()))).keys().sorted() {
    own = bills.filter(bill => gathering.period.label(bill.day()) == date)
    columns = [0, 1, 2].map(dog => own.filter_map(bill => bill.amounts[dog]))
    if columns.all(cells => cells.is_empty()) { continue }
    if columns.any(cells => cells.is_empty()) {
      incomplete.push(date)
      continue
    }

    for dog in Dog.all {
      cells = columns[Int(dog)].map(cell => Int(cell))
      (numerator, denominator) = match gathering.measure {
        :mean => (cells.sum(), cells.size)
        :sum => (cells.sum(), 1)
        :last => (cells[cells.size - 1], 1)
      }

      expect gathered.rows[dates.size].of(dog).mul_int(denominator)
        == gathered.divisor.mul_int(numerator)
    }

    dates.push(date)
  }

  expect gathered.dates == dates and gathered.rows.size == dates.size
  expect gathered.incomplete_periods == incomplete
}

test "means of 1 to 60 cells stay exact, though their divisor outgrows an Int" {
  var bills = List<Bill>()
  for count in 1..=60 {
    for at in 0..count {
      bills.push(Bill { offset: count - 30, amounts: [if at == 0 { 1 } else { 0 }, 2, 3] })
    }
  }

  gathered = gather(bills.map(bill => bill.row()), Gathering { period: :day, measure: :mean })
  expect gathered.divisor.decimal() == "9690712164777231700912800"
  for at, values in gathered.rows { expect values.first.mul_int(at + 1) == gathered.divisor }
}
