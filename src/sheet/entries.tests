test "a row with a missing value is left out and remembered" {
  text = "a,b,c,d\n1,2,3,\n4,,6,0\n7,NA,9,0\n1,1,1,0"
  expect reading(text) == "a b c | row 1: 1 2 3 | row 4: 1 1 1"
  expect read_sheet(text, Choice {}).incomplete_lines == [3, 4]
}

test "a mistake's line counts blank lines, and the lines inside a quoted cell" {
  expect reading("note,a,b,c\n\"two\nlines\",1,2,3\n\nx,4,5,6\ny,7,8,nine")
    == "line 6: \"nine\" under c isn't a number"
}

test "where dates are needed, the first row with a value and no date is refused" {
  choice = Choice { order: :dmy, is_newest_first: each(false, true) }
  (date, values) =
    (each("", "NA", "31/02/2025", "2025-02-30", "1/2/25", "Jan"), each("1,2,3", ",,3"))
  text = "Date,a,b,c\n2025-01-01,1,2,3\nnote,,NA,\nTotal,1,2,3\n2025-01-02,4,5,6"
  expect reading(text, choice) == "a b c | 2025-01-01: 1 2 3 | 2025-01-02: 4 5 6"
  expect reading("{text}\n{date},{values}\nlater,1,2,3", choice)
    == "line 6: \"{date}\" {date_advice}"
  expect read_sheet("a,b,c\n1,2,3\n4,5,6", choice) fails :no_dates
}

table Gap | written: Str {
  blank   | ""
  na      | "NA"
  slashed | "n/a"
  nan     | "NaN"
  null    | "null"
}

table Mistake | written: Str {
  letter      | "2O"
  dash        | "-"
  range       | "1-2"
  marks       | "1.2,3.4"
}

type Cell = amount(Amount) | missing(Gap) | mistake(Mistake)

// Most cells are amounts, so that most sheets are read to their end.
data Line { amounts: [Amount; 4], oddity: (Column, Cell)? }

fn Line.cell(self, column: Int) -> Cell {
  if @oddity is some((at, cell)) and at == column { cell } else { :amount(@amounts[column]) }
}

fn csv_of(lines: [Line], signs: [Sign; 4], dialect: Dialect) -> Text {
  var text = headings.join(dialect.separator)
  for line in lines {
    cells = List.filled_by(4, column => match line.cell(column) {
      :amount(amount) => amount.written(dialect.mark, signs[column])
      :missing(gap) => copy gap.written
      :mistake(mistake) => copy mistake.written
    })

    text.add("\n{dialect.line(cells)}")
  }

  text
}

test "each chosen cell is read exactly, left out or refused with its line" (
  lines: List<Line>,
  signs: [Sign; 4],
  dialect: Dialect,
  first: Column,
  is_backward: Bool,
) {
  columns = [0, 1, 2].map(dog => (first + if is_backward { -dog } else { dog }).floor_mod(4))
  choice = Choice { columns: columns.map(column => copy headings[column]) }
  text = csv_of(lines, signs, dialect)
  var rows = List<List<Int>>(), left_out = List<Int>()
  for index, line in lines {
    var row = List<Int>()
    for column in columns {
      if line.cell(column) is :amount(amount) { row.push(Int(amount.cents)) }
      if line.cell(column) is :mistake(mistake) and lines.size >= 2 {
        expect reading(text, choice)
          == "line {index + 2}: \"{mistake.written}\" under {headings[column]} isn't a number"
        return
      }
    }

    if row.size == 3 { rows.push(row) } else { left_out.push(index + 2) }
  }

  if rows.size < 2 {
    expect read_sheet(text, choice) fails :too_few_rows
    return
  }

  sheet = read_sheet(text, choice)
  expect sheet.names == choice.columns and sheet.incomplete_lines == left_out
  expect sheet.rows.size == rows.size
  for at, row in rows {
    for dog in Dog.all {
      expect sheet.value(at, dog).in_units(-9).to_int() == row[Int(dog)] * 10_000_000
    }
  }
}

table Price   | written: Str | sign: Str {
  bare        | "0.45"       | ""
  bare_debt   | "(7)"        | ""
  zero        | "0"          | ""
  minus_zero  | "-0.00"      | ""
  percent     | "40%"        | "%"
  no_percent  | "0 %"        | "%"
  dollars     | "-$5"        | "$"
  dollar_debt | "($5)"       | "$"
  pound_debt  | "£ (5)"      | "£"
  fall        | "(5)%"       | "%"
  no_pounds   | "£0"         | "£"
  euros       | "5 €"        | "€"
  yen         | "¥-5"        | "¥"
  rupees      | "₹5"         | "₹"
  unknown     | "NA"         | ""
}

fn clashes(one: Price, other: Price) -> Bool {
  (one.sign != "" and other.sign != "" and one.sign != other.sign)
    or (one.sign == "%" and other is :bare | :bare_debt)
    or (other.sign == "%" and one is :bare | :bare_debt)
}

test "a file is refused at the first chosen cell whose unit clashes with one above it, and only then" (
  usual: [Price; 4],
  changes: List<(RowIndex, Column, Price)>,
  is_newest_first: Bool,
) {
  var rows = List.filled(6, usual)
  for (row, column, price) in changes { rows[row][column] = price }
  text = "a,b,c,d\n" + rows.map(row => row.map(price => copy price.written).join(",")).join("\n")
  choice = Choice { columns: ["a", "b", "c"], is_newest_first }
  for at, row in rows {
    for column in 0..3 {
      if rows[..at].any(above => clashes(above[column], row[column])) {
        expect reading(text, choice)
          == "line {at + 2}: \"{row[column].written}\" under {headings[column]} isn't in the same unit as a cell above it"
        return
      }
    }
  }

  whole_rows = rows.count(row => not row[..3].has(:unknown))
  if whole_rows >= 2 {
    expect read_sheet(text, choice).rows.size == whole_rows
  } else {
    expect read_sheet(text, choice) fails :too_few_rows
  }
}
