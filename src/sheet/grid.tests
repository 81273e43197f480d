test "numbers are names if three columns are named, or if one cell is neither a number nor a date" {
  rows = "\n1,1,2,3\n2,4,5,6"
  expect reading("0,2023,2024,2025{rows}", Choice { columns: ["2025", "2023", "2024"] })
    == "2025 2023 2024 | row 1: 3 1 2 | row 2: 6 4 5"
  expect reading("{each("", "Step")},2023,2024,2025{rows}").starts_with("2023 2024 2025 | ")
  expect reading("0,2023,2024,2025{rows}", Choice { date: "0" }).starts_with(needs_names)
}

test "no row of numbers is taken for the names, however it's written" (
  rows: List<[Amount; 3]>,
  stamp: Stamp?,
  sign: Sign,
  dialect: Dialect,
  is_first_level: Bool,
) {
  if rows.is_empty() { return }
  var text = ""
  for at, row in rows {
    var cells = row.map(
      amount => "\"{(if is_first_level and at == 0 { row[0] } else { amount }).written(dialect.mark, sign)}\""
    )
    if stamp is some(date) { cells.insert(0, date.written()) }
    text.add("{cells.join(dialect.separator)}\n")
  }

  expect reading(text).starts_with(needs_names)
}
