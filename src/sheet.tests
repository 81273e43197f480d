// The sheet as one line, or why it was refused.
fn reading(text: Str, choice: Choice = Choice {}) -> Text {
  sheet = read_sheet(text, choice) catch problem { return problem.message() }
  rows = List.filled_by(sheet.rows.size, row => {
    "{sheet.dates[row]}: {Dog.all.map(dog => sheet.value(row, dog).label()).join(" ")}"
  })

  "{sheet.names.join(" ")} | {rows.join(" | ")}"
}

const needs_names = "the file needs a row of names"

const date_advice = "can't be read as a date. Give the order of its numbers with --date-order, or another column with --date"

// These have few values, so that they often repeat.
type Column = Int where 0 <= it <= 3
type DayOfMonth = Int where 1 <= it <= 5
type RowIndex = Int where 1 <= it <= 5
type CellIndex = Int where 0 <= it <= 3  // Picks one of the four cells that a test lists.

const headings: [Str; 4] = ["a", "b", "c", "d"]

// A name that a column of dates might have.
table Heading | written: Str {
  unnamed     | ""
  plain       | "Q"
  day         | "Day"
  time        | "Time"
  month       | "Month"
}

table Dialect | separator: Str | mark: DecimalMark {
  commas      | ","            | :point
  tabs        | "\t"           | :point
  bars        | "|"            | :point
  semicolons  | ";"            | :comma
}

fn Dialect.line(self, cells: [Text], quotes_all: Bool = false) -> Text {
  cells
    .map(cell => if quotes_all or cell.contains(@separator) { "\"{cell}\"" } else { copy cell })
    .join(@separator)
}

table Summary | written: Str {
  total       | "Total"
  totals      | "TOTALS"
  subtotal    | "Subtotal:"
  grand_total | "Grand Total"
  sum         | "sum"
  average     | " AVERAGE: "
  mean        | "Mean"
}

// Its name is followed by `length` cells.
data SummaryRow { row: RowIndex, name: Summary, length: Length, figure: CellIndex }
type Length = Int where 0 <= it <= 8

// An hour near the new year, and one of the ways to write it.
data Stamp { hour: Hour, style: Style }
type Hour = Int where -3 <= it <= 3

table Style | separator: Str | ending: Str     | hours_ahead: Int {
  hours     | "T"            | ""              | 0
  minutes   | "T"            | ":00"           | 0
  spaced    | " "            | ":00"           | 0
  seconds   | "T"            | ":00:00"        | 0
  fraction  | " "            | ":00:00.000000" | 0
  utc       | "T"            | ":00Z"          | 0
  east      | "T"            | ":00+02:00"     | 2
  west      | "T"            | ":00:00-05:00"  | -5
}

fn Stamp.written(self) -> Text {
  local = @hour + @style.hours_ahead
  day = if local < 0 { "2024-12-31" } else { "2025-01-01" }
  "{day}{@style.separator}{local.floor_mod(24).zero_pad(2)}{@style.ending}"
}

// An amount in hundredths, and one of the ways in which people write it.
data Amount { cents: i32, notation: Notation }

type Notation =
  | plain
  | signed
  | grouped
  | sign_first
  | sign_last
  | accounts
  | sign_outside
  | scientific

// A column keeps to one of these.
table Sign | written: Str {
  dollars  | "$"
  pounds   | "£"
  euros    | "€"
  percent  | "%"
}

fn Amount.written(self, mark: DecimalMark, sign: Sign) -> Text {
  (size, minus) = (Int(@cents).abs(), if @cents < 0 { "-" } else { "" })
  (point, between) = if mark == :point { (".", ",") } else { (",", ".") }
  fraction = "{point}{(size % 100).zero_pad(2)}"
  grouped = (size / 100).with_commas().replace(",", between) + fraction

  // A currency comes first and can be left out. A percent sign does neither.
  (before, after) = if sign == :percent { ("", "%") } else { (sign.written, "") }
  match @notation {
    :plain => "{minus}{size / 100}{fraction}{after}"
    :signed => "{if @cents < 0 { "−" } else { "+" }}{size / 100}{fraction}{after}"
    :grouped => "{minus}{grouped}{after}"
    :sign_first => "{minus}{before}{grouped}{after}"
    :sign_last => "{minus}{grouped} {sign.written}"
    :accounts => if @cents < 0 { "({before}{grouped}{after})" } else { "{before}{grouped}{after}" }
    :sign_outside => if @cents < 0 {
      "{before}({grouped}){after}"
    } else {
      "{before}{grouped}{after}"
    }
    :scientific => "{minus}{size}{point}0E-2{after}"
  }
}

test "a spreadsheet's exports are understood" {
  expect reading("\u{feff}t,a,b,c\r\n1,\"$1,200\",2,3\r\n2,4,5,6\r\n")
    == "a b c | 1: 1,200 2 3 | 2: 4 5 6"
  expect reading("t;a;b;c\n1;1,5;1.200;3\n2;4;5;6") == "a b c | 1: 1.5 1,200 3 | 2: 4 5 6"
  expect reading("t\ta\tb\tc\n1\t1.5\t2\t3\n2\t4\t5\t6") == "a b c | 1: 1.5 2 3 | 2: 4 5 6"
}

test "a mistake is refused, and named" {
  expect reading("a,b,c,d\n1,2,3,4\n1,2O,3,4\n1,2,3,4") == "line 3: \"2O\" under b isn't a number"
  expect reading("a,b,c\n1,2,3\n4,5,6", Choice { columns: ["a", "b", "x"] })
    == "no column is called \"x\". There are: a, b, c"
  expect read_sheet("a,b,c\n1,2,3\n4,5,6", Choice {
    columns: ["a", "b", "A"],
  }) fails :repeated_column(_)

  expect read_sheet("a,b\n1,2\n3,4", Choice {}) fails :too_few_columns
  expect read_sheet(
    each("", "a,b,c", "a,b,c\n1,2,3", "a,b,c\n1,2,3\n1,,3"),
    Choice {},
  ) fails :too_few_rows
  expect read_sheet("a,b,c\n1,2,3\n1,2", Choice {}) fails :bad_csv(_)
}

test "a file with several faults is refused for the one that the earliest stage finds" {
  misnamed = Choice { columns: ["a", "b", "x"], date: "y" }
  expect read_sheet("1,1,3\n4,5", Choice {}) fails :no_names
  expect reading("a,a,c\n4,5", misnamed) == "two columns have the same name, on line 1"
  expect read_sheet("a,b,c\n4,5", misnamed) fails :bad_csv(_)
  expect read_sheet("a,b,c\n4,5,6", misnamed) fails :too_few_rows
  expect read_sheet("a,b,c\n4,5,6\n7,Sum", misnamed) fails :no_such_column("x", _)
  expect read_sheet("t,b,c\n4,5,6\n7,Sum", Choice { date: "y" }) fails :no_such_column("y", _)
  expect read_sheet("t,b,c\n4,5,6\n7,Sum", Choice {}) fails :bad_csv(_)
  expect read_sheet("t,b,c\n4,5,6\nSum", Choice {}) fails :too_few_rows
  expect read_sheet("a;b\n1.200;2\n3;4", Choice { order: :dmy }) fails :too_few_columns
  expect read_sheet("a;b;c\n1.200;2;3\n4;5;6", Choice { order: :dmy }) fails :no_dates
  expect read_sheet("t;a;b;c\nx;1.200;2;3\ny;4;5;6", Choice { order: :dmy }) fails :unclear_mark(
    _, _, _,
  )
}

test "damage never makes the reader panic" (position: u8, replacement: Text) {
  text = "date,a,b,c\n2024-01,1,\"2,000\",3\n2024-02,4.5,-5,6e1\n2024-03,,8,9\n"
  at = Int(position) % text.size
  _ = reading("{text[..at]}{replacement}{text[at + 1..]}")
}

test "no row of numbers is taken for the names, however it's written" (
  rows: List<[Amount; 3]>,
  stamp: Stamp?,
  sign: Sign,
  dialect: Dialect,
  is_first_level: Bool,
) {
  if rows.is_empty() { return }
  var text = ""
  for at, row in rows {
    var cells = row.map(
      amount => "\"{(if is_first_level and at == 0 { row[0] } else { amount }).written(dialect.mark, sign)}\""
    )
    if stamp is some(date) { cells.insert(0, date.written()) }
    text.add("{cells.join(dialect.separator)}\n")
  }

  expect reading(text).starts_with(needs_names)
}

test "numbers are names if three columns are named, or if one cell is neither a number nor a date" {
  rows = "\n1,1,2,3\n2,4,5,6"
  expect reading("0,2023,2024,2025{rows}", Choice { columns: ["2025", "2023", "2024"] })
    == "2025 2023 2024 | row 1: 3 1 2 | row 2: 6 4 5"
  expect reading("{each("", "Step")},2023,2024,2025{rows}").starts_with("2023 2024 2025 | ")
  expect reading("0,2023,2024,2025{rows}", Choice { date: "0" }).starts_with(needs_names)
}

// There are few counts, so that a wrong separator often fits too.
data Clutter { dialect: Dialect, count: ClutterCount }
type ClutterCount = Int where 0 <= it <= 3

fn Clutter.after(self, word: Str) -> Text { word + "{@dialect.separator}x".repeat(@count) }

test "a good file is walked, whatever separators are in its names, cells and summary rows" (
  dialect: Dialect,
  in_names: [Clutter; 3],
  in_tags: Clutter,
  has_marks: [Bool; 3],
  quotes_names: Bool,
  summaries: List<SummaryRow>,
) {
  names = [0, 1, 2].map(at => in_names[at].after(headings[at]))
  point = if dialect.mark == :point { "." } else { "," }
  var lines = List<Text>(), rows = List<Text>()
  for month in 1..=4 {
    values = has_marks.map(has_mark => if has_mark { "{month}.5" } else { "{month}" })
    written = values.map(value => value.replace(".", point))
    lines.push(dialect.line(["2025-0{month}"] + written + [in_tags.after("tag")]))
    rows.push("2025-0{month}: {values.join(" ")}")
  }

  for summary in summaries {
    figures = List.filled(summary.length, copy ["", "6", "6,0", "a;b|c"][summary.figure])
    lines.insert(summary.row - 1, dialect.line([copy summary.name.written] + figures))
  }

  lines.insert(0, dialect.line(["Month"] + names + ["Tags"], quotes_names))
  expect reading(lines.join("\n")) == "{names.join(" ")} | {rows.join(" | ")}"
}

test "if just one separator fits, it's used, though another gives more names and numbers" {
  text = "Date;a;b;c;p,q,r,s,u,v\n2025-01;1;2;3;9,9,9,9,9,9\n2025-02;4;5;6;9,9,9,9,9"
  expect reading(text) == "a b c | 2025-01: 1 2 3 | 2025-02: 4 5 6"

  // The short row is a summary only if the dates are in its column.
  survey = "Date;a;b;c;p,q,r,s,u,v\n2025-01;1;2;3;9,9,9,9,9,9\n2025-02;4;5;6;9,9,9,9,Average"
  expect reading(survey) == reading(text)
}

test "of several separators that fit, the one with three columns of numbers and the most names wins" {
  (names, first, second) = each(
    ("Date;a;b;c;p,q,r,s,u,v", "2025;1;2;3;x,x,x,x,x,x", "2026;4;5;6;x,x,x,x,x,x"),
    ("Date,a,b,c,p;q;r;s", "2025,1,2,3,9;9;9;9", "2026,4,5,6,9;9;9;9"),
    ("Date;a;b;c;p,q,r,s,u", "2025;1;2;3;9,9,9,9,9", "2026;4;5;6;9,9,9,9,9"),
    ("Date,a,b,c,p|q|r|s|u", "2025,1,2,3,9|9|9|9|9", "2026,4,5,6,9|9|9|9|9"),
    ("Date;a;b;c;Draws 1,2,3,4,5,6", "2025;1;2;3;9,9,9,9,9,9", "2026;4;5;6;9,9,9,9,9,9"),
  )
  expect reading("{names}\n{first}\n{second}") == "a b c | 2025: 1 2 3 | 2026: 4 5 6"
}

test "quoting a name settles the separator where the rule would choose wrongly" {
  rows = "\n2025;1;2;3;9,9,9,9,9,9\n2026;4;5;6;9,9,9,9,9,9"
  expect reading("Date;a;b;c;p,q,r,s,u,v{rows}").starts_with("q r s | ")
  expect reading("Date;a;b;c;\"p,q,r,s,u,v\"{rows}") == "a b c | 2025: 1 2 3 | 2026: 4 5 6"
}

test "a faulty file with commas in its names is refused for its real fault" {
  text = "Month;a, x;b, x;c, x, y\n2025-01;1,5;2,5;3,5\n2025-02;4,5;2,5;3,5"
  expect reading("{text}\n2025-03;1,5;2,5")
    == "a row has a different number of cells than the header, on line 4"
  expect reading(text, Choice { date: "Day" })
    == "no column is called \"Day\". There are: Month, a, x, b, x, c, x, y"
  expect reading(text.replace("c, x, y", "a, x")) == "two columns have the same name, on line 1"
  expect reading("1,5;2,5;3,5\n4,5;2,5;3,5\n4,5;2,5;3,5").starts_with(needs_names)
}
