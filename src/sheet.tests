// The sheet as one line, or why it was refused.
fn reading(text: Str, choice: Choice = Choice {}) -> Text {
  sheet = read_sheet(text, choice) catch problem { return problem.message() }
  rows = List.filled_by(sheet.rows.size, row => {
    "{sheet.dates[row]}: {Dog.all.map(dog => sheet.value(row, dog).label()).join(" ")}"
  })

  "{sheet.names.join(" ")} | {rows.join(" | ")}"
}

const needs_names = "the file needs a row of names"

const date_advice = "can't be read as a date. Give the order of its numbers with --date-order, or another column with --date"

// These have few values, so that they often repeat.
type Column = Int where 0 <= it <= 3
type DayOfMonth = Int where 1 <= it <= 5
type RowIndex = Int where 1 <= it <= 5
type CellIndex = Int where 0 <= it <= 3  // Picks one of the four cells that a test lists.

const headings: [Str; 4] = ["a", "b", "c", "d"]

// A name that a column of dates might have.
table Heading | written: Str {
  unnamed     | ""
  plain       | "Q"
  day         | "Day"
  time        | "Time"
  month       | "Month"
}

table Dialect | separator: Str | mark: DecimalMark {
  commas      | ","            | :point
  tabs        | "\t"           | :point
  bars        | "|"            | :point
  semicolons  | ";"            | :comma
}

fn Dialect.line(self, cells: [Text], quotes_all: Bool = false) -> Text {
  cells
    .map(cell => if quotes_all or cell.contains(@separator) { "\"{cell}\"" } else { copy cell })
    .join(@separator)
}

table Summary | written: Str {
  total       | "Total"
  totals      | "TOTALS"
  subtotal    | "Subtotal:"
  grand_total | "Grand Total"
  sum         | "sum"
  average     | " AVERAGE: "
  mean        | "Mean"
}

// Its name is followed by `length` cells.
data SummaryRow { row: RowIndex, name: Summary, length: Length, figure: CellIndex }
type Length = Int where 0 <= it <= 8

// An hour near the new year, and one of the ways to write it.
data Stamp { hour: Hour, style: Style }
type Hour = Int where -3 <= it <= 3

table Style | separator: Str | ending: Str     | hours_ahead: Int {
  hours     | "T"            | ""              | 0
  minutes   | "T"            | ":00"           | 0
  spaced    | " "            | ":00"           | 0
  seconds   | "T"            | ":00:00"        | 0
  fraction  | " "            | ":00:00.000000" | 0
  utc       | "T"            | ":00Z"          | 0
  east      | "T"            | ":00+02:00"     | 2
  west      | "T"            | ":00:00-05:00"  | -5
}

fn Stamp.written(self) -> Text {
  local = @hour + @style.hours_ahead
  day = if local < 0 { "2024-12-31" } else { "2025-01-01" }
  "{day}{@style.separator}{local.floor_mod(24).zero_pad(2)}{@style.ending}"
}

// An amount in hundredths, and one of the ways in which people write it.
data Amount { cents: i32, notation: Notation }

type Notation =
  | plain
  | signed
  | grouped
  | sign_first
  | sign_last
  | accounts
  | sign_outside
  | scientific

// A column keeps to one of these.
table Sign | written: Str {
  dollars  | "$"
  pounds   | "£"
  euros    | "€"
  percent  | "%"
}

fn Amount.written(self, mark: DecimalMark, sign: Sign) -> Text {
  (size, minus) = (Int(@cents).abs(), if @cents < 0 { "-" } else { "" })
  (point, between) = if mark == :point { (".", ",") } else { (",", ".") }
  fraction = "{point}{(size % 100).zero_pad(2)}"
  grouped = (size / 100).with_commas().replace(",", between) + fraction

  // A currency comes first and can be left out. A percent sign does neither.
  (before, after) = if sign == :percent { ("", "%") } else { (sign.written, "") }
  match @notation {
    :plain => "{minus}{size / 100}{fraction}{after}"
    :signed => "{if @cents < 0 { "−" } else { "+" }}{size / 100}{fraction}{after}"
    :grouped => "{minus}{grouped}{after}"
    :sign_first => "{minus}{before}{grouped}{after}"
    :sign_last => "{minus}{grouped} {sign.written}"
    :accounts => if @cents < 0 { "({before}{grouped}{after})" } else { "{before}{grouped}{after}" }
    :sign_outside => if @cents < 0 {
      "{before}({grouped}){after}"
    } else {
      "{before}{grouped}{after}"
    }
    :scientific => "{minus}{size}{point}0E-2{after}"
  }
}

test "a mistake is refused, and named" {
  expect reading("a,b,c,d\n1,2,3,4\n1,2O,3,4\n1,2,3,4") == "line 3: \"2O\" under b isn't a number"
  expect reading("a,b,c\n1,2,3\n4,5,6", Choice { columns: ["a", "b", "x"] })
    == "no column is called \"x\". There are: a, b, c"
  expect read_sheet("a,b,c\n1,2,3\n4,5,6", Choice {
    columns: ["a", "b", "A"],
  }) fails :repeated_column(_)

  expect read_sheet("a,b\n1,2\n3,4", Choice {}) fails :too_few_columns
  expect read_sheet(
    each("", "a,b,c", "a,b,c\n1,2,3", "a,b,c\n1,2,3\n1,,3"),
    Choice {},
  ) fails :too_few_rows
  expect read_sheet("a,b,c\n1,2,3\n1,2", Choice {}) fails :bad_csv(_)
}

test "a file with several faults is refused for the one that the earliest stage finds" {
  misnamed = Choice { columns: ["a", "b", "x"], date: "y" }
  expect read_sheet("1,1,3\n4,5", Choice {}) fails :no_names
  expect reading("a,a,c\n4,5", misnamed) == "two columns have the same name, on line 1"
  expect read_sheet("a,b,c\n4,5", misnamed) fails :bad_csv(_)
  expect read_sheet("a,b,c\n4,5,6", misnamed) fails :too_few_rows
  expect read_sheet("a,b,c\n4,5,6\n7,Sum", misnamed) fails :no_such_column("x", _)
  expect read_sheet("t,b,c\n4,5,6\n7,Sum", Choice { date: "y" }) fails :no_such_column("y", _)
  expect read_sheet("t,b,c\n4,5,6\n7,Sum", Choice {}) fails :bad_csv(_)
  expect read_sheet("t,b,c\n4,5,6\nSum", Choice {}) fails :too_few_rows
  expect read_sheet("a;b\n1.200;2\n3;4", Choice { order: :dmy }) fails :too_few_columns
  expect read_sheet("a;b;c\n1.200;2;3\n4;5;6", Choice { order: :dmy }) fails :no_dates
  expect read_sheet("t;a;b;c\nx;1.200;2;3\ny;4;5;6", Choice { order: :dmy }) fails :unclear_mark(
    _, _, _,
  )
}

test "damage never makes the reader panic" (position: u8, replacement: Text) {
  text = "date,a,b,c\n2024-01,1,\"2,000\",3\n2024-02,4.5,-5,6e1\n2024-03,,8,9\n"
  at = Int(position) % text.size
  _ = reading("{text[..at]}{replacement}{text[at + 1..]}")
}
