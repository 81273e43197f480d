test "a spreadsheet's exports are understood" {
  expect reading("\u{feff}t,a,b,c\r\n1,\"$1,200\",2,3\r\n2,4,5,6\r\n")
    == "a b c | 1: 1,200 2 3 | 2: 4 5 6"
  expect reading("t;a;b;c\n1;1,5;1.200;3\n2;4;5;6") == "a b c | 1: 1.5 1,200 3 | 2: 4 5 6"
  expect reading("t\ta\tb\tc\n1\t1.5\t2\t3\n2\t4\t5\t6") == "a b c | 1: 1.5 2 3 | 2: 4 5 6"
}

test "if just one separator fits, it's used, though another gives more names and numbers" {
  text = "Date;a;b;c;p,q,r,s,u,v\n2025-01;1;2;3;9,9,9,9,9,9\n2025-02;4;5;6;9,9,9,9,9"
  expect reading(text) == "a b c | 2025-01: 1 2 3 | 2025-02: 4 5 6"

  // The short row is a summary only if the dates are in its column.
  survey = "Date;a;b;c;p,q,r,s,u,v\n2025-01;1;2;3;9,9,9,9,9,9\n2025-02;4;5;6;9,9,9,9,Average"
  expect reading(survey) == reading(text)
}

test "of several separators that fit, the one with three columns of numbers and the most names wins" {
  (names, first, second) = each(
    ("Date;a;b;c;p,q,r,s,u,v", "2025;1;2;3;x,x,x,x,x,x", "2026;4;5;6;x,x,x,x,x,x"),
    ("Date,a,b,c,p;q;r;s", "2025,1,2,3,9;9;9;9", "2026,4,5,6,9;9;9;9"),
    ("Date;a;b;c;p,q,r,s,u", "2025;1;2;3;9,9,9,9,9", "2026;4;5;6;9,9,9,9,9"),
    ("Date,a,b,c,p|q|r|s|u", "2025,1,2,3,9|9|9|9|9", "2026,4,5,6,9|9|9|9|9"),
    ("Date;a;b;c;Draws 1,2,3,4,5,6", "2025;1;2;3;9,9,9,9,9,9", "2026;4;5;6;9,9,9,9,9,9"),
  )
  expect reading("{names}\n{first}\n{second}") == "a b c | 2025: 1 2 3 | 2026: 4 5 6"
}

test "quoting a name settles the separator where the rule would choose wrongly" {
  rows = "\n2025;1;2;3;9,9,9,9,9,9\n2026;4;5;6;9,9,9,9,9,9"
  expect reading("Date;a;b;c;p,q,r,s,u,v{rows}").starts_with("q r s | ")
  expect reading("Date;a;b;c;\"p,q,r,s,u,v\"{rows}") == "a b c | 2025: 1 2 3 | 2026: 4 5 6"
}

test "a faulty file with commas in its names is refused for its real fault" {
  text = "Month;a, x;b, x;c, x, y\n2025-01;1,5;2,5;3,5\n2025-02;4,5;2,5;3,5"
  expect reading("{text}\n2025-03;1,5;2,5")
    == "a row has a different number of cells than the header, on line 4"
  expect reading(text, Choice { date: "Day" })
    == "no column is called \"Day\". There are: Month, a, x, b, x, c, x, y"
  expect reading(text.replace("c, x, y", "a, x")) == "two columns have the same name, on line 1"
  expect reading("1,5;2,5;3,5\n4,5;2,5;3,5\n4,5;2,5;3,5").starts_with(needs_names)
}

// There are few counts, so that a wrong separator often fits too.
data Clutter { dialect: Dialect, count: ClutterCount }
type ClutterCount = Int where 0 <= it <= 3

fn Clutter.after(self, word: Str) -> Text { word + "{@dialect.separator}x".repeat(@count) }

test "a good file is walked, whatever separators are in its names, cells and summary rows" (
  dialect: Dialect,
  in_names: [Clutter; 3],
  in_tags: Clutter,
  has_marks: [Bool; 3],
  quotes_names: Bool,
  summaries: List<SummaryRow>,
) {
  names = [0, 1, 2].map(at => in_names[at].after(headings[at]))
  point = if dialect.mark == :point { "." } else { "," }
  var lines = List<Text>(), rows = List<Text>()
  for month in 1..=4 {
    values = has_marks.map(has_mark => if has_mark { "{month}.5" } else { "{month}" })
    written = values.map(value => value.replace(".", point))
    lines.push(dialect.line(["2025-0{month}"] + written + [in_tags.after("tag")]))
    rows.push("2025-0{month}: {values.join(" ")}")
  }

  for summary in summaries {
    figures = List.filled(summary.length, copy ["", "6", "6,0", "a;b|c"][summary.figure])
    lines.insert(summary.row - 1, dialect.line([copy summary.name.written] + figures))
  }

  lines.insert(0, dialect.line(["Month"] + names + ["Tags"], quotes_names))
  expect reading(lines.join("\n")) == "{names.join(" ")} | {rows.join(" | ")}"
}
