test "only a date that's exactly a summary's name makes a summary" {
  date = each("Total 2025", "Totalled", "Total::", "Total :", "Sub-total", "Summer", "Median")
  expect reading("Month,a,b,c\nJan,1,2,3\n{date},4,5,6") == "a b c | Jan: 1 2 3 | {date}: 4 5 6"

  text = "Kind,Billed,a,b,c\nTotal,2025-01,1,2,3\n{each("Total", "Gas")},2025-02,4,5,6\nGas,2025-03,7,8,9"
  expect reading(
    each(text, text.replace("Gas", "Total"), text.replace("Kind", "").replace("Gas", "Sum"))
  ) == "a b c | 2025-01: 1 2 3 | 2025-02: 4 5 6 | 2025-03: 7 8 9"
  expect reading("a,b,c\n1,2,3\n4,5,6\nTotal,7,9") == "line 4: \"Total\" under a isn't a number"
  expect reading("Month,Note,a,b,c\nJan,,1,2,3\nFeb,Total,4,5,6\nMar,Total,7")
    == "a row has a different number of cells than the header, on line 4"
}

test "a summary is found under --date, in any column, and where it's the only text" {
  expect reading("Year,a,b,c,Who\n1,1,2,3,Al\n2,4,5,6,Bo\n,5,7,9,Sum", Choice { date: "Who" })
    == "a b c | Al: 1 2 3 | Bo: 4 5 6"
  expect reading("a,b,c,Billed\n1,2,3,2025-01\n4,5,6,2025-02\n?,?,?,Sum\n?,?,?,Mean")
    == "a b c | 2025-01: 1 2 3 | 2025-02: 4 5 6"
  expect reading("Note,a,b,c\n,1,2,3\nSubtotal,1,2,3\n,4,5,6")
    == "a b c | row 1: 1 2 3 | row 2: 4 5 6"
}

test "a summary isn't walked when the dates only show once other summaries are gone" {
  text = "Who,Billed,a,b,c\nAl,2025-01,1,2,3\nAl,2025-02,4,5,6\nAl,Total,5,7,9\nSum,2025-01,1,2,3\nSum,2025-02,4,5,6"
  expect reading(text) == "a b c | 2025-01: 1 2 3 | 2025-02: 4 5 6"
  expect read_sheet(text, Choice {}).summary_lines == [4, 5, 6]
}

test "a Total and a Mean under the dates don't make a summary of a row that's rated Average" {
  text = "Rating,Billed,a,b,c\nGood,2025-01,1,2,3\nAverage,2025-02,4,5,6\nPoor,2025-03,7,8,9"
  expect reading(text) == "a b c | 2025-01: 1 2 3 | 2025-02: 4 5 6 | 2025-03: 7 8 9"
  expect reading("{text}\n,Total,12,15,18\n,Mean,4,5,6") == reading(text)
}

// What follows a summary's name. Some would be refused, or would show a decimal mark.
table Figures | written: Str {
  sums        | ";900;50;700;0"
  errors      | ";#DIV/0!;#DIV/0!;#DIV/0!;#DIV/0!"
  commas      | ";1,5;2,5;3,5;4,5"
  points      | ";1.5;2.5;3.5;4.5"
  signs       | ";5%;$5;£5;5%"
  blanks      | ";;;;"
  too_few     | ";9"
  too_many    | ";9;8;7;6;5"
}

// Each way in which a first column can be found to hold the dates, or be passed over.
table Dating | heading: Str | prefix: Str {
  named      | "Month"      | "2025-0"
  iso        | "Billed"     | "2025-0"
  words      | "Who"        | "week "
  counted    | "Step"       | ""
  unnamed    | ""           | "202"
}

test "a file is read just as it would be without its summary rows" (
  rows: [(DayOfMonth, CellIndex, CellIndex)?; 4],
  summaries: List<(RowIndex, Summary, Figures)>,
  dating: Dating,
  is_newest_first: Bool,
  may_sort: Bool,
  are_named: Bool,
) {
  // A blank line stands in for each summary, so that the others keep their numbers.
  var lines = rows.filter_map(row => row).map(((day, a, b)) => {
    "{dating.prefix}{day};{["1", "2", "1.200", "2.5"][a]};{["1", "2", "3", "NA"][b]};2;7"
  })

  var plain = copy lines
  for (row, summary, figures) in summaries {
    at = row % (lines.size + 1)
    lines.insert(at, summary.written + figures.written)
    plain.insert(at, "")
  }

  header = "{dating.heading};a;b;c;d\n"
  choice = Choice {
    columns: if are_named { ["a", "b", "c"] } else { [] },
    is_newest_first,
    may_sort,
  }

  expect reading(header + lines.join("\n"), choice) == reading(header + plain.join("\n"), choice)
}

test "summary rows change nothing, wherever the ISO dates are and whatever words are beside them" (
  words: [(Summary?, Summary?); 4],
  dates_at: Column,
  heading: Heading,
  summaries: List<SummaryRow>,
) {
  var rows: List<List<Text>> = [["Rating", "a", "Remark", "b", "c"]]
  rows[0].insert(dates_at, heading.written)
  for at, (rating, remark) in words {
    var row: List<Text> = [rating?.written else "Good", "{at}", remark?.written else "", "2", "1"]
    row.insert(dates_at, "2025-0{at + 1}")
    rows.push(row)
  }

  plain = reading(rows.map(row => row.join(",")).join("\n"))
  expect plain == "a b c | 2025-01: 0 2 1 | 2025-02: 1 2 1 | 2025-03: 2 2 1 | 2025-04: 3 2 1"
  for summary in summaries {
    var row =
      List.filled(dates_at + summary.length, copy ["", "6", "#DIV/0!", "Sum"][summary.figure])
    row.insert(dates_at, summary.name.written)
    rows.insert(summary.row, row)
  }

  expect reading(rows.map(row => row.join(",")).join("\n")) == plain
}
