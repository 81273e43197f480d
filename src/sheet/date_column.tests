test "a column that's plainly named as the date is kept, though another has ISO dates" {
  (heading, early, late) =
    each(("Date", "20250101", "20250201"), ("Year", "2024", "2025"), ("Month", "Jan", "Feb"))
  expect reading("Paid,{heading},a,b,c\n2025-04-01,{early},1,2,3\n2025-03-01,{late},4,5,6")
    == "a b c | {early}: 1 2 3 | {late}: 4 5 6"
}

test "daytime electricity isn't taken for the date" {
  expect reading("Billed,Day,Night,Gas,Water\n2025-01-01,1500,1,2,3\n2025-02-01,1100,4,5,6")
    == "Night Gas Water | 2025-01-01: 1 2 3 | 2025-02-01: 4 5 6"
}

// A column that might pass for the dates.
table Decoy | heading: Str | early: Str | late: Str {
  daytime   | "Day"        | "1500"     | "1100"
  warmth    | "T"          | "21.5"     | "19"
  duration  | "Time"       | "45"       | "30"
  account   | "Account"    | "home"     | "home"
  exported  | "Exported"   | "2026-01"  | "2026-01"
}

test "a file's own ISO dates are found, wherever they are and whatever is beside them" (
  decoys: List<Decoy>,
  place: u8,
) {
  var columns: List<(Str, Str, Str)> = [("a", "1", "4"), ("b", "2", "5"), ("c", "3", "6")]
  for decoy in Set.of(decoys) { columns.push((decoy.heading, decoy.early, decoy.late)) }
  columns.insert(Int(place) % (columns.size + 1), ("Billed", "2025-01", "2025-02"))
  lines = [
    columns.map(column => copy column.0),
    columns.map(column => copy column.2),
    columns.map(column => copy column.1),
  ]
  expect reading(lines.map(line => line.join(",")).join("\n"))
    == "a b c | 2025-01: 1 2 3 | 2025-02: 4 5 6"
}

// What a Time column can hold that isn't a date.
table TimeOfDay | written: Str {
  minutes       | "08:00"
  seconds       | "23:59:59"
  american      | "8:30 pm"
  military      | "2300"
  word          | "morning"
  blank         | ""
}

table DayPrefix | written: Str {
  extended      | "2025-01-0"
  basic         | "2025010"
}

test "a Time column with no dates changes nothing beside a Day column of ISO dates" (
  rows: List<(DayOfMonth, TimeOfDay)>,
  prefix: DayPrefix,
  is_time_first: Bool,
) {
  var plain = "Day,a,b,c", timed = if is_time_first { "TIME,Day,a,b,c" } else { "Day,a,b,c,Time" }
  for index, (day, time) in rows {
    line = "{prefix.written}{day},{index},0,0"
    plain.add("\n{line}")
    timed.add(if is_time_first { "\n{time.written},{line}" } else { "\n{line},{time.written}" })
  }

  expect reading(timed) == reading(plain)
}

test "Time is kept if it has an ISO date, or if Day has none" {
  (day, early, late) = each(
    ("2025-01-01", "2025-01-01T08:00", "2025-01-01T09:00"),
    ("2025-01-01", "2025-01-01T08:00", "09:00"),
    ("Mon", "08:00", "09:00"),
    ("1500", "08:00", "09:00"),
    ("", "08:00", "09:00"),
  )
  expect reading("Day,Time,a,b,c\n{day},{early},1,2,3\n{day},{late},4,5,6")
    == "a b c | {early}: 1 2 3 | {late}: 4 5 6"
}

table Answer | written: Str {
  blank      | ""
  number     | "7"
  word       | "Good"
  average    | "Average"
  january    | "2025-01"
  february   | "2025-02"
  march      | "2025-03"
}

test "no column that would be guessed as the dates is ruled out beforehand" (
  names: [Heading; 4],
  rows: [[Answer; 4]?; 4],
  named: Column?,
) {
  grid = Grid {
    header: Frozen.of(names.map(name => copy name.written)),
    records: rows.filter_map(row => row).map(row => Frozen.of(Record {
      line: 0,
      cells: row.map(answer => copy answer.written),
      is_ragged: false,
    })),
    separator: ',',
    mark: none,
    order: none,
  }

  taken: List<Int> = if named is some(column) { [column] } else { [] }
  (free, dates) = (grid.free_columns(taken), grid.guess_date_column(taken))
  for at, column in free {
    if dates == column or (dates is none and names[column] == :unnamed) {
      expect grid.may_be_dated_by(column, free[..at])
    }

    // These stop counting once they know, so here every cell is counted.
    answers = rows.filter_map(row => row?.get(column))
    numbers = answers.count(answer => answer == :number)
    expect grid.holds_numbers(column) == (2 * numbers > answers.count(answer => answer != :blank))
    months = [Answer.january, :february, :march].count(month => answers.has(month))
    expect grid.most_rows_have_own_date(column) == (2 * months > answers.size)
  }
}
