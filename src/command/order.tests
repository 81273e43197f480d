// The order in which the rows are walked, and the warnings where that's a guess.
import time
import server/scenarios { CommandResult, run_command }
import ../main { chronicle_of, kept_in_order, walking_bills, walking_by_date, with_tool }

const sorted = "is out of order, so the rows were sorted by date. If that's wrong, see --newest-first and --no-sort"
const taken_as_newest_first = "leashes: the file was taken as newest first, equal dates included. If that's wrong, see --no-sort\n"

test "dates that leave no doubt get no warning" with scenarios {
  with_tool(() => {
    dates = each("2024,2024,2025", "2025-03,2025-02,2025-01", "999,1000,1001")
    expect chronicle_of(dates.split(',').map(date => "{date},1,2,3")).stderr == ""
  })
}

test "rows aren't put in a wrong order without a word" with scenarios {
  with_tool(() => {
    (dates, warning) = each(
      // Newest first, with two readings a day, and one that was added at the end.
      ("2025-01-02,2025-01-02,2025-01-01,2025-01-01,2025-01-03", "line 4: \"2025-01-01\" {sorted}"),
      // Newest first, with a row that has no date.
      ("2025-02,2025-01,Balance", "line 4: \"Balance\" isn't an ISO date, so no rows were sorted"),
      // The clocks go back.
      (
        "2025-10-26 01:00,2025-10-26 01:30,2025-10-26 01:00",
        "line 4: \"2025-10-26 01:00\" {sorted}",
      ),
      // Times of day, which look like years.
      ("2200,2300,0100", "line 4: \"0100\" {sorted}"),
    )
    expect chronicle_of(dates.split(',').map(date => "{date},1,2,3")).stderr
      == "leashes: {warning}\n"
  })
}

test "a row that's out of place is walked at its date, with a warning" with scenarios {
  with_tool(() => {
    input = "Month,Gas,Power,Water\n2025-01,1,5,9\n2025-03,10,5,9\n2025-02,6,5,9\n"
    expect run_command("- --show chronicle", input: input) == CommandResult {
      stdout: """
        * 2025-02: Gas overtakes Power, passing over
        * 2025-03: Gas overtakes Water, passing over
        2 crossings, 2 left in the rose (*)

        """,
      stderr: "{walking_bills}leashes: line 4: \"2025-02\" {sorted}\n",
    }
  })
}

test "a newest-first file with two rows a day gets only its own crossings" with scenarios {
  with_tool(() => {
    input = "Date,Gas,Power,Water\n2025-01-02,2,10,9\n2025-01-02,2,5,9\n2025-01-01,2,5,9\n2025-01-01,7,5,9\n"
    expect run_command("- --show chronicle", input: input) == CommandResult {
      stdout: """
        * 2025-01-01: Power overtakes Gas, passing under
        * 2025-01-02: Power overtakes Water, passing over
        2 crossings, 2 left in the rose (*)

        """,
      stderr: walking_by_date + taken_as_newest_first,
    }
  })
}

test "falling dates aren't taken as newest first against an option" with scenarios {
  with_tool(() => {
    lines: List<Text> = ["2025-01-02,1,5,9", "2025-01-02,6,5,9", "2025-01-01,6,5,9"]
    expect chronicle_of(lines, " --no-sort") == CommandResult {
      stdout: "* 2025-01-02: a overtakes b, passing over\n1 crossing, 1 left in the rose (*)\n",
    }

    expect chronicle_of(lines.reversed(), " --newest-first").stderr
      .starts_with("leashes: line 2: \"2025-01-01\" is out of order")
  })
}

// What the date does from one reading to the next, as they were really taken.
table Tick    | minutes: Int {
  later       | 30
  same        | 0
  clocks_back | -30
  undated     | 30
}

// The lines of a log, oldest first. Time is seen to pass at least once.
fn log_of(readings: [(Tick, u8)]) -> List<Text> {
  var lines: List<Text> = ["2025-10-26 00:00,0,99,199", "2025-10-26 00:30,255,99,199"]
  var minutes = 30
  for (tick, value) in readings {
    minutes += tick.minutes
    stamp = time.format(Moment.from_seconds(1_761_436_800 + 60 * minutes))[..16].replace("T", " ")
    lines.push("{if tick == :undated { "" } else { stamp }},{value},99,199")
  }

  lines
}

test "a log is told in the order that it was taken, or else with a warning" (
  readings: List<(Tick, u8)>,
  is_newest_first: Bool,
) with scenarios {
  with_tool(() => {
    log = log_of(readings)

    // With a ~ before them they aren't dates, so nothing is sorted.
    truth = chronicle_of(log.map(line => "~{line}")).stdout.replace("~", "")
    lines = if is_newest_first { log.reversed() } else { log }
    told = chronicle_of(lines)
    expect told.exit_code == 0 and (told.stdout == truth or told.stderr != "")
    expect chronicle_of(
      lines,
      if is_newest_first { " --no-sort --newest-first" } else { " --no-sort" },
    ) == CommandResult { stdout: truth }
  })
}

test "a log whose clock never goes back is told in the order that it was taken, from either end" (
  readings: List<(Bool, u8)>,
) with scenarios {
  with_tool(() => {
    log = log_of(
      readings.map(((is_later, value)) => (if is_later { Tick.later } else { Tick.same }, value))
    )
    truth = chronicle_of(log, " --no-sort").stdout
    expect chronicle_of(log) == CommandResult { stdout: truth }

    told = chronicle_of(log.reversed())
    expect told.stdout == truth
    expect told.stderr
      == if readings.all(reading => reading.0) { "" } else { taken_as_newest_first }
    expect chronicle_of(log.reversed(), " --newest-first") == CommandResult { stdout: truth }
  })
}

test "a bank's export isn't walked backward without a word" with scenarios {
  with_tool(() => {
    input = "Date,Gas,Power,Water\n02/01/2025,6,5,9\n01/01/2025,1,5,9\n"
    expect run_command("- --show chronicle", input: input) == CommandResult {
      stdout: "* 01/01/2025: Power overtakes Gas, passing under\n1 crossing, 1 left in the rose (*)\n",
      stderr: walking_by_date + kept_in_order,
    }

    for advice in ["--newest-first", "--date-order dmy"] {
      told = run_command("- Gas Power Water --date Date --show chronicle {advice}", input: input)
      expect told.stdout.contains("Gas overtakes Power") and told.stderr == ""
    }
  })
}

// Ways to write a day that can't be sorted. A count may pass through numbers that look like years.
table Unreadable | prefix: Str   | first: Int | suffix: Str     | is_whole: Bool {
  slashed        | ""            | 10         | "/01/2025"      | false
  worded         | "Jan "        | 1          | ""              | false
  short_hour     | "2025-01-"    | 10         | " 9:00"         | false
  named_zone     | "2025-01-"    | 10         | " 10:00:00 UTC" | false
  fraction       | ""            | 1          | ".5"            | false
  year_and_month | "2025"        | 10         | ""              | true
  countdown      | ""            | -2         | ""              | true
  like_years     | ""            | 999        | ""              | true
  long_serial    | "98765432109" | 9876543210 | ""              | true
}

type Later = Int where 0 <= it <= 2

test "dates that can't be read keep the file's order, silently only if they count up or an option says so" (
  readings: List<(Later, u8)>,
  style: Unreadable,
) with scenarios {
  with_tool(() => {
    var rows: List<(Later, u8)> = [(0, 0)]
    rows.extend(readings)
    rows.push((2, 255))
    if each(false, true) { rows.sort_by(row => row.0) }
    if each(false, true) { rows.reverse() }
    lines = rows.map(((day, a)) => "{style.prefix}{style.first + day}{style.suffix},{a},99,199")
    as_given = chronicle_of(lines, " --no-sort")
    expect as_given.exit_code == 0 and as_given.stderr == ""
    expect chronicle_of(lines.reversed(), " --newest-first") == as_given

    counts_up = style.is_whole and rows.map(row => row.0).is_sorted()
    expect chronicle_of(lines)
      == CommandResult { ..as_given, stderr: if counts_up { "" } else { kept_in_order } }
  })
}

test "--date-order says what 1/2/2025 means" with scenarios {
  with_tool(() => {
    lines: List<Text> = ["1/2/2025 9:05,1,5,9", "2/1/2025,6,5,9"]
    expect chronicle_of(lines, " --date-order mdy").stdout
      .starts_with("* 2025-02-01: a overtakes b")
    expect chronicle_of(lines, " --date-order dmy").stdout
      .starts_with("* 2025-02-01 09:05: b overtakes a")
    expect chronicle_of(lines, " --date-order ymd") == CommandResult {
      exit_code: 1,
      stderr: "leashes: line 2: \"1/2/2025 9:05\" can't be read as a date. Give the order of its numbers with --date-order, or another column with --date\n",
    }
  })
}
