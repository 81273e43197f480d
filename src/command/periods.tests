// Cutting the rows to a span with --from and --to, and gathering them with --by.
import server/scenarios { CommandResult, run_command }
import ../main { bills, chronicle_of, walking_bills, walking_by_date, with_tool }

test "--from and --to include all of their months" with scenarios {
  with_tool(() => {
    input = "Date,Gas,Power,Water\n1/31/2025 23:59,7,5,9\n2/1/2025 0:00,1,5,9\n3/2/2025 9:05,6,5,9\n3/31/2025 23:59:30,10,5,9\n4/1/2025 0:00,1,5,9\n"
    expect run_command(
      "- --show chronicle --from 2025-02 --to 2025-03 --date-order mdy",
      input: input,
    )
      == CommandResult {
        stdout: """
          * 2025-03-02 09:05: Gas overtakes Power, passing over
          * 2025-03-31 23:59:30: Gas overtakes Water, passing over
          2 crossings, 2 left in the rose (*)

          """,
        stderr: walking_by_date,
      }
  })
}

test "either end of a span works alone, and gives the window of just those rows" with scenarios {
  with_tool(() => {
    lines = bills.lines()
    (span, from, to) = each(
      ("--from 2025-03", 3, 5),
      ("--to 2025-03-31", 1, 3),
      ("--from 2025-01-02 --to 2025-05-30", 2, 4),
      ("--from 2025-04 --to 2025", 4, 5),
      ("--from 2025 --to 2025-02 --no-sort", 1, 2),
    )
    by_hand = "{lines[0]}\n{lines[from..to + 1].join("\n")}"
    expect run_command("bills.csv {span}")
      == CommandResult { stdout: run_command("-", input: by_hand).stdout, stderr: walking_bills }
  })
}

test "missing values are only reported inside the span" with scenarios {
  with_tool(() => {
    lines: List<Text> = ["2024,1,,3", ",,,", "2025,1,2,3", "2026,,,", "2027,1,2,3", "2028,NA,2,3"]
    expect chronicle_of(lines, " --from 2025 --to 2027").stderr
      == "leashes: left out 1 row with a missing value, starting at line 5\n"
  })
}

test "a span that's no span exits with 2, and one with under two steps with 1" with scenarios {
  with_tool(() => {
    for date in [
      "25", "2025-1", "2025-13", "2025-02-29", "31/01/2025", "2025-01-01T10:00", "2025-Q1",
    ] {
      for option in ["--from", "--to"] {
        outcome = run_command("bills.csv {option} {date} --date-order dmy")
        expect outcome.exit_code == 2 and outcome.stderr.contains("{option}: must be a real ISO")
      }
    }

    backward = run_command("bills.csv --from 2025-03 --to 2025-02-28")
    expect backward.exit_code == 2 and backward.stderr.contains("--to ends before --from begins")
    for span in ["--from 2025-05", "--to 2024", "--from 2025-03-01 --to 2025-03-01"] {
      expect run_command("bills.csv {span}") == CommandResult {
        exit_code: 1,
        stderr: "leashes: a walk needs at least two rows with all three values, within --from and --to\n",
      }
    }
  })
}

test "means are compared exactly, each from its own column's cells" with scenarios {
  with_tool(() => {
    input = "Date,Gas,Power,Water\n2025-01-10,0.1,0.3,9\n2025-02-01,0.1,0.15,9\n2025-02-28,0.2,0.15,9\n2025-03-10,0.1,0.3,9\n2025-04-01,1,1.33333333333333333333,9\n2025-04-02,1,,9\n2025-04-03,2,NA,9\n"
    expect run_command("- --show chronicle --by month", input: input) == CommandResult {
      stdout: "* 2025-04: Gas overtakes Power, passing over\n1 crossing, 1 left in the rose (*)\n",
      stderr: walking_by_date,
    }
  })
}

test "a ledger with one bill to a row is summed, without the months that lack one" with scenarios {
  with_tool(() => {
    input = "Date,Gas,Power,Water\n03/01/2025,£90,,\n09/01/2025,,£60,\n20/01/2025,,,£30\n04/02/2025,£5,,\n10/02/2025,,£61,\n2/3/2025,,£40,\n04/03/2025,£70,,\n21/03/2025,,,£31\n31/03/2025,,£35,\n,,,\nTotal,£165,£196,£61\n"
    (more, count) = each(("", "1 period"), ("1/4/2025,,,\n1/5/2025,,,£1\n", "2 periods"))
    expect run_command(
      "- --show chronicle --by month --take sum --date-order dmy",
      input: input + more,
    )
      == CommandResult {
        stdout: "* 2025-03: Power overtakes Gas, passing under\n1 crossing, 1 left in the rose (*)\n",
        stderr: "{walking_by_date}leashes: left out 1 summary row, starting at line 12\nleashes: left out {count} with a missing value, starting at 2025-02\n",
      }
  })
}

test "the last of a week goes by the rows' order, and its days by what's written" with scenarios {
  with_tool(() => {
    input = "Date,Gas,Power,Water\n2025-01-06T00:30+02:00,6,5,2\n2025-01-05T12:00Z,6,,9\n2024-12-30T12:00Z,0,5,9\n2024-12-29T12:00Z,1,5,9\n2024-12-23T12:00Z,20,5,9\n"
    expect run_command("- --show chronicle --by week --take last", input: input) == CommandResult {
      stdout: """
        * 2025-W01: Gas overtakes Power, passing over
        * 2025-W02: Gas overtakes Water, passing under
        * 2025-W02: Power overtakes Water, passing under
        3 crossings, 3 left in the rose (*)

        """,
      stderr: walking_by_date,
    }
  })
}

test "a month that's only partly in the span isn't gathered" with scenarios {
  with_tool(() => {
    input = "Month,Gas,Power,Water\n2025-01,100,1,200\n2025-02,1,5,20\n2025-03,2,5,20\n2025-04,4,3,20\n2025-06,4,3,20\n2026-01,1,50,20\n"
    expect run_command(
      "- --show chronicle --by quarter --take sum --from 2025-01-15 --to 2025",
      input: input,
    )
      == CommandResult {
        stdout: "* 2025-Q2: Gas overtakes Power, passing over\n1 crossing, 1 left in the rose (*)\n",
        stderr: walking_bills,
      }
  })
}

test "what can't be gathered exits with 1, and options that clash with 2" with scenarios {
  with_tool(() => {
    (options, dates, message) = each(
      (
        "--by month",
        "2025-01-10,03/02/2025,2025-03-10",
        "line 3: \"03/02/2025\" can't be read as a date. Give the order of its numbers with --date-order, or another column with --date",
      ),
      (
        "--by week",
        "2025-03,2025-04",
        "line 2: \"2025-03\" doesn't fit inside one week. Choose a longer period for --by",
      ),
      (
        "--by quarter",
        "2026,2025",
        "line 2: \"2026\" doesn't fit inside one quarter. Choose a longer period for --by",
      ),
      ("--by year", "2025-03,2025-04", "a walk needs at least two years with all three values"),
      (
        "--by year --to 2023",
        "2024,2025",
        "a walk needs at least two years with all three values, within --from and --to",
      ),
    )
    expect chronicle_of(dates.split(',').map(date => "{date},1,5,9"), " {options}")
      == CommandResult { exit_code: 1, stderr: "leashes: {message}\n" }
    expect run_command("- --by day", input: "a,b,c\n1,2,3\n4,5,6") == CommandResult {
      exit_code: 1,
      stderr: "leashes: no column of dates was found. Name one with --date\n",
    }

    for clash in ["--take sum", "--take mean", "--by month --no-sort", "--by fortnight"] {
      outcome = run_command("bills.csv {clash}")
      expect outcome.exit_code == 2 and outcome.stdout == "" and outcome.stderr.contains("--by")
    }
  })
}

test "the inscription says what was taken" with scenarios {
  with_tool(() => {
    (options, words) = each(
      ("", "from 2024-01-01 to 2025-03-09"),
      (" --by month", "monthly means from 2024-01 to 2025-03"),
      (" --by day --take mean", "daily means from 2024-01-01 to 2025-03-09"),
      (" --by week --take last", "weekly last values from 2024-W01 to 2025-W10"),
      (" --by quarter --take sum", "quarterly sums from 2024-Q1 to 2025-Q1"),
      (" --by year --take sum", "yearly sums from 2024 to 2025"),
    )
    window =
      run_command("-{options}", input: "Date,a,b,c\n2024-01-01,1,2,3\n2025-03-09,3,2,1").stdout
    expect window.contains(">a · b · c, {words}</text>")
  })
}
