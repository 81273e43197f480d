// These tests run the real main on a simulated machine. Those in command/ do too, each for one
// subject, and share the helpers here.
import server/scenarios { CommandResult, run_command }

pub const bills = """
  Month,Gas,Power,Water
  2025-01,90,60,30
  2025-02,50,62,30
  2025-03,80,61,31
  2025-04,20,60,32
  2025-05,21,60,10
  """

pub const bills_chronicle = """
    2025-02: Power overtakes Gas, passing under
    2025-03: Gas overtakes Power, passing over
  * 2025-04: Power overtakes Gas, passing under
  * 2025-04: Water overtakes Gas, passing under
  * 2025-05: Gas overtakes Water, passing under
  5 crossings, 3 left in the rose (*)

  """

pub fn walking(dogs: Str, dates: Str) -> Text { "leashes: walking {dogs}, dated by {dates}\n" }

pub const walking_bills = walking("Gas, Power and Water", "Month")
pub const walking_by_date = walking("Gas, Power and Water", "Date")

pub const kept_in_order = "leashes: no date is an ISO one, so the rows keep the file's order. If that's wrong, see --date-order and --newest-first\n"

pub fn with_tool(scene: fn()) {
  scenarios.run(main, autostart: false, files: [("bills.csv", bills)], scene)
}

// It names every column, so standard error has only the warnings.
pub fn chronicle_of(lines: [Text], options: Str = "") -> CommandResult {
  run_command(
    "- a b c --date Date --show chronicle{options}",
    input: "Date,a,b,c\n{lines.join("\n")}",
  )
}

test "the chronicle lists each crossing, and stars those that last" with scenarios {
  with_tool(() => {
    expect run_command("bills.csv --show chronicle")
      == CommandResult { stdout: bills_chronicle, stderr: walking_bills }
    expect run_command("- water gas power --show chronicle", input: bills)
      == CommandResult { stdout: bills_chronicle, stderr: walking("Water, Gas and Power", "Month") }
  })
}

test "changes are compared exactly, where floats would differ" with scenarios {
  with_tool(() => {
    expect run_command("- --show chronicle", input: "a,b,c\n0.1,0.4,9\n0.3,0.2,9").stdout
      .starts_with("* row 2: a overtakes b, passing over\n")
  })
}

test "rows that are left out are reported" with scenarios {
  with_tool(() => {
    expect run_command("- --show chronicle", input: "a,b,c\n1,2,3\n1,,3\n1,2,3") == CommandResult {
      stdout: "0 crossings, 0 left in the rose (*)\n",
      stderr: "leashes: walking a, b and c, in numbered rows\nleashes: left out 1 row with a missing value, starting at line 3\n",
    }
  })
}

const falling_gas: [Str; 4] = [
  "2025-01,90,60,30", "2025-02,80,61,31", "2025-03,70,62,32", "2025-04,40,63,33",
]

test "a Total row isn't walked as a date" with scenarios {
  with_tool(() => {
    story = "* 2025-04: Power overtakes Gas, passing under\n1 crossing, 1 left in the rose (*)\n"
    input = "Month,Gas,Power,Water\n{falling_gas.join("\n")}\nTotal,280,246,126\n"
    expect run_command(each("- --show chronicle", "- --show chronicle --no-sort"), input: input)
      == CommandResult {
        stdout: story,
        stderr: "{walking_bills}leashes: left out 1 summary row, starting at line 6\n",
      }

    newest_first = "Month,Gas,Power,Water\n{falling_gas.reversed().join("\n")}\nTotal,280,246,126\nAVERAGE:,70,61.5,#DIV/0!\n"
    expect run_command("- --show chronicle", input: newest_first) == CommandResult {
      stdout: story,
      stderr: "{walking_bills}leashes: left out 2 summary rows, starting at line 6\n",
    }
  })
}

test "summary rows are reported apart from missing values" with scenarios {
  with_tool(() => {
    input = ",2023,2024,2025\nJan,$90,60%,20\nFeb,50,0,31\nSubtotal,140,60%,51\nMar,55,5%,32\n"
    story = "* Feb: 2025 overtakes 2024, passing under\n1 crossing, 1 left in the rose (*)\n"
    walking_years = walking("2023, 2024 and 2025", "column 1")
    expect run_command("- --show chronicle", input: input) == CommandResult {
      stdout: story,
      stderr: "{walking_years}leashes: left out 1 summary row, starting at line 4\n{kept_in_order}",
    }

    expect run_command("- --show chronicle", input: "{input}Apr,,1%,2\nTotal,,,\n")
      == CommandResult {
        stdout: story,
        stderr: "{walking_years}leashes: left out 2 summary rows, starting at line 4\nleashes: left out 1 row with a missing value, starting at line 6\n{kept_in_order}",
      }
  })
}

test "clock times under Time aren't taken for the dates under Day" with scenarios {
  with_tool(() => {
    input = "Day,Time,Gas,Power,Water\n2025-01-03,08:00,1,5,9\n2025-01-02,08:00,6,5,9\n2025-01-01,08:00,7,5,9\n"
    expect run_command("- --show chronicle", input: input) == CommandResult {
      stdout: "* 2025-01-03: Power overtakes Gas, passing under\n1 crossing, 1 left in the rose (*)\n",
      stderr: walking("Gas, Power and Water", "Day"),
    }
  })
}

test "it's seen that Year was taken for the dates, and --date overrules that" with scenarios {
  with_tool(() => {
    input = "Year,Month,Gas,Power,Water\n2024,2024-07,1,5,9\n2024,2024-08,6,5,9\n2025,2025-01,6,5,9\n2025,2025-02,7,5,9\n"
    expect run_command("- --show chronicle --from 2024-07", input: input) == CommandResult {
      stdout: "0 crossings, 0 left in the rose (*)\n",
      stderr: "leashes: walking Gas, Power and Water, dated by Year\n",
    }

    expect run_command("- --show chronicle --from 2024-07 --date month", input: input)
      == CommandResult {
        stdout: "* 2024-08: Gas overtakes Power, passing over\n1 crossing, 1 left in the rose (*)\n",
        stderr: "leashes: walking Gas, Power and Water, dated by Month\n",
      }
  })
}

// Columns that may be taken for a dog or for the dates, or be passed over.
table Extra | heading: Str | early: Str   | late: Str {
  year      | "Year"       | "2024"       | "2025"
  month     | "Month"      | "2024-07"    | "2025-08"
  invoice   | "Invoice"    | "2025-001"   | "2025-040"
  payee     | "Payee"      | "Al"         | "Bo"
  dashes    | "Rent"       | "-"          | "-"
  staff     | "Staff"      | "7"          | "0"
  unnamed   | ""           | "2023-01-01" | "2023-01-02"
}

test "unless all four columns are named, one line names those that were walked" (
  extras: List<(Extra, u8)>,
  names_dogs: Bool,
  names_dates: Bool,
) with scenarios {
  with_tool(() => {
    var columns: List<(Str, Str, Str)> = [("a", "1", "6"), ("b", "2", "5"), ("c", "3", "4")]
    for (extra, place) in extras {
      if columns.any(column => column.0 == extra.heading) { continue }
      columns.insert(Int(place) % (columns.size + 1), (extra.heading, extra.early, extra.late))
    }

    if names_dates { columns.push(("When", "soon", "later")) }
    input = [
      columns.map(column => copy column.0).join(","),
      columns.map(column => copy column.1).join(","),
      columns.map(column => copy column.2).join(","),
    ].join("\n")
    options =
      "{if names_dogs { " C a B" } else { "" }}{if names_dates { " --date when" } else { "" }}"
    told = run_command("-{options} --no-sort", input: input)

    // The inscription shows what was really walked, and each column begins differently.
    inscription =
      told.stdout.split_in(ascii_set("<>")).first_where(text => text.contains(", from "))
    (dogs, some(span)) =
      (inscription else "").cut_text(", from ") else panic("there's an inscription")
    [first, second, third] = dogs.split_text(" · ").list() else panic("there are three dogs")
    dating = match columns.find_where(column => span == "{column.1} to {column.2}") {
      none => "in numbered rows"
      some(at) if columns[at].0 == "" => "dated by column {at + 1}"
      some(at) => "dated by {columns[at].0}"
    }

    line = "leashes: walking {first}, {second} and {third}, {dating}\n"
    expect told.stderr == if names_dogs and names_dates { "" } else { line }
  })
}

test "0.45 isn't taken for a dive between 40% and 50%" with scenarios {
  with_tool(() => {
    input = "Month,Sofa,Garden,Pub\n2025-01,40%,30%,10%\n2025-02,0.45,30%,0\n2025-03,50%,30%,10%\n"
    expect run_command("- --show chronicle", input: input) == CommandResult {
      exit_code: 1,
      stderr: "leashes: line 3: \"0.45\" under Sofa isn't in the same unit as a cell above it\n",
    }
  })
}

test "a spreadsheet's accounting format is read, so Shop isn't passed over" with scenarios {
  with_tool(() => {
    input = "Month,Shop,Cafe,Web,Staff\n2025-01,$(20.00),$5.00,$9.00,2\n2025-02,$(10.00),$5.00,$9.00,2\n2025-03,$30.00,$5.00,$9.00,2\n"
    expect run_command("- --show chronicle", input: input) == CommandResult {
      stdout: """
        * 2025-03: Shop overtakes Cafe, passing over
        * 2025-03: Shop overtakes Web, passing over
        2 crossings, 2 left in the rose (*)

        """,
      stderr: walking("Shop, Cafe and Web", "Month"),
    }
  })
}

test "a sign may stand on either side of the brackets, but not with a minus" with scenarios {
  with_tool(() => {
    input = "Month,Gas,Power,Water\n2025-01, $ 90.00 ,60.00 €,30%\n2025-02, $ (70.00),60.00 €,30%\n2025-03, $ (70.00),(65.00) €,30%\n2025-04, $ (70.00),(65.00) €,(80)%\n"
    expect run_command("- --show chronicle", input: input) == CommandResult {
      stdout: """
        * 2025-02: Power overtakes Gas, passing under
        * 2025-02: Water overtakes Gas, passing under
        * 2025-03: Water overtakes Power, passing under
        * 2025-04: Power overtakes Water, passing under
        * 2025-04: Gas overtakes Water, passing under
        5 crossings, 5 left in the rose (*)

        """,
      stderr: walking_bills,
    }

    twice_negative = "Month,Gas,Power,Water\n2025-01,$90.00,$60.00,$30.00\n2025-02,-$(20.00),$61.00,$31.00\n2025-03,$70.00,$62.00,$32.00\n"
    expect run_command("- --show chronicle", input: twice_negative) == CommandResult {
      exit_code: 1,
      stderr: "leashes: line 3: \"-$(20.00)\" under Gas isn't a number\n",
    }
  })
}

test "commas in the names don't get a semicolon or tab file refused" with scenarios {
  with_tool(() => {
    names = each(
      "Month;Gas, kWh;Power, kWh;Water, cold, m3",
      `"Month";"Gas, kWh";"Power, kWh";"Water, cold, m3"`,
      `Month;"Gas, kWh";"Power, kWh";"Water, cold, m3"`,
    )
    meters = "{names}\n2025-01;1,5;2,5;3,5\n2025-02;4,5;2,5;3,5\n"
    expect run_command("- --show chronicle", input: meters) == CommandResult {
      stdout: """
        * 2025-02: Gas, kWh overtakes Power, kWh, passing over
        * 2025-02: Gas, kWh overtakes Water, cold, m3, passing over
        2 crossings, 2 left in the rose (*)

        """,
      stderr: walking("Gas, kWh, Power, kWh and Water, cold, m3", "Month"),
    }

    rents = "Date\tRent, flat, USD\tGas, USD\tPower, USD\n2025-01\t1,200.00\t50\t60\n2025-02\t1,200.00\t70\t60\n"
    expect run_command("- --show chronicle", input: rents) == CommandResult {
      stdout: "* 2025-02: Gas, USD overtakes Power, USD, passing over\n1 crossing, 1 left in the rose (*)\n",
      stderr: walking("Rent, flat, USD, Gas, USD and Power, USD", "Date"),
    }
  })
}

test "a long or a short summary row doesn't get a file refused" with scenarios {
  with_tool(() => {
    long = "Month;Gas;Power;Water\n2025-01;1,5;2,5;3,5\n2025-02;4,5;2,5;3,5\nTotal;6,0;5,0;7,0;\nMean;3,0;2,5;3,5;\n"
    expect run_command("- --show chronicle", input: long) == CommandResult {
      stdout: """
        * 2025-02: Gas overtakes Power, passing over
        * 2025-02: Gas overtakes Water, passing over
        2 crossings, 2 left in the rose (*)

        """,
      stderr: "{walking_bills}leashes: left out 2 summary rows, starting at line 4\n",
    }

    short = "Month,Gas,Power,Water,Tags\n2025-01,1,5,9,a;b\nSubtotal\n2025-02,6,5,9,a;b\n2025-03,6,5,9,a;b\n2025-04,6,5,9,a;b\n"
    expect run_command("- --show chronicle", input: short) == CommandResult {
      stdout: "* 2025-02: Gas overtakes Power, passing over\n1 crossing, 1 left in the rose (*)\n",
      stderr: "{walking_bills}leashes: left out 1 summary row, starting at line 3\n",
    }
  })
}

test "a file with no names doesn't lose its first row to them" with scenarios {
  with_tool(() => {
    input = "2025-01,90,60,30\n2025-02,50,61,31\n2025-03,70,62,32\n"
    expect run_command("- --show chronicle", input: input) == CommandResult {
      exit_code: 1,
      stderr: "leashes: the file needs a row of names, but its first row has only numbers and dates. If those are the names, name three columns\n",
    }
  })
}

test "--decimal says what 1.200 means" with scenarios {
  with_tool(() => {
    input = "a;b;c\n1.200;900;0\n950;900;0"
    expect run_command("- --show chronicle", input: input).exit_code == 1
    expect run_command("- --show chronicle --decimal comma", input: input).stdout
      .starts_with("0 crossings")
    expect run_command("- --show chronicle --decimal point", input: input).stdout
      .starts_with("* row 2: a overtakes b")
  })
}

test "bad input exits with 1, and a bad command line with 2" with scenarios {
  with_tool(() => {
    expect run_command("lost.csv")
      == CommandResult { exit_code: 1, stderr: "leashes: \"lost.csv\": no such file or folder\n" }
    expect run_command("bills.csv Gas Power Month") == CommandResult {
      exit_code: 1,
      stderr: "leashes: line 2: \"2025-01\" under Month isn't a number\n",
    }

    expect run_command("bills.csv Gas Power").exit_code == 2
  })
}

test "without a file, the seed's sample is used, and it can be shown" with scenarios {
  with_tool(() => {
    sample = run_command("--seed 7 --show sample").stdout
    expect sample.starts_with("Month,Sofa,Garden,Pub\n2022-01,")
    window = run_command("- --seed 7", input: sample).stdout
    expect run_command("--seed 7") == CommandResult { stdout: window }
    expect run_command("bills.csv --show sample").exit_code == 2
  })
}
