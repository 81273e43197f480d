// How the file is split into columns, and which of them are walked.
import server/scenarios { CommandResult, run_command }
import ../main { walking, with_tool }

test "commas in the names don't get a semicolon or tab file refused" with scenarios {
  with_tool(() => {
    names = each(
      "Month;Gas, kWh;Power, kWh;Water, cold, m3",
      `"Month";"Gas, kWh";"Power, kWh";"Water, cold, m3"`,
      `Month;"Gas, kWh";"Power, kWh";"Water, cold, m3"`,
    )
    meters = "{names}\n2025-01;1,5;2,5;3,5\n2025-02;4,5;2,5;3,5\n"
    expect run_command("- --show chronicle", input: meters) == CommandResult {
      stdout: """
        * 2025-02: Gas, kWh overtakes Power, kWh, passing over
        * 2025-02: Gas, kWh overtakes Water, cold, m3, passing over
        2 crossings, 2 left in the rose (*)

        """,
      stderr: walking("Gas, kWh, Power, kWh and Water, cold, m3", "Month"),
    }

    rents = "Date\tRent, flat, USD\tGas, USD\tPower, USD\n2025-01\t1,200.00\t50\t60\n2025-02\t1,200.00\t70\t60\n"
    expect run_command("- --show chronicle", input: rents) == CommandResult {
      stdout: "* 2025-02: Gas, USD overtakes Power, USD, passing over\n1 crossing, 1 left in the rose (*)\n",
      stderr: walking("Rent, flat, USD, Gas, USD and Power, USD", "Date"),
    }
  })
}

test "a file with no names doesn't lose its first row to them" with scenarios {
  with_tool(() => {
    input = "2025-01,90,60,30\n2025-02,50,61,31\n2025-03,70,62,32\n"
    expect run_command("- --show chronicle", input: input) == CommandResult {
      exit_code: 1,
      stderr: "leashes: the file needs a row of names, but its first row has only numbers and dates. If those are the names, name three columns\n",
    }
  })
}

test "clock times under Time aren't taken for the dates under Day" with scenarios {
  with_tool(() => {
    input = "Day,Time,Gas,Power,Water\n2025-01-03,08:00,1,5,9\n2025-01-02,08:00,6,5,9\n2025-01-01,08:00,7,5,9\n"
    expect run_command("- --show chronicle", input: input) == CommandResult {
      stdout: "* 2025-01-03: Power overtakes Gas, passing under\n1 crossing, 1 left in the rose (*)\n",
      stderr: walking("Gas, Power and Water", "Day"),
    }
  })
}

test "it's seen that Year was taken for the dates, and --date overrules that" with scenarios {
  with_tool(() => {
    input = "Year,Month,Gas,Power,Water\n2024,2024-07,1,5,9\n2024,2024-08,6,5,9\n2025,2025-01,6,5,9\n2025,2025-02,7,5,9\n"
    expect run_command("- --show chronicle --from 2024-07", input: input) == CommandResult {
      stdout: "0 crossings, 0 left in the rose (*)\n",
      stderr: "leashes: walking Gas, Power and Water, dated by Year\n",
    }

    expect run_command("- --show chronicle --from 2024-07 --date month", input: input)
      == CommandResult {
        stdout: "* 2024-08: Gas overtakes Power, passing over\n1 crossing, 1 left in the rose (*)\n",
        stderr: "leashes: walking Gas, Power and Water, dated by Month\n",
      }
  })
}

// Columns that may be taken for a dog or for the dates, or be passed over.
table Extra | heading: Str | early: Str   | late: Str {
  year      | "Year"       | "2024"       | "2025"
  month     | "Month"      | "2024-07"    | "2025-08"
  invoice   | "Invoice"    | "2025-001"   | "2025-040"
  payee     | "Payee"      | "Al"         | "Bo"
  dashes    | "Rent"       | "-"          | "-"
  staff     | "Staff"      | "7"          | "0"
  unnamed   | ""           | "2023-01-01" | "2023-01-02"
}

test "unless all four columns are named, one line names those that were walked" (
  extras: List<(Extra, u8)>,
  names_dogs: Bool,
  names_dates: Bool,
) with scenarios {
  with_tool(() => {
    var columns: List<(Str, Str, Str)> = [("a", "1", "6"), ("b", "2", "5"), ("c", "3", "4")]
    for (extra, place) in extras {
      if columns.any(column => column.0 == extra.heading) { continue }
      columns.insert(Int(place) % (columns.size + 1), (extra.heading, extra.early, extra.late))
    }

    if names_dates { columns.push(("When", "soon", "later")) }
    input = [
      columns.map(column => copy column.0).join(","),
      columns.map(column => copy column.1).join(","),
      columns.map(column => copy column.2).join(","),
    ].join("\n")
    options =
      "{if names_dogs { " C a B" } else { "" }}{if names_dates { " --date when" } else { "" }}"
    told = run_command("-{options} --no-sort", input: input)

    // The inscription shows what was really walked, and each column begins differently.
    inscription =
      told.stdout.split_in(ascii_set("<>")).first_where(text => text.contains(", from "))
    (dogs, some(span)) =
      (inscription else "").cut_text(", from ") else panic("there's an inscription")
    [first, second, third] = dogs.split_text(" · ").list() else panic("there are three dogs")
    dating = match columns.find_where(column => span == "{column.1} to {column.2}") {
      none => "in numbered rows"
      some(at) if columns[at].0 == "" => "dated by column {at + 1}"
      some(at) => "dated by {columns[at].0}"
    }

    line = "leashes: walking {first}, {second} and {third}, {dating}\n"
    expect told.stderr == if names_dogs and names_dates { "" } else { line }
  })
}

test "of two dogs that changed equally, the one that was named first is on top" with scenarios {
  with_tool(() => {
    input = "Gas,Power,Water\n5,5,9\n4,6,9\n6,6,9\n4,6,9\n6,4,9\n"
    expect run_command("- power gas water --show chronicle", input: input) == CommandResult {
      stdout: "* row 5: Gas overtakes Power, passing under\n1 crossing, 1 left in the rose (*)\n",
      stderr: "leashes: walking Power, Gas and Water, in numbered rows\n",
    }
  })
}
