// What --scale changes, and what it leaves alone.
import server/scenarios { CommandResult, read_file, run_command, write_file }
import ../main { walking, walking_bills, with_tool }
import ../picture { read_svg }

const rent = """
  Month,Rent,Gas,Electricity
  2025-01,200,120,70
  2025-02,1150,95,72
  2025-03,1150,60,68
  2025-04,1210,24,65
  2025-05,1210,66,64
  """

const ledger = """
  Date,Rent,Gas,Electricity
  01/01/2025,£1150,,
  09/01/2025,,£50,£70
  01/02/2025,£1150,,
  09/02/2025,,£45,£72
  23/02/2025,,£45,
  """

const walking_rent = walking("Rent, Gas and Electricity", "Month")

fn marks_in(window: Str) -> Text {
  read_svg(window).bar_labels()[0].map(label => copy label.text).join(" ")
}

test "--scale chooses the scale, and --out replaces either window with the other" with scenarios {
  with_tool(() => {
    write_file("rent.csv", rent)
    for _ in 0..2 {
      expect run_command("rent.csv --scale log -o rent.svg")
        == CommandResult { stderr: walking_rent }
      expect marks_in(read_file("rent.svg") else "") == "20 50 100 200 500 1,000 2,000"
      expect (read_file("rent.svg") else "").contains("on a logarithmic scale")

      expect run_command("rent.csv --scale linear -o rent.svg")
        == CommandResult { stderr: walking_rent }
      expect marks_in(read_file("rent.svg") else "") == "0 200 400 600 800 1,000 1,200 1,400"
      expect read_file("rent.svg") == run_command("rent.csv").stdout
    }
  })
}

test "a logarithmic scale fits values that are all the same, or far apart" with scenarios {
  with_tool(() => {
    flat = "Month,Rent,Gas,Electricity\n2025-01,50,50,50\n2025-02,50,50,50\n"
    expect run_command("- --scale log -o flat.svg", input: flat)
      == CommandResult { stderr: walking_rent }
    expect marks_in(read_file("flat.svg") else "") == "20 50 100"

    wide = "Year,Mites,Ants,Whales\n2024,3e18,0.004,7\n2025,9e17,2e16,6\n"
    expect run_command("- --scale log -o wide.svg", input: wide)
      == CommandResult { stderr: walking("Mites, Ants and Whales", "Year") }
    expect marks_in(read_file("wide.svg") else "") == "1 1,000 1,000,000 1e9 1e12 1e15 1e18"
  })
}

test "the chronicle goes by amounts, even with --scale log" with scenarios {
  with_tool(() => {
    expect run_command("- --scale log --show chronicle", input: rent) == CommandResult {
      stdout: "  2025-03: Electricity overtakes Gas, passing under\n  2025-05: Gas overtakes Electricity, passing over\n2 crossings, 0 left in the rose (*)\n",
      stderr: walking_rent,
    }

    // Gas grows twentyfold, but by less than Electricity falls.
    leap = "Month,Rent,Gas,Electricity\n2025-01,1150,2,100\n2025-02,1150,40,30\n"
    expect run_command("- --scale log --show chronicle", input: leap) == CommandResult {
      stdout: "* 2025-02: Gas overtakes Electricity, passing under\n1 crossing, 1 left in the rose (*)\n",
      stderr: walking_rent,
    }

    expect run_command(
      "- --scale log --by month --take sum --date-order dmy --show chronicle",
      input: ledger,
    )
      == CommandResult {
        stdout: "* 2025-02: Gas overtakes Electricity, passing over\n1 crossing, 1 left in the rose (*)\n",
        stderr: walking("Rent, Gas and Electricity", "Date"),
      }
  })
}

test "a value of zero or less gets the linear window, and a warning" with scenarios {
  with_tool(() => {
    input = rent.replace(",24,", each(",0,", ",-24,", ",(0.01),")).replace(",64", ",0")
    expect run_command("- --scale log", input: input) == CommandResult {
      stdout: run_command("-", input: input).stdout,
      stderr: "{walking_rent}leashes: 2025-04: Gas is zero or less, which a logarithmic scale can't show, so the scale is linear\n",
    }

    expect run_command("- --scale log --show chronicle", input: input)
      == run_command("- --show chronicle", input: input)
  })
}

test "the linear window is saved in place of a logarithmic one that can't be drawn" with scenarios {
  with_tool(() => {
    input = "Month,Gas,Power,Water\n2025-01,90,60,30\n2025-02,0,61,31\n2025-03,70,62,-2\n"
    expect run_command("- --scale log -o zero.svg", input: input) == CommandResult {
      stderr: "{walking_bills}leashes: 2025-02: Gas is zero or less, which a logarithmic scale can't show, so the scale is linear\n",
    }

    expect read_file("zero.svg") == run_command("-", input: input).stdout
  })
}

test "only the values that are walked count towards the scale" with scenarios {
  with_tool(() => {
    (input, options, marks) = each(
      (rent.replace(",24,", ",0,"), "--to 2025-03", "50 100 200 500 1,000 2,000"),
      (rent + "\n2025-06,0,,9000\nTotal,0,0,0", "", "20 50 100 200 500 1,000 2,000"),
      (rent.replace(",95,", ",-30,"), "--by quarter", "20 50 100 200 500 1,000 2,000"),
      (
        ledger + "\n24/02/2025,-£900,£0,",
        "--by month --take sum --date-order dmy",
        "50 100 200 500 1,000 2,000",
      ),
    )

    expect marks_in(run_command("- --scale log {options}", input: input).stdout) == marks
  })
}

test "any other scale exits with 2, and --help names the two" with scenarios {
  with_tool(() => {
    refusal = run_command("- --scale cubic", input: rent)
    expect refusal.exit_code == 2 and refusal.stdout == "" and refusal.stderr.contains("linear")
    expect run_command("--help").stdout
      .lines()
      .list()
      .any(line => line.contains("--scale") and line.contains("linear, log"))
  })
}
