// Summary rows are left out, and counted.
import server/scenarios { CommandResult, run_command }
import ../main { kept_in_order, walking, walking_bills, with_tool }

const falling_gas: [Str; 4] = [
  "2025-01,90,60,30", "2025-02,80,61,31", "2025-03,70,62,32", "2025-04,40,63,33",
]

test "a Total row isn't walked as a date" with scenarios {
  with_tool(() => {
    story = "* 2025-04: Power overtakes Gas, passing under\n1 crossing, 1 left in the rose (*)\n"
    input = "Month,Gas,Power,Water\n{falling_gas.join("\n")}\nTotal,280,246,126\n"
    expect run_command(each("- --show chronicle", "- --show chronicle --no-sort"), input: input)
      == CommandResult {
        stdout: story,
        stderr: "{walking_bills}leashes: left out 1 summary row, starting at line 6\n",
      }

    newest_first = "Month,Gas,Power,Water\n{falling_gas.reversed().join("\n")}\nTotal,280,246,126\nAVERAGE:,70,61.5,#DIV/0!\n"
    expect run_command("- --show chronicle", input: newest_first) == CommandResult {
      stdout: story,
      stderr: "{walking_bills}leashes: left out 2 summary rows, starting at line 6\n",
    }
  })
}

test "summary rows are reported apart from missing values" with scenarios {
  with_tool(() => {
    input = ",2023,2024,2025\nJan,$90,60%,20\nFeb,50,0,31\nSubtotal,140,60%,51\nMar,55,5%,32\n"
    story = "* Feb: 2025 overtakes 2024, passing under\n1 crossing, 1 left in the rose (*)\n"
    walking_years = walking("2023, 2024 and 2025", "column 1")
    expect run_command("- --show chronicle", input: input) == CommandResult {
      stdout: story,
      stderr: "{walking_years}leashes: left out 1 summary row, starting at line 4\n{kept_in_order}",
    }

    expect run_command("- --show chronicle", input: "{input}Apr,,1%,2\nTotal,,,\n")
      == CommandResult {
        stdout: story,
        stderr: "{walking_years}leashes: left out 2 summary rows, starting at line 4\nleashes: left out 1 row with a missing value, starting at line 6\n{kept_in_order}",
      }
  })
}

test "a long or a short summary row doesn't get a file refused" with scenarios {
  with_tool(() => {
    long = "Month;Gas;Power;Water\n2025-01;1,5;2,5;3,5\n2025-02;4,5;2,5;3,5\nTotal;6,0;5,0;7,0;\nMean;3,0;2,5;3,5;\n"
    expect run_command("- --show chronicle", input: long) == CommandResult {
      stdout: """
        * 2025-02: Gas overtakes Power, passing over
        * 2025-02: Gas overtakes Water, passing over
        2 crossings, 2 left in the rose (*)

        """,
      stderr: "{walking_bills}leashes: left out 2 summary rows, starting at line 4\n",
    }

    short = "Month,Gas,Power,Water,Tags\n2025-01,1,5,9,a;b\nSubtotal\n2025-02,6,5,9,a;b\n2025-03,6,5,9,a;b\n2025-04,6,5,9,a;b\n"
    expect run_command("- --show chronicle", input: short) == CommandResult {
      stdout: "* 2025-02: Gas overtakes Power, passing over\n1 crossing, 1 left in the rose (*)\n",
      stderr: "{walking_bills}leashes: left out 1 summary row, starting at line 3\n",
    }
  })
}

test "a month that's rated Average keeps its crossings, above a Total and a Mean" with scenarios {
  with_tool(() => {
    input = "Rating,Billed,Gas,Power,Water\nGood,2025-01,1,5,9\nAverage,2025-02,6,5,9\nPoor,2025-03,2,5,9\n,Total,9,15,27\n,Mean,3,5,9\n"
    expect run_command("- --show chronicle", input: input) == CommandResult {
      stdout: "  2025-02: Gas overtakes Power, passing over\n  2025-03: Power overtakes Gas, passing under\n2 crossings, 0 left in the rose (*)\n",
      stderr: "{walking("Gas, Power and Water", "Billed")}leashes: left out 2 summary rows, starting at line 5\n",
    }
  })
}

test "a row too short to reach the dates' column isn't a summary" with scenarios {
  with_tool(() => {
    input = "Account,Month,Gas,Power,Water\nhome,2025-01,1,5,9\nSubtotal\nhome,2025-02,6,5,9\n"
    expect run_command("- --show chronicle", input: input) == CommandResult {
      exit_code: 1,
      stderr: "leashes: a row has a different number of cells than the header, on line 3\n",
    }
  })
}
