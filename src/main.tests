// These tests run the real main on a simulated machine. Those in command/ do too, each for one
// subject, and share the helpers here.
import server/scenarios { CommandResult, run_command }

pub const bills = """
  Month,Gas,Power,Water
  2025-01,90,60,30
  2025-02,50,62,30
  2025-03,80,61,31
  2025-04,20,60,32
  2025-05,21,60,10
  """

pub const bills_chronicle = """
    2025-02: Power overtakes Gas, passing under
    2025-03: Gas overtakes Power, passing over
  * 2025-04: Power overtakes Gas, passing under
  * 2025-04: Water overtakes Gas, passing under
  * 2025-05: Gas overtakes Water, passing under
  5 crossings, 3 left in the rose (*)

  """

pub fn walking(dogs: Str, dates: Str) -> Text { "leashes: walking {dogs}, dated by {dates}\n" }

pub const walking_bills = walking("Gas, Power and Water", "Month")
pub const walking_by_date = walking("Gas, Power and Water", "Date")

pub const kept_in_order = "leashes: no date is an ISO one, so the rows keep the file's order. If that's wrong, see --date-order and --newest-first\n"

pub fn with_tool(scene: fn()) {
  scenarios.run(main, autostart: false, files: [("bills.csv", bills)], scene)
}

// It names every column, so standard error has only the warnings.
pub fn chronicle_of(lines: [Text], options: Str = "") -> CommandResult {
  run_command(
    "- a b c --date Date --show chronicle{options}",
    input: "Date,a,b,c\n{lines.join("\n")}",
  )
}

test "the chronicle lists each crossing, and stars those that last" with scenarios {
  with_tool(() => {
    expect run_command("bills.csv --show chronicle")
      == CommandResult { stdout: bills_chronicle, stderr: walking_bills }
    expect run_command("- water gas power --show chronicle", input: bills)
      == CommandResult { stdout: bills_chronicle, stderr: walking("Water, Gas and Power", "Month") }
  })
}

test "leashes that only lie on top of one another leave nothing in the rose" with scenarios {
  with_tool(() => {
    input = "Month,Gas,Power,Water\n2025-01,10,20,30\n2025-02,25,20,30\n2025-03,40,20,30\n2025-04,40,35,30\n2025-05,33,35,30\n2025-06,20,35,30\n2025-07,20,25,30\n"
    expect run_command("- --show chronicle", input: input) == CommandResult {
      stdout: """
          2025-02: Gas overtakes Power, passing over
          2025-03: Gas overtakes Water, passing over
          2025-04: Power overtakes Water, passing over
          2025-05: Power overtakes Gas, passing under
          2025-06: Water overtakes Gas, passing under
          2025-07: Water overtakes Power, passing under
        6 crossings, 0 left in the rose (*)

        """,
      stderr: walking_bills,
    }
  })
}

test "bad input exits with 1, and a bad command line with 2" with scenarios {
  with_tool(() => {
    expect run_command("lost.csv")
      == CommandResult { exit_code: 1, stderr: "leashes: \"lost.csv\": no such file or folder\n" }
    expect run_command("bills.csv Gas Power Month") == CommandResult {
      exit_code: 1,
      stderr: "leashes: line 2: \"2025-01\" under Month isn't a number\n",
    }

    expect run_command("bills.csv Gas Power").exit_code == 2
  })
}

test "without a file, the seed's sample is used, and it can be shown" with scenarios {
  with_tool(() => {
    sample = run_command("--seed 7 --show sample").stdout
    expect sample.starts_with("Month,Sofa,Garden,Pub\n2022-01,")
    window = run_command("- --seed 7", input: sample).stdout
    expect run_command("--seed 7") == CommandResult { stdout: window }
    expect run_command("bills.csv --show sample").exit_code == 2
  })
}
