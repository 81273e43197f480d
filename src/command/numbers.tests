// How the chosen cells are read.
import server/scenarios { CommandResult, run_command }
import ../main { walking, walking_bills, with_tool }

test "changes are compared exactly, where floats would differ" with scenarios {
  with_tool(() => {
    expect run_command("- --show chronicle", input: "a,b,c\n0.1,0.4,9\n0.3,0.2,9").stdout
      .starts_with("* row 2: a overtakes b, passing over\n")
  })
}

test "rows that are left out are reported" with scenarios {
  with_tool(() => {
    expect run_command("- --show chronicle", input: "a,b,c\n1,2,3\n1,,3\n1,2,3") == CommandResult {
      stdout: "0 crossings, 0 left in the rose (*)\n",
      stderr: "leashes: walking a, b and c, in numbered rows\nleashes: left out 1 row with a missing value, starting at line 3\n",
    }
  })
}

test "--decimal says what 1.200 means" with scenarios {
  with_tool(() => {
    input = "a;b;c\n1.200;900;0\n950;900;0"
    expect run_command("- --show chronicle", input: input).exit_code == 1
    expect run_command("- --show chronicle --decimal comma", input: input).stdout
      .starts_with("0 crossings")
    expect run_command("- --show chronicle --decimal point", input: input).stdout
      .starts_with("* row 2: a overtakes b")
  })
}

test "a missing value doesn't show which decimal mark is meant" with scenarios {
  with_tool(() => {
    input = "Month|Rent|Gas|Power\n2025-01|1.200|900|300\n2025-02|NA|900|300\n2025-03|850|900|300\n"
    expect run_command("- --show chronicle", input: input) == CommandResult {
      exit_code: 1,
      stderr: "leashes: line 2: \"1.200\" under Rent can be read in two ways. Add --decimal point or --decimal comma\n",
    }

    expect run_command("- --show chronicle --decimal comma", input: input) == CommandResult {
      stdout: "* 2025-03: Gas overtakes Rent, passing under\n1 crossing, 1 left in the rose (*)\n",
      stderr: "{walking("Rent, Gas and Power", "Month")}leashes: left out 1 row with a missing value, starting at line 3\n",
    }
  })
}

test "0.45 isn't taken for a dive between 40% and 50%" with scenarios {
  with_tool(() => {
    input = "Month,Sofa,Garden,Pub\n2025-01,40%,30%,10%\n2025-02,0.45,30%,0\n2025-03,50%,30%,10%\n"
    expect run_command("- --show chronicle", input: input) == CommandResult {
      exit_code: 1,
      stderr: "leashes: line 3: \"0.45\" under Sofa isn't in the same unit as a cell above it\n",
    }
  })
}

test "a spreadsheet's accounting format is read, so Shop isn't passed over" with scenarios {
  with_tool(() => {
    input = "Month,Shop,Cafe,Web,Staff\n2025-01,$(20.00),$5.00,$9.00,2\n2025-02,$(10.00),$5.00,$9.00,2\n2025-03,$30.00,$5.00,$9.00,2\n"
    expect run_command("- --show chronicle", input: input) == CommandResult {
      stdout: """
        * 2025-03: Shop overtakes Cafe, passing over
        * 2025-03: Shop overtakes Web, passing over
        2 crossings, 2 left in the rose (*)

        """,
      stderr: walking("Shop, Cafe and Web", "Month"),
    }
  })
}

test "a sign may stand on either side of the brackets, but not with a minus" with scenarios {
  with_tool(() => {
    input = "Month,Gas,Power,Water\n2025-01, $ 90.00 ,60.00 €,30%\n2025-02, $ (70.00),60.00 €,30%\n2025-03, $ (70.00),(65.00) €,30%\n2025-04, $ (70.00),(65.00) €,(80)%\n"
    expect run_command("- --show chronicle", input: input) == CommandResult {
      stdout: """
        * 2025-02: Power overtakes Gas, passing under
        * 2025-02: Water overtakes Gas, passing under
        * 2025-03: Water overtakes Power, passing under
        * 2025-04: Power overtakes Water, passing under
        * 2025-04: Gas overtakes Water, passing under
        5 crossings, 5 left in the rose (*)

        """,
      stderr: walking_bills,
    }

    twice_negative = "Month,Gas,Power,Water\n2025-01,$90.00,$60.00,$30.00\n2025-02,-$(20.00),$61.00,$31.00\n2025-03,$70.00,$62.00,$32.00\n"
    expect run_command("- --show chronicle", input: twice_negative) == CommandResult {
      exit_code: 1,
      stderr: "leashes: line 3: \"-$(20.00)\" under Gas isn't a number\n",
    }
  })
}
