// What --out replaces, and what it spares.
import server/scenarios {
  CommandResult, check_all_or_nothing, read_file, read_file_bytes, run_command, write_file,
}
import ../main { bills, bills_chronicle, walking_bills, with_tool }

// `notice` is what was said of the input first.
fn refusal_of(out: Str, notice: Str) -> CommandResult {
  CommandResult {
    exit_code: 1,
    stderr: "{notice}leashes: --out won't replace \"{out}\", which isn't a window or a chronicle. Choose another name\n",
  }
}

test "--out saves, but never over the CSV" with scenarios {
  with_tool(() => {
    expect run_command("bills.csv -o story --show chronicle")
      == CommandResult { stderr: walking_bills }
    expect read_file("story") == bills_chronicle
    expect run_command("bills.csv -o ./bills.csv")
      == CommandResult { exit_code: 1, stderr: "leashes: --out would overwrite the CSV\n" }
    expect read_file("bills.csv") == bills
  })
}

test "--out spares a CSV that isn't being read" with scenarios {
  with_tool(() => {
    write_file("other.csv", bills)
    (source, notice) = each(("--seed 0", ""), ("other.csv", walking_bills), ("--show sample", ""))
    outcome = run_command("{source} -o bills.csv")
    expect read_file("bills.csv") == bills
    expect outcome == refusal_of("bills.csv", notice)
  })
}

test "--out spares a CSV that may feed a pipe, and replaces an earlier output" with scenarios {
  with_tool(() => {
    source = each(
      bills,
      "Our bills\n{bills}",
      "short",
      bills.replace("90", "91"),
      "{bills} and more",
      "<svg ",
      "{bills}\n{bills_chronicle}",
      "{bills}\n0 crossings, 0 left in the rose (*)\n",
      "* Ask why Gas is so dear\n{bills_chronicle}",
      "<svg width=\"9\"></svg>\n{run_command("bills.csv").stdout}",
      "{run_command("bills.csv").stdout}Frame this one\n",
    )
    write_file("source", source)
    expect run_command("- -o source", input: bills) == refusal_of("source", walking_bills)
    expect read_file("source") == source

    (window, chronicle) = (run_command("bills.csv").stdout, run_command("--show chronicle").stdout)
    for earlier in ["", window, chronicle, "0 crossings, 0 left in the rose (*)\n"] {
      write_file("story", earlier)
      expect run_command("- -o story --show chronicle", input: bills)
        == CommandResult { stderr: walking_bills }
      expect read_file("story") == bills_chronicle
    }

    expect run_command("- -o new --show chronicle", input: bills)
      == CommandResult { stderr: walking_bills }
    expect read_file("new") == bills_chronicle
  })
}

// What a pipe is fed from can be anything at all, such as a CSV that's longer, or compressed.
test "a run that reads a pipe destroys no file that it couldn't have made" (
  before: List<u8>,
  has_bills: Bool,
  after: List<u8>,
) with scenarios {
  source = concat([before, if has_bills { bills } else { "" }, after])
  if source.is_empty() { return }
  with_tool(() => {
    write_file("source", source)
    outcome = run_command("- -o source --show chronicle", input: bills)
    expect read_file_bytes("source") == source
    expect outcome.exit_code == 1
  })
}

// A file can hold several of these, after a shell's >> or an editor has been at it.
type Piece = line(List<u8>) | csv | bullet | drawing | window | chronicle | no_crossings

table Source | arguments: Str               | notice: Str {
  none_given | "--show chronicle"           | ""
  sample     | "--show sample"              | ""
  named      | "bills.csv --show chronicle" | walking_bills
  piped      | "- --show chronicle"         | walking_bills
}

test "whatever the input, --out replaces a file just if it's empty or is one earlier output" (
  pieces: [Piece?; 3],
  source: Source,
) with scenarios {
  with_tool(() => {
    (window, no_crossings) =
      (run_command("bills.csv").stdout, "0 crossings, 0 left in the rose (*)\n")
    var contents = List<u8>()
    for piece in pieces {
      match piece {
        none => {}
        some(:line(bytes)) => contents.extend(concat([bytes, "\n"]))
        some(:csv) => contents.extend(bills)
        some(:bullet) => contents.extend("* Ask why Gas is so dear\n")
        some(:drawing) => contents.extend("<svg width=\"9\"><circle r=\"4\"/></svg>\n")
        some(:window) => contents.extend(window)
        some(:chronicle) => contents.extend(bills_chronicle)
        some(:no_crossings) => contents.extend(no_crossings)
      }
    }

    write_file("target", contents)
    outcome = run_command("{source.arguments} -o target", input: bills)
    if ["", window, bills_chronicle, no_crossings].any(output => output.bytes == contents) {
      expect outcome == CommandResult { stderr: source.notice }
      expect read_file("target") == run_command(source.arguments, input: bills).stdout
    } else {
      expect read_file_bytes("target") == contents
      expect outcome == refusal_of("target", source.notice)
    }
  })
}

test "--out replaces its own output, whatever words are in it" (words: Text) with scenarios {
  with_tool(() => {
    odd = "<svg </svg>\n{words.replace("\"", "")}"
    input = "Date,\"a{odd}\",b,c\nMon,1,2,3\n\"{odd}\",4,2,3"
    for product in ["window", "chronicle"] {
      saved = run_command("- -o story --no-sort --show {product}", input: input)
      expect saved.exit_code == 0 and saved.stdout == "" and saved.stderr.lines().size == 1
      expect saved.stderr.starts_with("leashes: walking a<svg </svg>")
        and saved.stderr.ends_with(", b and c, dated by Date\n")
    }

    expect run_command("bills.csv -o story --show chronicle")
      == CommandResult { stderr: walking_bills }
  })
}

test "--out replaces a window from before there was a key" with scenarios {
  with_tool(() => {
    write_file(
      "story",
      """
        <svg xmlns="http://www.w3.org/2000/svg" viewBox="0 0 1200 3844" width="1200" height="3844">
        <text x="600" y="3794.6" font-size="20" fill="#a99e8a" text-anchor="middle">◆ marks a crossing that holds fast when the braid is pulled tight in the rose.</text>

        </svg>

        """,
    )
    expect run_command("bills.csv -o story") == CommandResult { stderr: walking_bills }
    expect read_file("story") == run_command("bills.csv").stdout
  })
}

test "a kill, a power cut or a failing disk leaves the CSV whole, and --out old or new"
    with scenarios {
  with_tool(() => {
    write_file("story", "0 crossings, 0 left in the rose (*)\n")
    check_all_or_nothing("bills.csv -o story --show chronicle")
    expect read_file("bills.csv") == bills
  })
}

test "a run that fails leaves --out as it was" with scenarios {
  with_tool(() => {
    write_file("story", bills_chronicle)
    expect run_command("bills.csv Gas Power gas -o story") == CommandResult {
      exit_code: 1,
      stderr: "leashes: \"gas\" was chosen twice, and a dog can't race itself\n",
    }

    expect run_command("- -o story", input: [0xa3]) == CommandResult {
      exit_code: 1,
      stderr: "leashes: the file isn't UTF-8. Save it as \"CSV UTF-8\"\n",
    }

    expect read_file("story") == bills_chronicle
    expect run_command("bills.csv -o lost/story") == CommandResult {
      exit_code: 1,
      stderr: "{walking_bills}leashes: \"lost/story\": no such file or folder\n",
    }
  })
}
