import cli
import io
import system
import ./sample { sample_csv }
import ./sheet { Choice, Sheet, read_sheet }
import ./walk { Walk }
import ./window { draw_window }

// Turns three columns of a CSV into a cathedral window of braided dog leashes, as SVG.
data Options {
  // a CSV with a row of names, or - for standard input (a sample, if left out)
  file: cli.FileOrDash?,
  columns: List<Text>,  // three of its columns (the first three of numbers, if none are named)
  date: Text?,  // the column that holds the dates
  newest_first: Bool,  // the file starts with its latest row (ISO dates don't need this)
  title: Text = "The Window of Three Leashes",  // the words carved below the window
  seed: Int = 0,  // chooses the sample and the breeds
  show: Product = :window,  // what to make
  out: cli.File?,  // save to this file, and don't print
}
  where columns.size == 0 or columns.size == 3, "name three columns, or none",
    show != :sample or file is none, "--show sample takes no file"

Options is cli.Cli {
  file as "FILE", columns as "COLUMN", date as "--date COLUMN", show as "--show", out as "-o --out"
}

type Product = window | chronicle | sample

type Failure { message: Text }

fn say(message: Str) { io.print_error("leashes: {system.unquoted_line(message)}") }

fn read_csv(options: Options) -> Text {
  file = options.file else return sample_csv(options.seed)
  bytes = io.reader_or_stdin(file.path()).read_all() catch error {
    fail Failure { message: "{error}" }
  }

  bytes.into_text() else fail Failure { message: "the file isn't UTF-8. Save it as \"CSV UTF-8\"" }
}

fn load_sheet(options: Options) -> Sheet {
  text = read_csv(options)
  choice = Choice {
    columns: options.columns,
    date: options.date,
    is_newest_first: options.newest_first,
  }

  sheet = read_sheet(text, choice) catch problem { fail Failure { message: problem.message() } }
  if sheet.incomplete_lines.first() is some(line) {
    count = sheet.incomplete_lines.size.with_noun("row", "rows")
    say("left out {count} with a missing value, starting at line {line}")
  }

  sheet
}

fn would_overwrite_input(options: Options) -> Bool {
  input = options.file?.path() else return false
  out = options.out else return false
  io.is_same_file(input, out.path()) catch error { fail Failure { message: "{error}" } }
}

fn run(options: Options) {
  if would_overwrite_input(options) { fail Failure { message: "--out would overwrite the CSV" } }
  output = match options.show {
    :window => draw_window(Walk(load_sheet(options)), options.title, options.seed)
    :chronicle => Walk(load_sheet(options)).chronicle()
    :sample => sample_csv(options.seed)
  }

  io.save_or_print(options.out?.path(), add => add(output)) catch error {
    fail Failure { message: "{error}" }
  }
}

fn main() -> u8 {
  options = cli.read<Options>("leashes") catch error { return cli.report(error) }
  run(options) catch failure {
    say(failure.message)
    return 1
  }

  0
}
