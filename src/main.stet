import cli
import io
import system
import ./sample { sample_csv }
import ./sheet { Choice, Sheet, read_sheet }
import ./walk { Walk }
import ./window { draw_window }

// A window depends on no clock and no chance, apart from the seed.
claim never uses Clock
claim never uses Random

// The only file that's changed is --out, and only once it has been checked against the input.
claim never uses files except [
  io.stat,
  io.open,
  io.File.read_exact,
  io.reader_or_stdin,
  io.Reader.read_all,
  io.save_or_print,
]

claim never uses io.save_or_print except [run]

// Turns three columns of a CSV into a cathedral window of braided dog leashes, as SVG.
data Options {
  // a CSV with a row of names, or - for standard input (a sample, if left out)
  file: cli.FileOrDash?,
  columns: List<Text>,  // three of its columns (the first three of numbers, if none are named)
  date: Text?,  // the column that holds the dates
  newest_first: Bool,  // the file starts with its latest row (ISO dates don't need this)
  title: Text = "The Window of Three Leashes",  // the words carved below the window
  seed: Int = 0,  // chooses the sample and the breeds
  show: Product = :window,  // what to make
  out: cli.File?,  // save to this file, and don't print
}
  where columns.size == 0 or columns.size == 3, "name three columns, or none",
    show != :sample or file is none, "--show sample takes no file"

Options is cli.Cli {
  file as "FILE", columns as "COLUMN", date as "--date COLUMN", show as "--show", out as "-o --out"
}

type Product = window | chronicle | sample

type Failure { message: Text }

fn say(message: Str) { io.print_error("leashes: {system.unquoted_line(message)}") }

// Which file the input is, if that can be told. Standard input can only say before it's read.
fn identify(input: cli.FileOrDash) -> io.Stat? {
  if input.path() is some(path) { return io.stat(path) }
  if Stdin.stat_file() is :ok(stat) { stat } else { none }
}

// A pipe doesn't say where its bytes came from, so then the file is known by what it holds. Only
// its end is compared, since the shell may have skipped a title.
fn would_overwrite(out: Path, source: io.Stat?, csv: [u8]) -> Bool {
  target = io.stat(out) else return false
  if source is some(stat) {
    if stat.is_same_file(target) { return true }
    if stat.kind == :file { return false }
  }

  if target.kind != :file or csv.is_empty() or target.size < csv.size { return false }
  io.open(out).read_exact(target.size - csv.size, csv.size) is some(ending) and ending == csv
}

// Fails if saving the output would destroy what was read.
fn read_csv(options: Options) -> Text {
  file = options.file else return sample_csv(options.seed)
  source = identify(file)
  bytes = io.reader_or_stdin(file.path()).read_all()
  if options.out is some(out) and would_overwrite(out.path(), source, bytes) {
    fail Failure { message: "--out would overwrite the CSV" }
  }

  bytes.into_text() else fail Failure { message: "the file isn't UTF-8. Save it as \"CSV UTF-8\"" }
}

fn load_sheet(text: Str, options: Options) -> Sheet {
  choice = Choice {
    columns: options.columns,
    date: options.date,
    is_newest_first: options.newest_first,
  }

  sheet = read_sheet(text, choice) catch problem { fail Failure { message: problem.message() } }
  if sheet.incomplete_lines.first() is some(line) {
    count = sheet.incomplete_lines.size.with_noun("row", "rows")
    say("left out {count} with a missing value, starting at line {line}")
  }

  sheet
}

fn run(options: Options) {
  claim before io.save_or_print(saved, _) {
    saved == options.out?.path()
      and if options.file is not none and saved is some(out) {
        would_overwrite(out: out) returned false
      }
  }

  csv = read_csv(options)
  output = match options.show {
    :window => draw_window(Walk(load_sheet(csv, options)), options.title, options.seed)
    :chronicle => Walk(load_sheet(csv, options)).chronicle()
    :sample => csv
  }

  io.save_or_print(options.out?.path(), add => add(output))
}

fn main() -> u8 {
  options = cli.read<Options>("leashes") catch error { return cli.report(error) }
  run(options) catch failure {
    match failure {
      Failure(refusal) => say(refusal.message)
      io.Error(error) => say("{error}")
    }

    return 1
  }

  0
}
