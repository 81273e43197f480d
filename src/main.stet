import cli
import io
import system
import ./number { DecimalMark }
import ./sample { sample_csv }
import ./sheet { Choice, Sheet, read_sheet }
import ./walk { Walk, is_chronicle }
import ./window { draw_window, is_window }

// A window depends on no clock and no chance, apart from the seed.
claim never uses Clock
claim never uses Random

// The only file that's changed is --out, and only once it has been checked against the input.
claim never uses files except [
  io.stat,
  io.open,
  io.File.read_exact,
  io.reader_or_stdin,
  io.Reader.read_all,
  io.save_or_print,
]

claim never uses io.save_or_print except [run]

// Turns three columns of a CSV into a cathedral window of braided dog leashes, as SVG.
data Options {
  // a CSV with a row of names, or - for standard input (a sample, if left out)
  file: cli.FileOrDash?,
  columns: List<Text>,  // three of its columns (the first three of numbers, if none are named)
  date: Text?,  // the column that holds the dates
  newest_first: Bool,  // the file starts with its latest row (distinct ISO dates don't need this)
  no_sort: Bool,  // don't sort the rows by their ISO dates
  decimal: DecimalMark?,  // the file's decimal mark, if its numbers don't show it
  title: Text = "The Window of Three Leashes",  // the words carved below the window
  seed: Int = 0,  // chooses the sample and the breeds
  show: Product = :window,  // what to make
  out: cli.File?,  // save to this file, and don't print
}
  where columns.size == 0 or columns.size == 3, "name three columns, or none",
    show != :sample or file is none, "--show sample takes no file"

Options is cli.Cli {
  file as "FILE",
  columns as "COLUMN",
  date as "--date COLUMN",
  decimal as "--decimal",
  show as "--show",
  out as "-o --out"
}

type Product = window | chronicle | sample

type Failure { message: Text }

fn say(message: Str) { io.print_error("leashes: {system.unquoted_line(message)}") }

// The file that the input is, or none for a pipe. Standard input can only say before it's read.
fn identify(input: cli.FileOrDash) -> io.Stat? {
  stat = if input.path() is some(path) {
    try io.stat(path)
  } else {
    :ok(redirected) = Stdin.stat_file() else return none
    redirected
  }

  if stat.kind == :file { stat } else { none }
}

// It only reads the two ends, since the file may be huge.
fn is_earlier_output(path: Path, size: Int) -> Bool {
  (file, length) = (io.open(path), min(size, 256))
  start = file.read_exact(0, length) else return false
  end = file.read_exact(size - length, length) else return false
  is_window(start, end) or is_chronicle(start, end)
}

// Any file may be feeding a pipe, through a filter that leaves nothing to know it by. So then only
// an earlier output is safe to replace.
fn may_be_input(out: Path, source: io.Stat?) -> Bool {
  target = io.stat(out) else return false
  if source is some(stat) { return stat.is_same_file(target) }
  target.kind == :file and target.size > 0 and not is_earlier_output(out, target.size)
}

// Fails if saving the output could destroy what was read.
fn read_csv(options: Options) -> Text {
  file = options.file else return sample_csv(options.seed)
  source = identify(file)
  text = io.reader_or_stdin(file.path()).read_all().into_text()
    else fail Failure { message: "the file isn't UTF-8. Save it as \"CSV UTF-8\"" }
  if options.out is some(out) and may_be_input(out.path(), source) {
    if source is not none { fail Failure { message: "--out would overwrite the CSV" } }
    fail Failure { message: "--out may be the CSV that was piped in. Choose another name" }
  }

  text
}

fn load_sheet(text: Str, options: Options) -> Sheet {
  choice = Choice {
    columns: options.columns,
    date: options.date,
    is_newest_first: options.newest_first,
    may_sort: not options.no_sort,
    mark: options.decimal,
  }

  sheet = read_sheet(text, choice) catch problem { fail Failure { message: problem.message() } }
  if sheet.incomplete_lines.first() is some(line) {
    count = sheet.incomplete_lines.size.with_noun("row", "rows")
    say("left out {count} with a missing value, starting at line {line}")
  }

  if sheet.doubt is some(doubt) { say(doubt.message()) }
  sheet
}

fn run(options: Options) {
  claim before io.save_or_print(saved, _) {
    saved == options.out?.path() and if saved is some(out) { may_be_input(out: out) returned false }
  }

  csv = read_csv(options)
  output = match options.show {
    :window => draw_window(Walk(load_sheet(csv, options)), options.title, options.seed)
    :chronicle => Walk(load_sheet(csv, options)).chronicle()
    :sample => csv
  }

  io.save_or_print(options.out?.path(), add => add(output))
}

fn main() -> u8 {
  options = cli.read<Options>("leashes") catch error { return cli.report(error) }
  run(options) catch failure {
    match failure {
      Failure(refusal) => say(refusal.message)
      io.Error(error) => say("{error}")
    }

    return 1
  }

  0
}
