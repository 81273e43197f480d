import cli
import io
import system
import ./calendar { DateOrder, Limit, Period, span_of }
import ./gather { Gathering, Measure }
import ./number { DecimalMark }
import ./sample { sample_csv }
import ./scale { Scale, ScaleKind }
import ./sheet { Choice, Sheet, read_sheet }
import ./walk { Walk, chronicle_ending, is_chronicle }
import ./window { draw_window, is_window, window_ending }

// A window depends on no clock and no chance, apart from the seed.
claim never uses Clock
claim never uses Random

// The only file that's changed is --out, and only once it has been checked.
claim never uses files except [
  io.stat,
  io.open,
  io.File.read_exact,
  io.File.read_all,
  io.reader_or_stdin,
  io.Reader.read_all,
  io.save_or_print,
]

claim never uses io.save_or_print except [run]

// Turns three columns of a CSV into a cathedral window of braided dog leashes, as SVG.
data Options {
  // a CSV with a row of names, or - for standard input (a sample, if left out)
  file: cli.FileOrDash?,
  columns: List<Text>,  // three of its columns (the first three of numbers, if none are named)
  date: Text?,  // the column that holds the dates
  date_order: DateOrder?,  // read dates such as 31/01/2025, with their numbers in this order
  from: Limit?,  // start with this year, month or day, such as 2025, 2025-03 or 2025-03-09
  to: Limit?,  // end with this one, including all of it
  period: Period?,  // make one step of each period
  measure: Measure?,  // what to take from each period, if not the mean
  newest_first: Bool,  // the file starts with its latest row (falling ISO dates don't need this)
  no_sort: Bool,  // don't sort the rows by their ISO dates
  decimal: DecimalMark?,  // the file's decimal mark, if its numbers don't show it
  // with log, equal distances are equal ratios, if all values are above 0
  scale: ScaleKind = :linear,
  title: Text = "The Window of Three Leashes",  // the words carved below the window
  seed: Int = 0,  // chooses the sample and the breeds
  show: Product = :window,  // what to make
  out: cli.File?,  // save to a new or empty file, or over a window or a chronicle
}
  where columns.size == 0 or columns.size == 3, "name three columns, or none",
    show != :sample or file is none, "--show sample takes no file",
    measure is none or period is not none, "--take needs --by",
    period is none or not no_sort, "--by walks in calendar order, so it can't go with --no-sort",
    not ends_too_soon(from, to), "--to ends before --from begins"

fn ends_too_soon(from: Limit?, to: Limit?) -> Bool {
  span_of(from, to) is some(span) and span.last < span.first
}

Options is cli.Cli {
  file as "FILE",
  columns as "COLUMN",
  date as "--date COLUMN",
  date_order as "--date-order ORDER",
  from as "--from DATE",
  to as "--to DATE",
  period as "--by PERIOD",
  measure as "--take",
  decimal as "--decimal",
  scale as "--scale",
  show as "--show",
  out as "-o --out"
}

fn Options.choice(self) -> Choice {
  Choice {
    columns: @columns,
    date: @date,
    is_newest_first: @newest_first,
    may_sort: not @no_sort,
    mark: @decimal,
    order: @date_order,
    span: span_of(@from, @to),
    gathering: @period.map(period => Gathering { period, measure: @measure else :mean }),
  }
}

type Product = window | chronicle | sample

type Failure { message: Text }

fn say(message: Str) { io.print_error("leashes: {system.unquoted_line(message)}") }

// The file that the input is, or none for a pipe. Standard input can only say before it's read.
fn identify(input: cli.FileOrDash) -> io.Stat? {
  stat = if input.path() is some(path) {
    try io.stat(path)
  } else {
    :ok(redirected) = Stdin.stat_file() else return none
    redirected
  }

  if stat.kind == :file { stat } else { none }
}

fn is_input(out: Path, source: io.Stat?) -> Bool {
  source is some(stat) and io.stat(out) is some(target) and stat.is_same_file(target)
}

// The file may be huge, so it's only read whole if it ends as one of ours does.
fn is_earlier_output(path: Path, size: Int) -> Bool {
  (file, length) = (io.open(path), min(size, 256))
  end = file.read_exact(size - length, length) else return false
  if end.ends_with(window_ending) { return is_window(file.read_all()) }
  end.ends_with(chronicle_ending) and is_chronicle(file.read_all())
}

// These are written to, and never replaced, even if the shell has pointed them at a file.
const streams: [Str; 6] = [
  "/dev/stdout", "/dev/fd/1", "/proc/self/fd/1", "/dev/stderr", "/dev/fd/2", "/proc/self/fd/2",
]

fn is_safe_to_save(out: Path) -> Bool {
  if streams.has(out.display()) { return true }
  target = io.stat(out) else return true
  target.kind != :file or target.size == 0 or is_earlier_output(out, target.size)
}

// Fails if --out is the file that was read.
fn read_csv(options: Options) -> Text {
  file = options.file else return sample_csv(options.seed)
  source = identify(file)
  text = io.reader_or_stdin(file.path()).read_all().into_text()
    else fail Failure { message: "the file isn't UTF-8. Save it as \"CSV UTF-8\"" }
  if options.out is some(out) and is_input(out.path(), source) {
    fail Failure { message: "--out would overwrite the CSV" }
  }

  text
}

fn load_sheet(text: Str, options: Options) -> Sheet {
  choice = options.choice()
  sheet = read_sheet(text, choice) catch problem { fail Failure { message: problem.message() } }
  if options.file is not none and choice.leaves_a_guess() { say(sheet.describe_columns()) }
  for warning in sheet.warnings() { say(warning) }
  sheet
}

fn make_window(walk: Walk, options: Options) -> Text {
  scale = Scale(walk.sheet, options.scale)
  if scale is :linear(_, some((row, dog))) {
    culprit = "{walk.sheet.dates[row]}: {walk.sheet.name(dog)}"
    say("{culprit} is zero or less, which a logarithmic scale can't show, so the scale is linear")
  }

  draw_window(walk, options.title, options.seed, scale)
}

fn run(options: Options) {
  claim before io.save_or_print(saved, _) {
    saved == options.out?.path()
      and if saved is some(out) {
        is_safe_to_save(out: out) returned true
          and if options.file is not none { is_input(out: out) returned false }
      }
  }

  csv = read_csv(options)
  output = match options.show {
    :window => make_window(Walk(load_sheet(csv, options)), options)
    :chronicle => Walk(load_sheet(csv, options)).chronicle()
    :sample => csv
  }

  // Drawing can take seconds, so this looks at --out as late as it can.
  if options.out is some(out) and not is_safe_to_save(out.path()) {
    fail Failure {
      message: "--out won't replace \"{out.text()}\", which isn't a window or a chronicle. Choose another name",
    }
  }

  io.save_or_print(options.out?.path(), add => add(output))
}

fn main() -> u8 {
  options = cli.read<Options>("leashes") catch error { return cli.report(error) }
  run(options) catch failure {
    match failure {
      Failure(refusal) => say(refusal.message)
      io.Error(error) => say("{error}")
    }

    return 1
  }

  0
}
