// Chooses the separator, by trying those that the file has.
part of sheet

// The file as strict CSV, if this is its separator.
data Source { text: Text, separator: csv.Separator }

fn Source.new(text: Str, separator: csv.Separator) -> Source {
  leniency = csv.Leniency { trim_around_quotes: true, allow_lone_cr: true }
  Source { text: csv.repair(text, separator, leniency), separator }
}

// It's empty if the first row can't be split this way.
fn Source.names(self) -> List<Text> {
  var reader = csv.reader(@text, @separator)
  _ = reader.next() catch _ { return [] }
  reader.row
}

// A comma between two digits may be a decimal one, so it doesn't make another name here.
fn Source.width(self) -> Int {
  names = @names()
  var width = names.size
  if @separator != ',' { return width }
  for at in 1..names.size {
    if names[at - 1].bytes.last()?.is_digit() == true and names[at].get(0)?.is_digit() == true {
      width -= 1
    }
  }

  width
}

// Whether the separator fits, and whether it gives three columns of numbers.
fn Source.merits(self, choice: Choice) -> (Bool, Bool) {
  var grid = Grid(self, choice)
  fits = {
    grid.read_records(self)
    _ = grid.remove_summaries(choice)
    true
  } catch _ {
    false
  }

  (fits, grid.free_columns([]).count(column => grid.holds_numbers(column)) >= 3)
}

// Of two that give as many names, the earlier one is tried first.
const separators: [csv.Separator; 4] = ['\t', ';', ',', '|']

fn choose_separator(text: Str, choice: Choice) -> Source {
  var sources =
    separators.filter(separator => text.has(separator)).map(separator => Source(text, separator))
  sources.retain(source => source.names().size >= 3)
  if sources.size == 1 { return sources.remove(0) }
  sources.sort_by(source => -source.width())
  if sources.find_where(source => source.merits(choice) == (true, true)) is some(at) {
    return sources.remove(at)
  }

  // The file is faulty, so what's left is to refuse it for the right fault.
  sources.max_by(source => source.merits(choice)) else Source(text, csv.guess_separator(text))
}
