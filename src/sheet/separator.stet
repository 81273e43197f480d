// Chooses the separator, by trying those that the file has.
part of sheet

// The file as strict CSV, if this is its separator.
data Source { text: Text, separator: csv.Separator }

fn Source.new(text: Str, separator: csv.Separator) -> Source {
  leniency = csv.Leniency { trim_around_quotes: true, allow_lone_cr: true }
  Source { text: csv.repair(text, separator, leniency), separator }
}

// It's empty if the first row can't be split this way.
fn Source.names(self) -> List<Text> {
  var reader = csv.reader(@text, @separator)
  _ = reader.next() catch _ { return [] }
  reader.row
}

// A comma between two digits may be a decimal one, so it doesn't make another name here.
fn Source.width(self) -> Int {
  names = @names()
  var width = names.size
  if @separator != ',' { return width }
  for at in 1..names.size {
    if names[at - 1].bytes.last()?.is_digit() == true and names[at].get(0)?.is_digit() == true {
      width -= 1
    }
  }

  width
}

// How well a separator does, from worst to best. It fits if it gives every row but the summaries as
// many cells as there are names, and it has numbers if it gives three columns of them.
type Merit = useless | has_numbers | fits | fits_and_has_numbers

// The file isn't refused yet for anything else, such as a misnamed column, since that says nothing
// about the separator.
fn Source.merit(self, choice: Choice) -> Merit {
  var grid = Grid(self, choice)
  {
    grid.read_records(self)
    _ = grid.remove_summaries(choice)
  } catch _ {
    return if grid.has_numbers_for_three() { :has_numbers } else { :useless }
  }

  if grid.has_numbers_for_three() { :fits_and_has_numbers } else { :fits }
}

// Of two that give as many names, the earlier one is tried first.
const separators: [csv.Separator; 4] = ['\t', ';', ',', '|']

fn choose_separator(text: Str, choice: Choice) -> Source {
  var sources =
    separators.filter(separator => text.has(separator)).map(separator => Source(text, separator))
  sources.retain(source => source.names().size >= 3)
  if sources.size == 1 { return sources.remove(0) }
  sources.sort_by(source => -source.width())
  if sources.find_where(source => source.merit(choice) == :fits_and_has_numbers) is some(at) {
    return sources.remove(at)
  }

  // The file is faulty, so what's left is to refuse it for the right fault.
  sources.max_by(source => Int(source.merit(choice))) else Source(text, csv.guess_separator(text))
}
