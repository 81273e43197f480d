// Splits the file into a row of names, and records of cells.
part of sheet

// A ragged record's cells have been cut or padded to fit the header.
data Record { line: Int, cells: List<Text>, is_ragged: Bool }

fn Record.miscount(self) -> csv.ParseError {
  csv.ParseError { line: @line, kind: :wrong_cell_count }
}

// A copy shares its names and records, since one is made for each column that may name summaries.
data Grid {
  header: Frozen<List<Text>>,
  records: List<Frozen<Record>>,
  separator: csv.Separator,
  mark: DecimalMark?,
  order: DateOrder?,
}

// A grid with the names, and no records yet.
fn Grid.new(source: Source, choice: Choice) -> Grid {
  header = Frozen.of(source.names().map(name => copy unicode.trim(name)))
  Grid { header, records: [], separator: source.separator, mark: choice.mark, order: choice.order }
}

// If it fails, the records before the faulty one are kept.
fn Grid.read_records(edit self, source: Source) {
  var reader = csv.reader(source.text, source.separator)
  _ = reader.next()
  while reader.next() {
    record = Record {
      line: reader.line,
      cells: List.filled_by(
        @header.size,
        column => copy unicode.trim(reader.row.get(column) else ""),
      ),
      is_ragged: reader.row.size != @header.size,
    }

    if record.is_ragged and not record.cells.any(cell => names_a_summary(cell)) {
      fail record.miscount()
    }

    @records.push(Frozen.of(record))
  }
}

fn Grid.date_in(self, record: Record, column: Int) -> Text { as_iso(record.cells[column], @order) }

fn is_missing(cell: Str) -> Bool {
  ["", "na", "n/a", "nan", "null"].any(word => cell.equals_no_case_ascii(word))
}

// Unless it's given, the decimal mark isn't known yet, so either will do.
fn is_data(cell: Str, mark: DecimalMark?) -> Bool {
  read_number(cell, mark else :point) is not none
    or read_number(cell, mark else :comma) is not none
    or instant_of(cell) is not none
}

fn read_grid(source: Source, choice: Choice) -> Grid {
  var grid = Grid(source, choice)
  is_unnamed = choice.columns.is_empty()
    and not grid.header.is_empty()
    and grid.header.all(cell => is_data(as_iso(cell, choice.order), choice.mark))
  if is_unnamed { fail Problem.no_names }

  {
    // A named reader refuses repeated names. It would refuse a short summary row too, so it stops
    // here.
    _ = csv.named_reader(source.text, source.separator)
    grid.read_records(source)
  } catch error {
    fail Problem.bad_csv(error)
  }

  grid
}

fn Grid.check_two_rows(self) {
  if @records.size < 2 { fail Problem.too_few_rows }
}
