// Splits CSV into rows, and finds the columns that the app knows.
import csv
import ../share/sheet { Column, Problem }
import ./sheet_cells { Ref, unescaped }

// Not counting the header or blank rows.
const most_rows = 5_000

// `cells` has every known column that the header has, even if this row's is empty.
pub data Row { number: Int, cells: Map<Column, Text>, ref: Ref? = none }

// Returns none if the cell is empty or its column is missing.
pub fn Row.filled(self, column: Column) -> Text? {
  text = try @cells.get(column)
  if text.is_blank() { none } else { text }
}

// `ignored` names the unknown columns. A row that has one of the `problems` isn't in `rows`.
pub data Sheet { rows: List<Row> = [], ignored: List<Text> = [], problems: List<Problem> = [] }

// ## The text

// What's between a sheet's cells, and which of its quotes may break CSV's rules.
pub data Dialect { separator: csv.Separator, quotes: csv.QuoteMode = :allow_bare }

fn Dialect.repaired(self, text: Str) -> Text {
  csv.repair(text, @separator, csv.Leniency { quotes: @quotes })
}

// Moves to the next row that isn't blank. `number` is kept here, since a reader's failure only
// gives a line, and a row can have several.
fn next_row(edit reader: csv.Reader, edit number: Int) -> Bool {
  loop {
    number += 1
    has_row = reader.next() catch e {
      fail Problem { row: number, message: "This can't be read as a sheet: {e.kind.message()}." }
    }

    if not has_row or reader.row.any(cell => not cell.is_blank()) { return has_row }
  }
}

// ## The columns

fn column_named(heading: Str) -> Column? { Column.from_name(heading.trim().lower_ascii()) }

// What each of the header's cells names. There are none if it can't be read in that dialect.
pub fn columns_in(text: Str, dialect: Dialect) -> List<Column?> {
  strict = dialect.repaired(text)
  var reader = csv.reader_with_blank_lines(strict, dialect.separator), number = 0
  has_header = next_row(edit reader, edit number) catch _ { false }
  if has_header { reader.row.map(heading => column_named(heading)) } else { [] }
}

// `places` has the position of each known column, and `unnamed` of each that has no heading.
data Header { width: Int, places: Map<Column, Int> = Map(), unnamed: Set<Int> = Set() }

fn read_header(headings: [Text], row: Int, edit found: Sheet) -> Header {
  var header = Header { width: headings.size }, repeated = Set<Column>()
  for place, heading in headings {
    match column_named(heading) {
      some(column) if header.places.has(column) => _ = repeated.add(column)
      some(column) => header.places[column] = place
      none if heading.is_blank() => _ = header.unnamed.add(place)
      none => found.ignored.push(heading.trim())
    }
  }

  for column in Column.all {
    if repeated.has(column) {
      found.problems.push(Problem { row, column, message: "The header has this column twice." })
    } else if column is :kind | :name and not header.places.has(column) {
      found.problems.push(Problem { row, column, message: "The header needs this column." })
    }
  }

  header
}

// ## The rows

// `doubt` gets each row, and all of its cells as they were split. It can refuse it, by saying why.
pub fn read(text: Str, dialect: Dialect, doubt: fn(Row, [Text]) -> Text?) -> Sheet {
  read_or_fail(text, dialect, doubt) catch problem { Sheet { problems: [problem] } }
}

fn read_or_fail(text: Str, dialect: Dialect, doubt: fn(Row, [Text]) -> Text?) -> Sheet {
  strict = dialect.repaired(text)
  var reader = csv.reader_with_blank_lines(strict, dialect.separator), number = 0
  if not next_row(edit reader, edit number) { fail Problem { message: "This sheet is empty." } }

  var found = Sheet {}
  var header = read_header(reader.row, number, edit found)
  if not found.problems.is_empty() { return found }

  while next_row(edit reader, edit number) {
    // A column with no heading is only worth a mention once it has something in it.
    for place, cell in reader.row {
      if not cell.is_blank() and header.unnamed.swap_remove(place) {
        found.ignored.push("column {place + 1}")
      }
    }

    add_row(reader.row, number, header, doubt, edit found)
    if found.rows.size + found.problems.size > most_rows {
      fail Problem { message: "A sheet can have at most {most_rows.with_commas()} rows." }
    }
  }

  found
}

fn add_row(
  cells: [Text],
  number: Int,
  header: Header,
  doubt: fn(Row, [Text]) -> Text?,
  edit found: Sheet,
) {
  // The likeliest cause is a separator in a cell, which has moved the rest to the wrong columns.
  if cells.size > header.width and cells[header.width..].any(cell => not cell.is_blank()) {
    message = "This row has more cells than the header. Put quotes around one that has a separator."
    found.problems.push(Problem { row: number, message })
    return
  }

  var row = Row { number, cells: Map() }
  if header.places.get(:ref) is some(place) { row.ref = Ref.read(cells.get(place) else "") }
  for column, place in header.places {
    row.cells[column] = unescaped(column, cells.get(place) else "", row.ref)
  }

  if doubt(row, cells) is some(message) {
    found.problems.push(Problem { row: number, message })
  } else if row.ref is none and row.filled(:ref) is not none {
    message = "This ref is damaged. Download the sheet again, or empty the ref to go by name."
    found.problems.push(Problem { row: number, column: :ref, message })
  } else if row.cells.any((_, cell) => not cell.is_blank()) {
    found.rows.push(row)
  }
}
