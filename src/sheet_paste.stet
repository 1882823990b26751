// Reads a paste, which is any sheet that has tabs between its cells. A spreadsheet leaves a cell's
// own quotes as they are when it's copied. So the text alone can't say whether "Lucky" has quotes
// or is in them, but its row's ref can.
import ../share/naming { longest_name }
import ../share/plans { longest_reason }
import ../share/sheet { Column }
import ./sheet_cells { Ref }
import ./sheet_csv { Dialect, Row, Sheet }

pub const dialect = Dialect { separator: '\t', quotes: :allow_stray }

pub fn read(text: Str) -> Sheet {
  var found =
    sheet_csv.read(requoted(text, sheet_csv.columns_in(text, dialect)), dialect, run_together)

  // A problem with a row as a whole is about where its cells end, which CSV leaves in no doubt.
  for edit problem in found.problems {
    if problem.row is not none and problem.column is none {
      problem.message.add(" If it was pasted, save it as CSV and choose the file instead.")
    }
  }

  found
}

// An unmatched quote in each of two pasted rows makes one cell of all that's between them. So only
// a cell that was downloaded that way can have both a tab and a line break.
fn run_together(row: Row, cells: [Text]) -> Text? {
  downloaded_so =
    row.cells.count((column, cell) => spans_rows(cell) and row.ref?.had(column, cell) == true)
  if cells.count(cell => spans_rows(cell)) <= downloaded_so { return none }
  "An unmatched quote may have run this row into the next."
}

fn spans_rows(cell: Str) -> Bool { cell.has('\t') and (cell.has('\n') or cell.has('\r')) }

// ## Keeping the quotes of untouched cells

// One way to read a row. It has the places of the cells that are taken just as they're written,
// each with the number of tabs that are its own.
type Bare = Map<Int, Int>

// Puts CSV's quotes around each name and reason that's written just as it was downloaded, and
// leaves the rest as it is. `columns` has what each heading names.
fn requoted(text: Str, columns: [Column?]) -> Text {
  ref_place = columns.find(some(:ref)) else return text
  (name, reason) = (columns.find(some(:name)), columns.find(some(:reason)))
  usual = readings(name, reason, 0)

  var out = "", rest = text, expects_ref = false
  while not rest.is_empty() {
    // This only looks ahead after the header or a ref, so that it goes over the text just once.
    tabs = if expects_ref { tabs_before_ref(rest) - ref_place } else { 0 }
    tabbed = if 0 < tabs <= longest_name + longest_reason {
      readings(name, reason, tabs)
    } else {
      []
    }

    bare = tabbed.first_where(it => is_as_downloaded(rest, it, columns, ref_place))
      else usual.first_where(it => is_as_downloaded(rest, it, columns, ref_place))
      else Map()

    cells = first_row(rest, bare, ref_place)
    expects_ref = out.is_empty() or ref_in(cells, ref_place) is not none
    for place, cell in cells {
      out.add(if bare.has(place) { "\"{cell.replace("\"", "\"\"")}\"" } else { Text(cell) })

      // This is the tab or the line break after it.
      after = rest[cell.size..]
      ending = after.first_bytes(if after.starts_with("\r\n") { 2 } else { 1 })
      out.add(ending)
      rest = after[ending.size..]
    }
  }

  out
}

// Each way for the name and the reason, and then for just one of them, to have `tabs` in all.
fn readings(name: Int?, reason: Int?, tabs: Int) -> List<Bare> {
  var found = List<Bare>()
  if name is some(first) and reason is some(second) {
    for own in 0..=min(tabs, longest_name) {
      found.push(Map.of([(first, own), (second, tabs - own)], it => it))
    }
  }

  found + [name, reason].filter_map(place => Map.of([try place], it => (it, tabs)))
}

// Returns 0 if there's no ref left.
fn tabs_before_ref(text: Str) -> Int {
  for tabs, piece in text.split('\t') {
    if Ref.read(piece[..plain_size(piece)]) is not none { return tabs }
  }

  0
}

fn ref_in(cells: [Str], ref_place: Int) -> Ref? { Ref.read(try cells.get(ref_place)) }

// Whether reading the first row that way gives it a ref, which remembers each of the bare cells.
fn is_as_downloaded(text: Str, bare: Bare, columns: [Column?], ref_place: Int) -> Bool {
  cells = first_row(text, bare, ref_place)
  ref = ref_in(cells, ref_place) else return false
  bare.all((place, _) => {
    columns[place] is some(column)
      and cells.get(place) is some(cell)
      and ref.had(column, sheet_cells.unescaped(column, cell, ref))
  })
}

// Gives its cells as they're written, with any quotes.
fn first_row(text: Str, bare: Bare, ref_place: Int) -> List<Str> {
  var cells = List<Str>(), rest = text
  loop {
    // A bare cell can only go past a tab or a line break if a ref is still to show where it ends.
    size = match bare.get(cells.size) {
      some(tabs) if 0 < cells.size < ref_place => size_with_tabs(rest, tabs)
      some(_) => plain_size(rest)
      none => quoted_size(rest) else plain_size(rest)
    }

    cells.push(rest[..size])
    rest = rest[size..].strip_prefix("\t") else return cells
  }
}

fn size_with_tabs(text: Str, tabs: Int) -> Int {
  var rest = text
  for _ in 0..=tabs { rest = rest.cut('\t').1 else return text.size }
  text.size - rest.size - 1
}

const cell_ends = ascii_set("\t\r\n")

fn plain_size(text: Str) -> Int { text.bytes.find_in(cell_ends) else text.size }

// Returns none unless the text starts with a whole cell in CSV's quotes.
fn quoted_size(text: Str) -> Int? {
  var rest = try text.strip_prefix("\"")
  loop {
    rest = try rest.cut('"').1
    if rest.is_empty() or cell_ends.has(rest[0]) { return text.size - rest.size }
    rest = try rest.strip_prefix("\"")
  }
}
