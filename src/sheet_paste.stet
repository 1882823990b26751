// Reads a paste, which is any sheet that has tabs between its cells. A spreadsheet leaves a cell's
// own quotes as they are when it's copied. So the text alone can't say whether "Lucky" has quotes
// or is in them, but its row's ref can.
import ../share/naming { longest_name }
import ../share/plans { longest_reason }
import ../share/sheet { Column }
import ./sheet_cells { Ref }
import ./sheet_csv { Dialect, Row, Sheet }

pub const dialect = Dialect { separator: '\t', quotes: :allow_stray }

pub fn read(text: Str) -> Sheet {
  var found = sheet_csv.read(requoted(text), dialect, run_together)

  // A problem with a row as a whole is about where its cells end, which CSV leaves in no doubt.
  for edit problem in found.problems {
    if problem.row is not none and problem.column is none {
      problem.message.add(" If it was pasted, save it as CSV and choose the file instead.")
    }
  }

  found
}

// An unmatched quote in each of two pasted rows makes one cell of all that's between them. So only
// a cell that was downloaded that way can have both a tab and a line break.
fn run_together(row: Row, cells: [Text]) -> Text? {
  downloaded_so =
    row.cells.count((column, cell) => spans_rows(cell) and row.ref?.had(column, cell) == true)
  if cells.count(cell => spans_rows(cell)) <= downloaded_so { return none }
  "An unmatched quote may have run this row into the next."
}

fn spans_rows(cell: Str) -> Bool { cell.has('\t') and (cell.has('\n') or cell.has('\r')) }

// ## Keeping the quotes of untouched cells
// A row is split by one guess after another, until its ref agrees. Take this one, with | for a tab:
//
//     weapon|"Lucky"|5|||no|"Too|safe"|REF
//
// It has one tab too many before its ref. So the first guess is that the name and the reason are
// both written just as they were downloaded, and that this tab is the reason's own. If REF
// remembers those two cells, quotes and all, the row becomes
//
//     weapon|"""Lucky"""|5|||no|"""Too|safe"""|REF
//
// If no guess fits, the row stays as it is, and its quotes are read as CSV's.

// A cell that's taken just as it's written, with that many tabs of its own.
data Verbatim { column: Column, place: Int, tabs: Int }

// Which of a row's cells are verbatim.
type Guess = List<Verbatim>

// The places of the columns that a guess needs.
data Layout { name: Int?, reason: Int?, ref: Int }

// Puts CSV's quotes around each name and reason that's written just as it was downloaded.
fn requoted(text: Str) -> Text {
  layout = Layout.of_header(text) else return text
  tabless = layout.guesses(0)
  var out = "", rest = text, expects_ref = false
  while not rest.is_empty() {
    // This only looks ahead after the header or a ref, so that it goes over the text just once.
    with_tabs = if expects_ref { layout.guesses_for_extra_tabs(rest) } else { [] }
    guess = layout.first_to_fit(rest, with_tabs) else layout.first_to_fit(rest, tabless) else []
    cells = layout.first_row(rest, guess)
    is_header = out.is_empty()
    expects_ref = is_header or layout.ref_in(cells) is not none
    rest = copy_row(rest, cells, guess, edit out)
  }

  out
}

// Returns none if the sheet has no refs.
fn Layout.of_header(text: Str) -> Layout? {
  columns = sheet_csv.columns_in(text, dialect)
  (name, reason) = (columns.find(some(:name)), columns.find(some(:reason)))
  Layout { name, reason, ref: try columns.find(some(:ref)) }
}

// Writes the row that `text` starts with, and returns the text after it.
fn copy_row(text: Str, cells: [Str], guess: Guess, edit out: Text) -> Str {
  var rest = text
  for place, cell in cells {
    is_verbatim = guess.any(it => it.place == place)
    if is_verbatim { out.add("\"{cell.replace("\"", "\"\"")}\"") } else { out.add(cell) }

    // This is the tab or the line break after it.
    after = rest[cell.size..]
    ending = after.first_bytes(if after.starts_with("\r\n") { 2 } else { 1 })
    out.add(ending)
    rest = after[ending.size..]
  }

  rest
}

// ## Guessing

// Each way for the name and the reason, and then for just one of them, to have `tabs` in all.
fn Layout.guesses(self, tabs: Int) -> List<Guess> {
  name = @name.map(place => Verbatim { column: :name, place, tabs })
  reason = @reason.map(place => Verbatim { column: :reason, place, tabs })
  var found = List<Guess>()
  if name is some(first) and reason is some(second) {
    for own in 0..=min(tabs, longest_name) {
      found.push([Verbatim { ..first, tabs: own }, Verbatim { ..second, tabs: tabs - own }])
    }
  }

  for alone in [name, reason] {
    if alone is some(cell) { found.push([cell]) }
  }

  found
}

// There are none unless the next ref comes late, by as many tabs as a name and a reason could hold.
fn Layout.guesses_for_extra_tabs(self, text: Str) -> List<Guess> {
  extra = (tabs_before_ref(text) else return []) - @ref
  if 0 < extra <= longest_name + longest_reason { @guesses(extra) } else { [] }
}

fn tabs_before_ref(text: Str) -> Int? {
  for tabs, piece in text.split('\t') {
    if Ref.read(piece[..plain_size(piece)]) is not none { return tabs }
  }

  none
}

// A guess fits if it gives the first row a ref, which remembers each of the verbatim cells.
fn Layout.first_to_fit(self, text: Str, guesses: [Guess]) -> Guess? {
  guesses.first_where(guess => {
    cells = @first_row(text, guess)
    ref = @ref_in(cells) else return false
    guess.all(it => {
      cell = cells.get(it.place) else return false
      ref.had(it.column, sheet_cells.unescaped(it.column, cell, ref))
    })
  })
}

fn Layout.ref_in(self, cells: [Str]) -> Ref? { Ref.read(try cells.get(@ref)) }

// ## Splitting a row

// Gives its cells as they're written, with any quotes.
fn Layout.first_row(self, text: Str, guess: Guess) -> List<Str> {
  var cells = List<Str>(), rest = text
  loop {
    // A verbatim cell can only pass a tab or a line break if a ref is still to show where it ends.
    size = match guess.first_where(it => it.place == cells.size) {
      some(cell) if 0 < cell.place < @ref => size_with_tabs(rest, cell.tabs)
      some(_) => plain_size(rest)
      none => quoted_size(rest) else plain_size(rest)
    }

    cells.push(rest[..size])
    rest = rest[size..].strip_prefix("\t") else return cells
  }
}

fn size_with_tabs(text: Str, tabs: Int) -> Int {
  var rest = text
  for _ in 0..=tabs { rest = rest.cut('\t').1 else return text.size }
  text.size - rest.size - 1
}

const cell_ends = ascii_set("\t\r\n")

fn plain_size(text: Str) -> Int { text.bytes.find_in(cell_ends) else text.size }

// Returns none unless the text starts with a whole cell in CSV's quotes.
fn quoted_size(text: Str) -> Int? {
  var rest = try text.strip_prefix("\"")
  loop {
    rest = try rest.cut('"').1
    if rest.is_empty() or cell_ends.has(rest[0]) { return text.size - rest.size }
    rest = try rest.strip_prefix("\"")
  }
}
