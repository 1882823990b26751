// What the tests of sheets share: a spreadsheet's view of one, importing it, and two samples.
import calls { Seen }
import csv
import server/scenarios { TestClient }
import ../share/sheet { Column, Problem, cell }
import ./drafts
import ./imports { Review }
import ./patch_draft { PatchDraft }
import ./sheet_cells { parts }
import ./sheet_reader
import ./sheet_writer

// ## In a spreadsheet

// A sheet as a spreadsheet has it.
pub data Grid { rows: List<List<Text>> }

pub fn Grid.new(text: Str) -> Grid { Grid { rows: csv.rows(text, ',') } }

pub fn Grid.place(self, name: Str) -> Int {
  @rows.find_where(row => row[1] == name) else panic("there's no {name}")
}

pub fn Grid.set(edit self, name: Str, column: Column, text: Str) {
  place = @place(name)
  @rows[place][Int(column)] = text
}

pub fn Grid.text(self) -> Text {
  var out = csv.Writer.for_programs(',')
  for row in @rows { out.write_row(row) }
  out.take_text()
}

// With tabs between the cells, and no quotes but their own.
pub fn Grid.pasted(self) -> Text { @rows.map(row => row.join("\t")).join("\n") }

pub fn downloaded(member: TestClient, id: Str) -> Grid {
  Grid(member.send(Server.drafts.sheet(id)))
}

pub fn cells_of(draft: PatchDraft) -> List<List<Text>> {
  csv.rows(sheet_writer.of_draft(draft, Map()), ',')
}

// What CSV or a spreadsheet treats specially.
pub const awkward: List<Str> = [
  "'",
  "\"",
  "=",
  "+",
  "-",
  "@",
  ",",
  ";",
  "\t",
  "\n",
  "\r",
  " ",
  "0",
  "7",
  "é",
  "\u{feff}",
  "\\",
]

pub type Pick = Int where 0 <= it < 17

// ## Reading and importing

// Each row's number, and then its name and its reason.
pub fn names_and_reasons(text: Str) -> List<Text> {
  found = sheet_reader.read(text)
  expect found.problems.is_empty()
  found.rows.map(row => "{row.number} {row.filled(:name) else ""}/{row.filled(:reason) else ""}")
}

pub fn reviewed(member: TestClient, id: Str, text: Str) -> Review {
  member.send(Server.imports.review(id, text))
}

pub fn confirmed(member: TestClient, shown: Review, text: Str) {
  member.send(Server.imports.confirm(Seen.of(shown.basis), text))
}

// Imports a sheet, and returns what its review said.
pub fn imported(member: TestClient, id: Str, text: Str) -> List<Text> {
  shown = reviewed(member, id, text)
  confirmed(member, shown, text)
  review_lines(shown)
}

// A line for each cell that's changed or kept, with a ! for a warning.
pub fn review_lines(shown: Review) -> List<Text> {
  shown.effects.values().flat_map(effect => parts.filter_map(column => {
    (was, now) = (effect.before.map(it => cell(it, column)), cell(effect.after, column))
    start = "{effect.before?.entry.name else effect.after.entry.name} {column.name}"
    if effect.kept.has(column) { return "{start} {now} kept" }
    if was == now or (was is none and (column.stat() is none or now.is_empty())) { return none }
    "{start} {was else ""}>{now}{if effect.clashes.has(column) { "!" } else { "" }}"
  }))
}

// As in "3 damage", with a dash for whichever the problem doesn't have.
pub fn place_of(problem: Problem) -> Text {
  "{problem.row.map(row => "{row}") else "-"} {problem.column?.name else "-"}"
}

pub fn places(shown: Review) -> List<Text> { shown.problems.map(place_of) }

// ## Sheets for the sample game

// Each | stands for a separator.
pub const spring_sheet = """
  Name|Kind|Damage|Health|Armor|Retire|Reason|Owner
  sword|weapon|11||||"Too safe, too cheap"|combat
  Imp|creature||10|3|||
  Dagger|weapon||||yes||
  """

pub const flawed_sheet = """
  kind,name,damage,health,armor
  weapon,Sword,11,,
  weapon,Dagger,6.5,,
  weapon,Longbow,9,40,
  creature,Imp,,10,
  weapon,SWORD,10,,
  shield,Buckler,,,2
  """
