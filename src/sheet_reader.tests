import ../share/game_helpers { weapon }
import ../share/plans { Plan }
import ./edits
import ./patch_draft { PatchDraft }
import ./sheet_cells { cell, parts }
import ./sheet_helpers { place_of }
import ./sheet_writer
import ./state_helpers { draft_of, empty_draft }

fn places_in(text: Str) -> List<Text> { read(text).problems.map(place_of) }

// Each row's number, and then its name and its reason.
fn names(text: Str) -> List<Text> {
  found = read(text)
  expect found.problems.is_empty()
  found.rows.map(row => "{row.number} {row.filled(:name) else ""}/{row.filled(:reason) else ""}")
}

test "columns are found in any order and case, with any separator and line ending" {
  (gap, end, start) = (each(",", ";", "\t"), each("\n", "\r\n", "\r"), each("", "\u{feff}"))
  text = [
    `"Reason"| NAME |Owner|kind`,
    `"a, b; c"|Sword|me|weapon`,
    "",
    "|||",
    "||a note|",
    "|Axe",
  ].join(end).replace("|", gap)
  expect names("{start}{text}") == ["2 Sword/a, b; c", "6 Axe/"]
  expect read("{start}{text}").ignored == ["Owner"]
}

test "the header decides the separator, whatever is in the other cells" {
  expect names("kind;name;a, b, c, d\nweapon;1,2,3,4;x") == ["2 1,2,3,4/"]
}

test "cells that Excel has copied keep their own quotes" {
  expect names("kind\tname\nweapon\tÉpée, \"the Thin\"\nweapon\t\"Chef\" knife")
    == ["2 Épée, \"the Thin\"/", "3 \"Chef\" knife/"]
}

test "a column with no heading is named by its place, if it has anything in it" {
  expect read("kind,,name,,Notes\nweapon,,Axe,x,\nweapon,,Bow,y,,,").ignored
    == ["Notes", "column 4"]
}

test "what can't be read is a problem at its row, which a cell of two lines doesn't move" {
  start = "kind,name,reason,ref\nweapon,Axe,\"one\ntwo\",\n\n"
  expect places_in("{start}weapon,\"Bow,,\nweapon,Club,,") == ["4 -"]
  expect places_in("{start}weapon,Bow,too,safe,indeed\nweapon,Club,,weapon_1") == ["4 -", "5 ref"]
  expect places_in("") == ["- -"] and places_in(" \n,,\n") == ["- -"]
  expect places_in("Sword,12") == ["1 kind", "1 name"]
  expect places_in("kind,name,Damage,damage,x,x\nweapon,Axe,1,2") == ["1 damage"]
}

test "a sheet can have 5,000 rows and 5 MB, and no more" {
  set_time_limit(2m)
  rows = "kind,name\n{"weapon,Axe\n,\n".repeat(5_000)}"
  expect read(rows).rows.size == 5_000
  expect read("{rows}weapon,Bow").problems
    == [Problem { message: "A sheet can have at most 5,000 rows." }]
  bytes = "kind,name,notes\nweapon,Axe,".pad_end(5_000_000, 'x')
  expect read(bytes).rows.size == 1
  expect read("{bytes}x").problems == [Problem { message: "A sheet can be at most 5 MB." }]
}

// What CSV or a spreadsheet treats specially.
const awkward: List<Str> = [
  "'",
  "\"",
  "=",
  "+",
  "-",
  "@",
  ",",
  ";",
  "\t",
  "\n",
  "\r",
  " ",
  "0",
  "7",
  "é",
  "\u{feff}",
  "\\",
]

type Pick = Int where 0 <= it < 17

test "a download reads back cell for cell" (plan: Plan, picks: [Pick; 5], is_awkward: Bool) {
  var (entry, reason) = (copy plan.entry, copy plan.reason)
  if is_awkward {
    reason = picks.map(pick => awkward[pick]).join("")
    entry.name = "{reason}1"
  }

  var draft = draft_of("1", none, entry)
  draft.edits["1"].reason = reason
  found = read(sheet_writer.of_draft(draft, Map()))
  [row] = found.rows else panic("there's one entry")
  due = Plan { entry, reason }
  expect row.ref == Ref("1", due) and parts.all(it => row.cells.get(it) == cell(due, it))
}

// ## Pastes

// A cell that often has quotes at its ends, where they can be taken for CSV's.
data Wording { is_opened: Bool, picks: [Pick?; 4], is_closed: Bool }

fn Wording.text(self) -> Text {
  [a, b, c, d] =
    @picks.map(pick => pick.map(it => awkward[it]) else "") else panic("there are four")
  "{if @is_opened { "\"" } else { "" }}{a}{b}x{c}{d}{if @is_closed { "\"" } else { "" }}"
}

// Which cells get quotes around them. Excel copies the second way, and saves text the third.
type Quoting = no_cell | breaks_and_tabs | quotes_too | every_cell

fn pasted(rows: [List<Text>], quoting: Quoting, line_end: Str) -> Text {
  rows
    .map(
      row => row
        .map(text => {
          has_break = text.bytes.any(byte => byte is '\t' | '\r' | '\n')
          is_quoted = match quoting {
            :no_cell => false
            :breaks_and_tabs => has_break
            :quotes_too => has_break or text.has('"')
            :every_cell => true
          }

          if is_quoted { "\"{text.replace("\"", "\"\"")}\"" } else { Text(text) }
        })
        .join("\t")
    )
    .join(line_end)
}

// Each pair has a new weapon's name and reason.
fn draft_with(wordings: [(Wording, Wording)]) -> PatchDraft {
  var draft = empty_draft()
  for i, (name, reason) in wordings {
    draft.propose("{i}", none, weapon(name.text(), 5), reason.text(), 1)
  }

  draft
}

fn cells_of(draft: PatchDraft) -> List<List<Text>> {
  csv.rows(sheet_writer.of_draft(draft, Map()), ',')
}

// Whether the row has what the draft has for its ref's entry, apart from a 6 in the `changed` cell.
fn reads_back(row: Row, draft: PatchDraft, changed: Column? = none) -> Bool {
  plan = edits.draft_entry(draft, Map(), row.ref?.id else "")?.plan else return false
  parts.all(it => row.cells.get(it) == if it == changed { "6" } else { cell(plan, it) })
}

test "a pasted download reads back cell for cell, whatever else in a row has changed" (
  wordings: [(Wording, Wording); 3],
  changed: Column?,
) {
  (draft, quoting, line_end) = (draft_with(wordings), each(Quoting.all), each("\n", "\r\n"))
  var rows = cells_of(draft)
  if changed is some(column) and column is not :ref {
    for edit row in rows[1..] { row[Int(column)] = "6" }
  }

  found = read(pasted(rows, quoting, line_end))
  expect found.problems.is_empty() and found.rows.map(row => row.number) == [2, 3, 4]
  expect found.rows.all(row => reads_back(row, draft, changed: changed))
}

test "a paste keeps the quotes around a cell's own tab" {
  draft = draft_of("1", none, weapon("\"a\tb\"", 5))
  expect reads_back(read(pasted(cells_of(draft), :no_cell, "\n")).rows[0], draft)
}

test "Excel's copy of a download reads back with its columns in any order" (
  wordings: [(Wording, Wording); 3],
  ranks: [u8; 8],
) {
  (draft, order) = (draft_with(wordings), Column.all.sorted_by(column => ranks[Int(column)]))
  rows = cells_of(draft).map(row => order.map(it => row[Int(it)]))
  found = read(pasted(rows, :breaks_and_tabs, "\r\n"))
  expect found.rows.size == 3 and found.rows.all(row => reads_back(row, draft))
}

test "quotes that are typed in a paste's reasons never give one row's cells to another" (
  wordings: [(Wording, Wording); 3],
  typed: [Wording?; 3],
) {
  var rows = cells_of(draft_with(wordings))
  for i, wording in typed {
    rows[i + 1][Int(Column.damage)] = "{i}"
    if wording is some(reason) { rows[i + 1][Int(Column.reason)] = reason.text() }
  }

  // Without refs, the names' quotes would be in doubt too.
  if each(false, true) {
    for edit row in rows[1..] { (row[Int(Column.name)], row[Int(Column.ref)]) = ("Axe", "") }
  }

  found = read(pasted(rows, :breaks_and_tabs, "\n"))
  expect found.problems.any(it => it.message.contains("choose the file"))
    or found.rows.map(row => "{row.filled(:damage) else ""} {row.ref?.text() else ""}")
      == rows[1..].map(row => "{row[2]} {row[7]}")
}

// Pastes the download of a weapon that's named "Lucky", with `name` typed in that cell.
fn name_read(name: Str) -> Text? {
  var rows = cells_of(draft_of("1", none, weapon(`"Lucky"`, 5)))
  rows[1][Int(Column.name)] = name
  read(pasted(rows, :no_cell, "\n")).rows[0].filled(:name)
}

test "quotes around the whole of a changed cell come off, and any others stay" {
  expect [`"Lucky"`, "Lucky", `"Luckier"`, `"""Luckier"""`, `"Lucky" II`, `28"`].map(name_read)
    == [`"Lucky"`, "Lucky", "Luckier", `"Luckier"`, `"Lucky" II`, `28"`].map(it => some(Text(it)))
}

test "a paste whose quotes or tabs leave its cells in doubt is refused, with advice" {
  rows = each(
    "weapon\tAxe\t\"Too weak\t\nweapon\tBow\t28\"\t",
    "weapon\tAxe\t\t\"Ask Eli\nweapon\tBow\t\t28\"",
    "weapon\tAxe\t\"Too weak\t",
    "weapon\tAxe\tToo\tweak\tby far",
  )
  found = read("kind\tname\treason\tnotes\n{rows}")
  [problem] = found.problems else panic("there's one")
  expect found.rows.is_empty() and problem.row == 2 and problem.message.contains("choose the file")
}

// ## Apostrophes

const starts: List<Str> = ["'", "45", "007", "true", "=", "-", " ", "Colt"]

test "a leading apostrophe comes off a typed cell just if a download would have added it" {
  typed = "'{each(starts)}{each(starts)}{each("", " Colt", "7")}".trim()
  var draft = draft_of("1", none, weapon("Axe", 1))
  draft.edits["1"].reason = typed[1..]
  is_added = cells_of(draft)[1][6] == typed
  due = if is_added { typed[1..] } else { typed }
  expect names("kind,name,reason\nweapon,{typed},{typed}") == ["2 {due}/{due}"]
}

test "a download's apostrophes still come off a cell that has been added to" {
  expect names("kind,name,reason\nweapon,''45 Colt II,\"'- one\n'- two\n- three\"")
    == ["2 '45 Colt II/- one\n- two\n- three"]
}

test "an untouched name keeps its own apostrophe if the spreadsheet has hidden the download's" {
  draft = draft_of("1", none, weapon("'007", 5))
  text = pasted(cells_of(draft), :no_cell, "\n").replace("''007", "'007")
  expect reads_back(read(text).rows[0], draft)
}

test "any text is read or refused" (text: Text) {
  found = read("{each("kind,name,ref", "kind\tname\tref")}\n{text}")
  expect found.rows.all(row => row.number >= 2)
}
