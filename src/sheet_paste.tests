import ../share/game_helpers { weapon }
import ../share/sheet { Column, cell }
import ./edits
import ./patch_draft { PatchDraft }
import ./sheet_cells { parts }
import ./sheet_helpers { Pick, awkward, cells_of, names_and_reasons }
import ./sheet_reader
import ./state_helpers { draft_of, empty_draft }

// ## A pasted download

// A cell that often has quotes at its ends, where they can be taken for CSV's.
data Wording { is_opened: Bool, picks: [Pick?; 4], is_closed: Bool }

fn Wording.text(self) -> Text {
  [a, b, c, d] =
    @picks.map(pick => pick.map(it => awkward[it]) else "") else panic("there are four")
  "{if @is_opened { "\"" } else { "" }}{a}{b}x{c}{d}{if @is_closed { "\"" } else { "" }}"
}

// Which cells get quotes around them. Excel copies the second way, and saves text the third.
type Quoting = no_cell | breaks_and_tabs | quotes_too | every_cell

fn pasted(rows: [List<Text>], quoting: Quoting, line_end: Str) -> Text {
  rows
    .map(
      row => row
        .map(text => {
          has_break = text.bytes.any(byte => byte is '\t' | '\r' | '\n')
          is_quoted = match quoting {
            :no_cell => false
            :breaks_and_tabs => has_break
            :quotes_too => has_break or text.has('"')
            :every_cell => true
          }

          if is_quoted { "\"{text.replace("\"", "\"\"")}\"" } else { Text(text) }
        })
        .join("\t")
    )
    .join(line_end)
}

// Each pair has a new weapon's name and reason.
fn draft_with(wordings: [(Wording, Wording)]) -> PatchDraft {
  var draft = empty_draft()
  for i, (name, reason) in wordings {
    draft.propose("{i}", none, weapon(name.text(), 5), reason.text(), 1)
  }

  draft
}

// Whether the row has what the draft has for its ref's entry, apart from a 6 in the `changed` cell.
fn reads_back(row: Row, draft: PatchDraft, changed: Column? = none) -> Bool {
  plan = edits.draft_entry(draft, Map(), row.ref?.id else "")?.plan else return false
  parts.all(it => row.cells.get(it) == if it == changed { "6" } else { cell(plan, it) })
}

test "a pasted download reads back cell for cell, whatever else in a row has changed" (
  wordings: [(Wording, Wording); 3],
  changed: Column?,
) {
  (draft, quoting, line_end) = (draft_with(wordings), each(Quoting.all), each("\n", "\r\n"))
  var rows = cells_of(draft)
  if changed is some(column) and column is not :ref {
    for edit row in rows[1..] { row[Int(column)] = "6" }
  }

  found = sheet_reader.read(pasted(rows, quoting, line_end))
  expect found.problems.is_empty() and found.rows.map(row => row.number) == [2, 3, 4]
  expect found.rows.all(row => reads_back(row, draft, changed: changed))
}

test "a paste keeps the quotes around a cell's own tab" {
  draft = draft_of("1", none, weapon("\"a\tb\"", 5))
  expect reads_back(sheet_reader.read(pasted(cells_of(draft), :no_cell, "\n")).rows[0], draft)
}

test "a row's untouched cells get CSV's quotes, and a changed one is left as it is" {
  var draft = draft_of("1", none, weapon(`"Lucky"`, 5))
  draft.edits["1"].reason = "\"Too\tsafe\""
  text = pasted(cells_of(draft), :no_cell, "\n")
  expect requoted(text).replace("\t", "|").contains(`weapon|"""Lucky"""|5|||no|"""Too|safe"""|`)
  expect requoted(text.replace("Lucky", "Luckier"))
    .replace("\t", "|")
    .contains(`weapon|"Luckier"|5|||no|"""Too|safe"""|`)
}

test "Excel's copy of a download reads back with its columns in any order" (
  wordings: [(Wording, Wording); 3],
  ranks: [u8; 8],
) {
  (draft, order) = (draft_with(wordings), Column.all.sorted_by(column => ranks[Int(column)]))
  rows = cells_of(draft).map(row => order.map(it => row[Int(it)]))
  found = sheet_reader.read(pasted(rows, :breaks_and_tabs, "\r\n"))
  expect found.rows.size == 3 and found.rows.all(row => reads_back(row, draft))
}

test "quotes that are typed in a paste's reasons never give one row's cells to another" (
  wordings: [(Wording, Wording); 3],
  typed: [Wording?; 3],
) {
  var rows = cells_of(draft_with(wordings))
  for i, wording in typed {
    rows[i + 1][Int(Column.damage)] = "{i}"
    if wording is some(reason) { rows[i + 1][Int(Column.reason)] = reason.text() }
  }

  // Without refs, the names' quotes would be in doubt too.
  if each(false, true) {
    for edit row in rows[1..] { (row[Int(Column.name)], row[Int(Column.ref)]) = ("Axe", "") }
  }

  found = sheet_reader.read(pasted(rows, :breaks_and_tabs, "\n"))
  expect found.problems.any(it => it.message.contains("choose the file"))
    or found.rows.map(row => "{row.filled(:damage) else ""} {row.ref?.text() else ""}")
      == rows[1..].map(row => "{row[2]} {row[7]}")
}

test "an untouched name keeps its own apostrophe if the spreadsheet has hidden the download's" {
  draft = draft_of("1", none, weapon("'007", 5))
  text = pasted(cells_of(draft), :no_cell, "\n").replace("''007", "'007")
  expect reads_back(sheet_reader.read(text).rows[0], draft)
}

// ## Cells that were changed or typed

// Pastes the download of a weapon that's named "Lucky", with `name` typed in that cell.
fn name_read(name: Str) -> Text? {
  var rows = cells_of(draft_of("1", none, weapon(`"Lucky"`, 5)))
  rows[1][Int(Column.name)] = name
  sheet_reader.read(pasted(rows, :no_cell, "\n")).rows[0].filled(:name)
}

test "quotes around the whole of a changed cell come off, and any others stay" {
  expect [`"Lucky"`, "Lucky", `"Luckier"`, `"""Luckier"""`, `"Lucky" II`, `28"`].map(name_read)
    == [`"Lucky"`, "Lucky", "Luckier", `"Luckier"`, `"Lucky" II`, `28"`].map(it => some(Text(it)))
}

test "a paste whose quotes or tabs leave its cells in doubt is refused, with advice" {
  rows = each(
    "weapon\tAxe\t\"Too weak\t\nweapon\tBow\t28\"\t",
    "weapon\tAxe\t\t\"Ask Eli\nweapon\tBow\t\t28\"",
    "weapon\tAxe\t\"Too weak\t",
    "weapon\tAxe\tToo\tweak\tby far",
  )
  found = sheet_reader.read("kind\tname\treason\tnotes\n{rows}")
  [problem] = found.problems else panic("there's one")
  expect found.rows.is_empty() and problem.row == 2 and problem.message.contains("choose the file")
}

test "cells that Excel has copied keep their own quotes" {
  expect names_and_reasons("kind\tname\nweapon\tÉpée, \"the Thin\"\nweapon\t\"Chef\" knife")
    == ["2 Épée, \"the Thin\"/", "3 \"Chef\" knife/"]
}
