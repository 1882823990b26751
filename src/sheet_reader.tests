import ./edits { Plan }
import ./patch_draft { draft_of }
import ./sheet_cells { cell, parts }
import ./sheet_writer

// As in "3 damage", with a dash for whichever the problem doesn't have.
pub fn place_of(problem: Problem) -> Text {
  "{problem.row.map(row => "{row}") else "-"} {problem.column?.name else "-"}"
}

fn places(text: Str) -> List<Text> { read(text).problems.map(place_of) }

// Each row's number, and then its name and its reason.
fn names(text: Str) -> List<Text> {
  found = read(text)
  expect found.problems.is_empty()
  found.rows.map(row => "{row.number} {row.filled(:name) else ""}/{row.filled(:reason) else ""}")
}

test "columns are found in any order and case, with any separator and line ending" {
  (gap, end, start) = (each(",", ";", "\t"), each("\n", "\r\n", "\r"), each("", "\u{feff}"))
  text = [
    `"Reason"| NAME |Owner|kind`,
    `"a, b; c"|Sword|me|weapon`,
    "",
    "|||",
    "||a note|",
    "|Axe",
  ].join(end).replace("|", gap)
  expect names("{start}{text}") == ["2 Sword/a, b; c", "6 Axe/"]
  expect read("{start}{text}").ignored == ["Owner"]
}

test "the header decides the separator, whatever is in the other cells" {
  expect names("kind;name;a, b, c, d\nweapon;1,2,3,4;x") == ["2 1,2,3,4/"]
}

test "cells that Excel has copied keep their own quotes" {
  expect names("kind\tname\nweapon\tÉpée, \"the Thin\"\nweapon\t\"Chef\" knife")
    == ["2 Épée, \"the Thin\"/", "3 \"Chef\" knife/"]
}

test "a column with no heading is named by its place, if it has anything in it" {
  expect read("kind,,name,,Notes\nweapon,,Axe,x,\nweapon,,Bow,y,,,").ignored
    == ["Notes", "column 4"]
}

test "what can't be read is a problem at its row, which a cell of two lines doesn't move" {
  start = "kind,name,reason,ref\nweapon,Axe,\"one\ntwo\",\n\n"
  expect places("{start}weapon,\"Bow,,\nweapon,Club,,") == ["4 -"]
  expect places("{start}weapon,Bow,too,safe,indeed\nweapon,Club,,weapon_1") == ["4 -", "5 ref"]
  expect places("") == ["- -"] and places(" \n,,\n") == ["- -"]
  expect places("Sword,12") == ["1 kind", "1 name"]
  expect places("kind,name,Damage,damage,x,x\nweapon,Axe,1,2") == ["1 damage"]
}

test "a sheet can have 5,000 rows and 5 MB, and no more" {
  set_time_limit(2m)
  rows = "kind,name\n{"weapon,Axe\n,\n".repeat(5_000)}"
  expect read(rows).rows.size == 5_000
  expect read("{rows}weapon,Bow").problems
    == [Problem { message: "A sheet can have at most 5,000 rows." }]
  bytes = "kind,name,notes\nweapon,Axe,".pad_end(5_000_000, 'x')
  expect read(bytes).rows.size == 1
  expect read("{bytes}x").problems == [Problem { message: "A sheet can be at most 5 MB." }]
}

// What CSV or a spreadsheet treats specially.
const awkward: List<Str> = [
  "'",
  "\"",
  "=",
  "+",
  "-",
  "@",
  ",",
  ";",
  "\t",
  "\n",
  "\r",
  " ",
  "0",
  "7",
  "é",
  "\u{feff}",
  "\\",
]

type Pick = Int where 0 <= it < 17

test "a download reads back cell for cell" (plan: Plan, picks: [Pick; 5], is_awkward: Bool) {
  var (entry, reason) = (copy plan.entry, copy plan.reason)
  if is_awkward {
    reason = picks.map(pick => awkward[pick]).join("")
    entry.name = "{reason}1"
  }

  var draft = draft_of("1", none, entry)
  draft.edits["1"].reason = reason
  found = read(sheet_writer.of_draft(draft, Map()))
  [row] = found.rows else panic("there's one entry")
  due = Plan { entry, reason }
  expect row.ref == Ref("1", due) and parts.all(it => row.cells.get(it) == cell(due, it))
}

test "any text is read or refused" (text: Text) {
  found = read("kind,name,ref\n{text}")
  expect found.rows.all(row => row.number >= 2)
}
