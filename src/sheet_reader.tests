import ../share/game_helpers { weapon }
import ../share/plans { Plan }
import ../share/sheet { cell }
import ./sheet_cells { Ref, parts }
import ./sheet_helpers { Pick, awkward, cells_of, names_and_reasons, place_of }
import ./sheet_writer
import ./state_helpers { draft_of }

fn places_in(text: Str) -> List<Text> { read(text).problems.map(place_of) }

test "columns are found in any order and case, with any separator and line ending" {
  (gap, end, start) = (each(",", ";", "\t"), each("\n", "\r\n", "\r"), each("", "\u{feff}"))
  text = [
    `"Reason"| NAME |Owner|kind`,
    `"a, b; c"|Sword|me|weapon`,
    "",
    "|||",
    "||a note|",
    "|Axe",
  ].join(end).replace("|", gap)
  expect names_and_reasons("{start}{text}") == ["2 Sword/a, b; c", "6 Axe/"]
  expect read("{start}{text}").ignored == ["Owner"]
}

test "the header decides the separator, whatever is in the other cells" {
  expect names_and_reasons("kind;name;a, b, c, d\nweapon;1,2,3,4;x") == ["2 1,2,3,4/"]
}

test "a column with no heading is named by its place, if it has anything in it" {
  expect read("kind,,name,,Notes\nweapon,,Axe,x,\nweapon,,Bow,y,,,").ignored
    == ["Notes", "column 4"]
}

test "what can't be read is a problem at its row, which a cell of two lines doesn't move" {
  start = "kind,name,reason,ref\nweapon,Axe,\"one\ntwo\",\n\n"
  expect places_in("{start}weapon,\"Bow,,\nweapon,Club,,") == ["4 -"]
  expect places_in("{start}weapon,Bow,too,safe,indeed\nweapon,Club,,weapon_1") == ["4 -", "5 ref"]
  expect places_in("") == ["- -"] and places_in(" \n,,\n") == ["- -"]
  expect places_in("Sword,12") == ["1 kind", "1 name"]
  expect places_in("kind,name,Damage,damage,x,x\nweapon,Axe,1,2") == ["1 damage"]
}

test "a sheet can have 5,000 rows and 5 MB, and no more" {
  set_time_limit(2m)
  rows = "kind,name\n{"weapon,Axe\n,\n".repeat(5_000)}"
  expect read(rows).rows.size == 5_000
  expect read("{rows}weapon,Bow").problems
    == [Problem { message: "A sheet can have at most 5,000 rows." }]
  bytes = "kind,name,notes\nweapon,Axe,".pad_end(5_000_000, 'x')
  expect read(bytes).rows.size == 1
  expect read("{bytes}x").problems == [Problem { message: "A sheet can be at most 5 MB." }]
}

test "a download reads back cell for cell" (plan: Plan, picks: [Pick; 5], is_awkward: Bool) {
  var (entry, reason) = (copy plan.entry, copy plan.reason)
  if is_awkward {
    reason = picks.map(pick => awkward[pick]).join("")
    entry.name = "{reason}1"
  }

  var draft = draft_of("1", none, entry)
  draft.edits["1"].reason = reason
  found = read(sheet_writer.of_draft(draft, Map()))
  [row] = found.rows else panic("there's one entry")
  due = Plan { entry, reason }
  expect row.ref == Ref("1", due) and parts.all(it => row.cells.get(it) == cell(due, it))
}

// ## Apostrophes

const starts: List<Str> = ["'", "45", "007", "true", "=", "-", " ", "Colt"]

test "a leading apostrophe comes off a typed cell just if a download would have added it" {
  typed = "'{each(starts)}{each(starts)}{each("", " Colt", "7")}".trim()
  var draft = draft_of("1", none, weapon("Axe", 1))
  draft.edits["1"].reason = typed[1..]
  is_added = cells_of(draft)[1][6] == typed
  due = if is_added { typed[1..] } else { typed }
  expect names_and_reasons("kind,name,reason\nweapon,{typed},{typed}") == ["2 {due}/{due}"]
}

test "a download's apostrophes still come off a cell that has been added to" {
  expect names_and_reasons("kind,name,reason\nweapon,''45 Colt II,\"'- one\n'- two\n- three\"")
    == ["2 '45 Colt II/- one\n- two\n- three"]
}

test "any text is read or refused" (text: Text) {
  found = read("{each("kind,name,ref", "kind\tname\tref")}\n{text}")
  expect found.rows.all(row => row.number >= 2)
}
