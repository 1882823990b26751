import ../share/game_helpers { creature, weapon }
import ./sheet_writer
import ./state_helpers { draft_of }

const an_id = "0123456789abcdef01"

test "a ref reads back, and remembers each of its cells" (plan: Plan) {
  ref = Ref.read(Ref(an_id, plan).text()) else panic("it's whole")
  expect ref.id == an_id
  for column in parts {
    expect ref.had(column, cell(plan, column)) and ref.had(column, " {cell(plan, column)}\r\n")
    expect not ref.had(column, "{cell(plan, column)}1")
  }
}

test "a ref with any character changed, added or lost is damaged" {
  text = Ref(an_id, Plan { entry: creature("Troll", 30, 2), reason: "Why" }).text()
  for at in 0..text.size {
    (start, rest) = (text[..at], text[at + 1..])
    other = if text[at] == '1' { "2" } else { "1" }
    for damaged in [Text(start), "{start}{rest}", "{start}{other}{rest}", "{start}_{text[at..]}"] {
      expect Ref.read(damaged) is none
    }
  }
}

// Sheets outlive a version of the app. If a mark changed, an untouched one would undo a hotfix.
test "a ref is written as it was in the first sheets" {
  plan = Plan { entry: creature(" E\u{301}lan  Troll", 30, 2), reason: "Too\r\nsoft " }
  expect Ref(an_id, plan).text()
    == "creature_65e658f4225e__30_2_no_47ef0e1e08b8_0123456789abcdef01_d25d524b"
}

test "a name's mark goes by its case, and not by its strays" {
  (name, due) = each(
    ("Great Sword", "a595d86ba006"),
    ("Great\nSword", "a595d86ba006"),
    ("Great\u{2800}Sword", "a595d86ba006"),
    ("Great Sword\u{fffc}", "a595d86ba006"),
    ("GREAT SWORD", "583ab11c18f2"),
  )
  var draft = draft_of(an_id, none, weapon(name, 14))
  draft.edits[an_id].reason = ""
  expect csv.rows(sheet_writer.of_draft(draft, Map()), ',')[1][7]
    .starts_with("weapon_{due}_14___no__")
}
