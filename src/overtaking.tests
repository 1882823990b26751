import ../share/notes { creature, game, weapon }
import ./patch_draft { Contents, Heading, draft_of }
import ./state { Patch }

// Each list has the whole game after a patch. `draft_of` makes its edit on the first.
pub fn released(games: [List<Entry>]) -> State {
  var db = State {}
  for i, entries in games {
    contents = Contents { heading: Heading { title: "Patch" }, roster: game(entries) }
    db.patches.insert(i + 1, Patch { contents, draft_id: "{i}", released_at: Moment.epoch() })
  }

  db
}

test "only the patches up to a draft's base overtake it, even for an edit that has no number" {
  var draft = draft_of("Troll", creature("Troll", 30, 2), creature("Troll", 30, 5))
  if each(false, true) { draft.edits["Troll"].made_on = none }
  db = released([[creature("Troll", 30, 2)], [creature("Troll", 44, 3)]])
  expect warnings(db, draft, 2) == ["Troll"]
  expect warnings(db, draft, 1).is_empty()
}

test "there's no warning if another patch has made the edit too, or retired its entry" {
  draft = draft_of("Sword", weapon("Sword", 12), weapon("Sword", 11))
  db = released([[weapon("Sword", 12)], each([], [weapon("Sword", 11)])])
  expect warnings(db, draft, 2).is_empty()
}
