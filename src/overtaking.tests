import ../share/game_helpers { creature, weapon }
import ./state_helpers { draft_of, state_after }

test "only the patches up to a draft's base overtake it, even for an edit that has no number" {
  var draft = draft_of("Troll", creature("Troll", 30, 2), creature("Troll", 30, 5))
  if each(false, true) { draft.edits["Troll"].made_on = none }
  db = state_after([[creature("Troll", 30, 2)], [creature("Troll", 44, 3)]])
  expect warnings(db, draft, 2) == ["Troll"]
  expect warnings(db, draft, 1).is_empty()
}

test "there's no warning if another patch has made the edit too, or retired its entry" {
  draft = draft_of("Sword", weapon("Sword", 12), weapon("Sword", 11))
  db = state_after([[weapon("Sword", 12)], each([], [weapon("Sword", 11)])])
  expect warnings(db, draft, 2).is_empty()
}
