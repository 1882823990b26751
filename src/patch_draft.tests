import ../share/game_helpers { creature, game, weapon }
import ./state_helpers { draft_of }

test "an edit changes its entry, and leaves the rest" {
  current = game([weapon("Sword", 12), creature("Troll", 30, 2)])
  contents = draft_of("Sword", weapon("Sword", 12), weapon("Sword", 11)).contents(current)
  expect contents.roster == game([weapon("Sword", 11), creature("Troll", 30, 2)])
  expect contents.reasons.get("Sword") == "Because."
}

test "an entry can be added or retired" {
  current = game([weapon("Sword", 12)])
  expect draft_of("Axe", none, weapon("Axe", 9)).contents(current).roster
    == game([weapon("Sword", 12), weapon("Axe", 9)])
  expect draft_of("Sword", weapon("Sword", 12), none).contents(current).roster == game([])
}

test "an edit to a troll's armor keeps the health that another patch gave it" {
  draft = draft_of("Troll", creature("Troll", 30, 2), creature("Troll", 30, 5))
  current = game([creature("Troll", 44, 3)])
  expect draft.contents(current).roster == game([creature("Troll", 44, 5)])
}

test "a new name keeps the damage that another patch gave the weapon" {
  draft = draft_of("Sword", weapon("Sword", 12), weapon("Saber", 12))
  expect draft.contents(game([weapon("Sword", 9)])).roster.get("Sword") == weapon("Saber", 9)
}

test "an edit is dropped, with its reason, if another patch has made it or retired its entry" {
  draft = draft_of("Sword", weapon("Sword", 12), weapon("Sword", 11))
  current = each(game([]), game([weapon("Sword", 11)]))
  contents = draft.contents(current)
  expect contents.roster == current and contents.reasons.is_empty()
}

test "a rename by a stray space that an older build saved still opens as it did" {
  draft = draft_of("Sword", weapon("Sword", 12), weapon("Sword ", 12))
  expect draft.contents(game([weapon("Sword", 9)])).roster.get("Sword") == weapon("Sword ", 9)
}
