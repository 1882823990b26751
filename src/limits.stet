// How large a game can be. A patch's notes are sent whole, and grow with weapons times creatures.
import calls
import ../share/roster { Kind, Roster }
import ./rules

fn count(game: Roster, kind: Kind) -> Int { game.count((_, entry) => entry.kind() == kind) }

// A game that's already larger may stay at its size, so that it can still be patched.
fn limit(kind: Kind, current: Roster) -> Int {
  max(if kind is :weapon { 200 } else { 400 }, count(current, kind))
}

// `next` is the draft's game with the new entry in it.
pub fn check_room(kind: Kind, current: Roster, next: Roster) {
  claim succeeds == rules.is_within_limit(kind, current, next)

  most = limit(kind, current)
  if count(next, kind) > most {
    fail calls.invalid(
      "This game can have at most {most.with_commas()} {kind.name}s, not counting retired ones."
    )
  }
}

// Says how far over its limits a draft would take the game, or returns none if it wouldn't.
pub fn why_too_large(current: Roster, next: Roster) -> Text? {
  claim (result is none) == every kind: Kind { rules.is_within_limit(kind, current, next) }

  parts = Kind.all.filter_map(kind => excess(kind, current, next))
  if parts.is_empty() { return none }
  "This draft is {parts.join(" and ")}, so it can't be released."
}

fn excess(kind: Kind, current: Roster, next: Roster) -> Text? {
  most = limit(kind, current)
  extra = count(next, kind) - most
  if extra <= 0 { return none }
  "{extra.with_noun(kind.name, "{kind.name}s")} over the limit of {most.with_commas()}"
}
