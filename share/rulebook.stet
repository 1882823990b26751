// What the notes have to say about two versions of the game, from NOTES.md's rules 1 to 4 and 17.
// This is only for proofs, and calls none of the code that it judges.
//
// Notes aren't saved, so this is also all that keeps a released patch saying what it said. If a
// change to the arithmetic or the causes is refused, don't edit this to match. Save with each patch
// which rules it came out under, and keep these for the patches that are already out.
import ./changes { Change }
import ./combat { Outcome }
import ./notes { Cause, Matchup }
import ./roster { Entry, Health, Points, Roster }

// Armor comes off every hit, and a part of a hit counts as a whole one.
spec fn duel(damage: Points, health: Health, armor: Points) -> Outcome {
  if damage <= armor { :cannot_win } else { :hits((health - 1) / (damage - armor) + 1) }
}

pub spec fn result_of(one: Entry?, other: Entry?) -> Outcome {
  match (one?.stats, other?.stats) {
    (some(:weapon(weapon)), some(:creature(creature)))
      | (some(:creature(creature)), some(:weapon(weapon))) =>
        duel(weapon.damage, creature.health, creature.armor)
    else => :no_fight
  }
}

// A fight that can't be won is harder than any that can.
spec fn is_harder(one: Outcome, other: Outcome) -> Bool {
  match (one, other) {
    (:hits(more), :hits(fewer)) => more > fewer
    (:cannot_win, :hits(_)) => true
    else => false
  }
}

// Whether an entry joins the game or leaves it, as a weapon or as a creature.
spec fn comes_or_goes(change: Change) -> Bool {
  match (change.before?.stats, change.after?.stats) {
    (none, none) | (some(:weapon(_)), some(:weapon(_))) => false
    (some(:creature(_)), some(:creature(_))) => false
    else => true
  }
}

// Whether `own`'s edit pushed the matchup the way that it went, alone or on top of the other edit.
pub spec fn pushed(own: Change, opponent: Change) -> Bool {
  (neither, both) = (result_of(own.before, opponent.before), result_of(own.after, opponent.after))
  only_own = result_of(own.after, opponent.before)
  only_theirs = result_of(own.before, opponent.after)
  comes_or_goes(own)
    or (is_harder(both, neither) and (is_harder(only_own, neither) or is_harder(both, only_theirs)))
    or (is_harder(neither, both) and (is_harder(neither, only_own) or is_harder(only_theirs, both)))
}

// The matchup as `own` sees it, or none if its hits haven't changed.
pub spec fn line(own: Change, opponent: Change) -> Matchup? {
  (before, after) = (result_of(own.before, opponent.before), result_of(own.after, opponent.after))
  if before == after { return none }

  // An opponent goes by its new name, or by its last one if it's retired.
  opponent_name = opponent.after?.name else opponent.before?.name else ""
  cause: Cause = if not pushed(own, opponent) {
    :opponents_edit
  } else if pushed(opponent, own) {
    :both_edits
  } else {
    :own_edit
  }

  Matchup { opponent_id: opponent.id, opponent_name, before, after, cause }
}

pub spec fn change_to(id: Str, before: Roster, after: Roster) -> Change {
  Change { id, before: before.get(id), after: after.get(id) }
}

// ## The order of a list

// 1 is for a change to or from "can't win", 2 for one between numbers of hits, and 3 for a fight
// that begins or ends.
spec fn group(matchup: Matchup) -> Int {
  match (matchup.before, matchup.after) {
    (:hits(_), :hits(_)) => 2
    (:cannot_win, :hits(_) | :cannot_win) | (:hits(_), :cannot_win) => 1
    else => 3
  }
}

pub spec fn outranks(one: Matchup, other: Matchup) -> Bool {
  match (one.before, one.after, other.before, other.after) {
    (:hits(a), :hits(b), :hits(c), :hits(d)) => max(a, b) * min(c, d) > max(c, d) * min(a, b)
    else => group(one) < group(other)
  }
}

// No matchup is listed above a bigger one.
pub spec fn is_ranked(matchups: [Matchup]) -> Bool {
  every lower in 0..matchups.size {
    every upper in 0..lower { not outranks(matchups[lower], matchups[upper]) }
  }
}
