// Writes the patch notes, by comparing every weapon with every creature in two versions of the
// game.
import ./changes { Change }
import ./combat { Outcome, outcome, shift }
import ./roster { Points, Roster }
import ./rulebook

// Whose edit changed a matchup.
pub type Cause = own_edit | opponents_edit | both_edits

// A matchup that has changed, as one of its two sides sees it.
pub data Matchup {
  key opponent_id: Text,
  opponent_name: Text,
  before: Outcome,
  after: Outcome,
  cause: Cause,
}

// An edit, and the changes in matchups that it caused.
pub data Note { change: Change, matchups: List<Matchup> }

// The notes for a patch that takes the game from `before` to `after`.
pub fn between(before: Roster, after: Roster) -> List<Note> {
  // Every entry that differs has a note, with its true numbers, and no other entry has one.
  claim every id: Text {
    if before.get(id) != after.get(id) {
      any note in result { note.change.id == id }
    }
  }

  claim every note in result {
    note.change.before == before.get(note.change.id)
      and note.change.after == after.get(note.change.id)
      and note.change.before != note.change.after
  }

  // Every matchup whose hits differ is listed, under one side or the other.
  claim every one: Text {
    every other: Text {
      if outcome_in(before, one, other) != outcome_in(after, one, other) {
        lists(result, one, other) or lists(result, other, one)
      }
    }
  }

  // Whatever is listed has its true hits, and they differ.
  claim every note in result {
    every matchup in note.matchups {
      matchup.before == outcome_in(before, note.change.id, matchup.opponent_id)
        and matchup.after == outcome_in(after, note.change.id, matchup.opponent_id)
        and matchup.before != matchup.after
    }
  }

  // A matchup is under just the edits that pushed it, with its cause and its opponent's name.
  claim every note in result {
    every matchup in note.matchups {
      opponent = rulebook.change_to(matchup.opponent_id, before, after)
      rulebook.pushed(note.change, opponent) and rulebook.line(note.change, opponent) == matchup
    }
  }

  claim every note in result {
    every opponent_id: Text {
      opponent = rulebook.change_to(opponent_id, before, after)
      if rulebook.pushed(note.change, opponent)
          and rulebook.line(note.change, opponent) is some(due) {
        note.matchups.has(due)
      }
    }
  }

  // No entry has two notes, and no note lists a matchup twice.
  claim result.all_distinct(note => note.change.id)
  claim every note in result { note.matchups.all_distinct(it => it.opponent_id) }

  claim every note in result { rulebook.is_ranked(note.matchups) }

  everything = changes.lineup(before, after)
  everything.filter(change => change.is_edit()).map(change => note_on(change, everything))
}

spec fn outcome_in(roster: Roster, one: Str, other: Str) -> Outcome {
  outcome(roster.get(one), roster.get(other))
}

spec fn lists(notes: [Note], id: Str, opponent_id: Str) -> Bool {
  any note in notes {
    note.change.id == id and any matchup in note.matchups { matchup.opponent_id == opponent_id }
  }
}

pub fn note_on(change: Change, everything: [Change]) -> Note {
  claim result.change == change and rulebook.is_ranked(result.matchups)
  claim every opponent in everything {
    if has_moved(change, opponent) and is_cause(change, opponent) {
      any it in result.matchups { it.opponent_id == opponent.id }
    }
  }

  claim every it in result.matchups {
    any opponent in everything {
      has_moved(change, opponent) and is_cause(change, opponent) and it == matchup(change, opponent)
    }
  }

  claim if everything.all_distinct(opponent => opponent.id) {
    result.matchups.all_distinct(it => it.opponent_id)
  }

  caused = changed_matchups(change, everything).filter(it => it.cause is not :opponents_edit)
  Note { change, matchups: caused }
}

// All of an entry's matchups that have changed, whoever was edited, from the biggest change down.
// Ties stay in the order of `opponents`, which a lineup has by name.
pub fn changed_matchups(own: Change, opponents: [Change]) -> List<Matchup> {
  claim every opponent in opponents {
    if rulebook.line(own, opponent) is some(due) { result.has(due) }
  }

  claim every it in result {
    any opponent in opponents { rulebook.line(own, opponent) == it }
  }

  claim if opponents.all_distinct(opponent => opponent.id) {
    result.all_distinct(it => it.opponent_id)
  }

  claim rulebook.is_ranked(result)

  moved = opponents.filter(opponent => has_moved(own, opponent))
  prove if opponents.all_distinct(opponent => opponent.id) { moved.all_distinct(it => it.id) }
  var listed = moved.map(opponent => matchup(own, opponent))
  listed.sort_with(is_bigger)
  listed
}

fn is_bigger(one: Matchup, other: Matchup) -> Bool {
  claim result == rulebook.outranks(one, other)

  (ours, theirs) = (one.size(), other.size())
  ours.top * theirs.bottom > theirs.top * ours.bottom
}

// These are compared by cross-multiplying, so that nothing is rounded.
data Fraction { top: Points, bottom: Points }

// A fight that begins or ends counts as zero, and a change to or from "can't win" as infinite.
fn Matchup.size(self) -> Fraction {
  match (@before, @after) {
    (:no_fight, _) | (_, :no_fight) => Fraction { top: 0, bottom: 1 }
    (:cannot_win, _) | (_, :cannot_win) => Fraction { top: 1, bottom: 0 }
    (:hits(was), :hits(now)) => Fraction { top: max(was, now), bottom: min(was, now) }
  }
}

fn has_moved(own: Change, opponent: Change) -> Bool {
  outcome(own.before, opponent.before) != outcome(own.after, opponent.after)
}

fn matchup(own: Change, opponent: Change) -> Matchup {
  claim rulebook.line(own, opponent) == if has_moved(own, opponent) { some(result) } else { none }

  Matchup {
    opponent_id: opponent.id,
    opponent_name: opponent.name(),
    before: outcome(own.before, opponent.before),
    after: outcome(own.after, opponent.after),
    cause: match (is_cause(own, opponent), is_cause(opponent, own)) {
      (true, true) => :both_edits
      (true, false) => :own_edit
      (false, _) => :opponents_edit
    },
  }
}

// An edit is a cause if it pushes the matchup the way that it went, either alone or on top of the
// opponent's edit. So a stronger sword is never blamed for a longer fight.
fn is_cause(own: Change, opponent: Change) -> Bool {
  claim result == rulebook.pushed(own, opponent)

  if own.before?.kind() != own.after?.kind() { return true }

  (before, after) = (outcome(own.before, opponent.before), outcome(own.after, opponent.after))
  alone = shift(before, outcome(own.after, opponent.before))
  on_top = shift(outcome(own.before, opponent.after), after)
  overall = shift(before, after)
  overall is :easier | :harder and (alone == overall or on_top == overall)
}

// A matchup that has changed always has a cause, and only an edit is ever one.
pub proof fn every_move_has_a_cause(one: Change, other: Change) {
  claim if has_moved(one, other) { is_cause(one, other) or is_cause(other, one) }
  claim if is_cause(one, other) { one.is_edit() }
}

// Players would stop trusting notes that blamed a stronger weapon or a softer creature for a harder
// fight.
pub proof fn a_favor_is_never_blamed(own: Change, opponent: Change) {
  require combat.favors_players(own.before, own.after)

  spec shown = matchup(own, opponent)
  claim shown.cause is :opponents_edit or shift(shown.before, shown.after) is :easier

  combat.a_favor_never_hurts(own.before, own.after, opponent.before)
  combat.a_favor_never_hurts(own.before, own.after, opponent.after)
}

// Nor does a weaker weapon or a tougher creature get the credit for an easier fight.
pub proof fn a_nerf_is_never_thanked(own: Change, opponent: Change) {
  require combat.favors_players(own.after, own.before)

  spec shown = matchup(own, opponent)
  claim shown.cause is :opponents_edit or shift(shown.before, shown.after) is :harder

  combat.a_favor_never_hurts(own.after, own.before, opponent.before)
  combat.a_favor_never_hurts(own.after, own.before, opponent.after)
}

// A new name alone is never a cause.
pub proof fn only_numbers_are_causes(own: Change, opponent: Change) {
  claim if own.before?.stats == own.after?.stats { not is_cause(own, opponent) }
}

// Players come to find out which fights they can't win any more, so no change in a number of hits,
// and no new fight, pushes one of those down the list.
pub proof fn a_lost_fight_is_never_buried(own: Change, opponents: [Change]) {
  spec listed = changed_matchups(own, opponents)
  claim every at, lost in listed {
    if lost.before is :hits(_) and lost.after is :cannot_win {
      every above in listed[..at] {
        (above.before, above.after) is (:hits(_), :cannot_win) | (:cannot_win, :hits(_))
      }
    }
  }
}

// A weapon's page and a creature's never tell different stories about the fight between them.
pub proof fn both_sides_agree(one: Change, other: Change) {
  spec (ours, theirs) = (matchup(one, other), matchup(other, one))
  claim ours.before == theirs.before and ours.after == theirs.after
  claim if has_moved(one, other) {
    (ours.cause, theirs.cause) is (:own_edit, :opponents_edit)
      | (:opponents_edit, :own_edit)
      | (:both_edits, :both_edits)
  }
}
