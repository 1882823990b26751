// The words and colors for changes. Green is good news for a player, and red is bad.
import locale
import ../../share/changes { Change }
import ../../share/combat { Outcome, shift }
import ../../share/notes { Matchup }
import ../../share/roster { Stat }

pub fn outcome_text(outcome: Outcome) -> Text {
  match outcome {
    :hits(1) => "1 hit"
    :hits(count) => "{count.with_commas()} hits"
    :cannot_win => "can't win"
    :no_fight => "no fight"
  }
}

// Says what the opponent had to do with a changed matchup, if anything.
pub fn cause_text(matchup: Matchup) -> Text? {
  name = matchup.opponent_name
  match (matchup.cause, shift(matchup.before, matchup.after)) {
    (:opponents_edit, :begins) => "{name} is new"
    (:opponents_edit, :ends) => "{name} is retired"
    (:opponents_edit, _) => "Caused by the edit to {name}"
    (:both_edits, :easier | :harder) => "Together with the edit to {name}"
    else => none
  }
}

// Says how many of the matchups that are folded away have gone to or from "can't win", if any have.
pub fn folded_text(folded: [Matchup]) -> Text? {
  lost = folded.count(it => it.before is :hits(_) and it.after is :cannot_win)
  won = folded.count(it => it.before is :cannot_win and it.after is :hits(_))
  (is_lost, is_won) = ("can't be won any more", "can now be won")
  if lost > 0 and won > 0 {
    return "Of the {folded.size} others, {lost} {is_lost} and {won} {is_won}."
  }

  if lost + won == 0 { return none }

  which = if folded.size == 1 { "The 1 other" } else { "{lost + won} of the {folded.size} others" }
  "{which} {if lost > 0 { is_lost } else { is_won }}."
}

pub fn day_of(moment: Moment) -> Text {
  if locale.local_date(moment) is some(day) { locale.date(day) } else { "" }
}

// As in "+3" or "−1".
pub fn signed(difference: Int) -> Text {
  "{if difference < 0 { "−" } else { "+" }}{difference.abs().with_commas()}"
}

pub table Verdict | title: Str   | tone: Literal {
  untouched       | "Not edited" | "muted"
  added           | "New"        | "hue-1"
  retired         | "Retired"    | "muted"
  renamed         | "Renamed"    | "muted"
  stronger        | "Stronger"   | "success"
  weaker          | "Weaker"     | "danger"
  tougher         | "Tougher"    | "danger"
  softer          | "Softer"     | "success"
  reworked        | "Reworked"   | "warning"
}

// Sums up an edit in a word.
pub fn verdict(change: Change) -> Verdict {
  // An edit is only called good or bad news if all of its numbers are.
  spec has_new_numbers = change.before?.stats != change.after?.stats
  claim (result is :stronger | :softer)
    == (has_new_numbers and combat.favors_players(change.before, change.after))
  claim (result is :weaker | :tougher)
    == (has_new_numbers and combat.favors_players(change.after, change.before))

  if not change.is_edit() { return :untouched }
  if change.before is none { return :added }
  if change.after is none { return :retired }

  steps = Stat.all.filter_map(stat => step(change, stat))
  match (steps.any(it => it > 0), steps.any(it => it < 0), change.kind()) {
    (false, false, _) => :renamed
    (true, true, _) => :reworked
    (true, false, :weapon) => :stronger
    (false, true, :weapon) => :weaker
    (true, false, :creature) => :tougher
    (false, true, :creature) => :softer
  }
}

// How far a number has moved, if it's there both before and after.
pub fn step(change: Change, stat: Stat) -> Int? {
  (was, now) = (try change.before?.number(stat), try change.after?.number(stat))
  now - was
}
