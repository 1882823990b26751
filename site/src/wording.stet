// The words and colors for changes. Green is good news for a player, and red is bad.
import ../../share/changes { Change }
import ../../share/combat { Outcome }
import ../../share/roster { Stat }

pub fn outcome_text(outcome: Outcome) -> Text {
  match outcome {
    :hits(1) => "1 hit"
    :hits(count) => "{count.with_commas()} hits"
    :cannot_win => "can't win"
    :no_fight => "no fight"
  }
}

// As in "+3" or "−1".
pub fn signed(difference: Int) -> Text {
  "{if difference < 0 { "−" } else { "+" }}{difference.abs().with_commas()}"
}

pub table Verdict | title: Str | tone: Literal {
  added           | "New"      | "hue-1"
  retired         | "Retired"  | "muted"
  renamed         | "Renamed"  | "muted"
  stronger        | "Stronger" | "success"
  weaker          | "Weaker"   | "danger"
  tougher         | "Tougher"  | "danger"
  softer          | "Softer"   | "success"
  reworked        | "Reworked" | "warning"
}

// Sums up an edit in a word.
pub fn verdict(change: Change) -> Verdict {
  if change.before is none { return :added }
  if change.after is none { return :retired }

  steps = Stat.all.filter_map(stat => step(change, stat))
  match (steps.any(it => it > 0), steps.any(it => it < 0), change.kind()) {
    (false, false, _) => :renamed
    (true, true, _) => :reworked
    (true, false, :weapon) => :stronger
    (false, true, :weapon) => :weaker
    (true, false, :creature) => :tougher
    (false, true, :creature) => :softer
  }
}

// How far a number has moved, if it's there both before and after.
pub fn step(change: Change, stat: Stat) -> Int? {
  (was, now) = (try change.before?.number(stat), try change.after?.number(stat))
  now - was
}
