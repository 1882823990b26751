// An entry's changed matchups, each with its hits before and after.
import ../../share/changes { Change }
import ../../share/combat { Outcome, shift }
import ../../share/notes { Matchup }
import ./wording { outcome_text }

// A new or retired entry has a matchup with everything, which would bury the rest of the notes.
const most_unfolded = 4

// The matchups under one edit, in the kind of list that suits it. A form has nothing to bury.
pub view Matchups(
  change: Change,
  matchups: [Matchup],
  is_linked: Bool = false,
  is_in_form: Bool = false,
) {
  var is_open = false

  if matchups.is_empty() { return }
  if change.is_new_or_retired() {
    folds = not is_in_form and matchups.size > most_unfolded
    if folds {
      <FoldButton is_open={edit @is_open} what="{change.name()}'s {matchups.size} matchups"/>
    }
    if @is_open or not folds { <MatchupList matchups={matchups} is_linked={is_linked}/> }
  } else {
    <BiggestMatchups name={change.name()} matchups={matchups} is_linked={is_linked}/>
  }
}

const most_at_first = 5

// `matchups` has the biggest first, and `name` is whose they are. The button stays above the rest,
// so that hiding hundreds of them doesn't lose the reader's place.
view BiggestMatchups(name: Str, matchups: [Matchup], is_linked: Bool) {
  live others = matchups.size - most_at_first
  var is_open = false

  <div class="biggest">
    <MatchupList matchups={matchups[..min(matchups.size, most_at_first)]} is_linked={is_linked}/>
    if @others > 0 {
      counted = @others.with_noun("other matchup", "other matchups")
      if wording.folded_text(matchups[most_at_first..]) is some(text) {
        <p class="folded">{text}</p>
      }
      <FoldButton is_open={edit @is_open} what="{name}'s {counted}"/>
      if @is_open {
        <MatchupList matchups={matchups[most_at_first..]} is_linked={is_linked}/>
      }
    }
  </div>
}

view FoldButton(edit is_open: Bool, what: Str) {
  <button
    type="button"
    class="link fold"
    aria-expanded={@is_open}
    on.click={@is_open = not @is_open}
  >
    "{if @is_open { "Hide" } else { "Show" }} {what}"
  </button>
}

view MatchupList(matchups: [Matchup], is_linked: Bool) {
  <ul class="matchups">
    for matchup in matchups { <MatchupRow matchup={matchup} is_linked={is_linked}/> }
  </ul>
}

pub view EntryName(id: Str, name: Str, is_linked: Bool) {
  if is_linked { <a class="quiet" href="/entries/{id}">{name}</a> } else { {name} }
}

view MatchupRow(matchup: Matchup, is_linked: Bool) {
  live moved = shift(matchup.before, matchup.after)
  live name = matchup.opponent_name

  <li class="shift-{@moved.name}">
    <div>
      <span class="opponent">
        "vs " <EntryName id={matchup.opponent_id} name={@name} is_linked={is_linked}/>
      </span>
      if wording.cause_text(matchup) is some(cause) { <small class="cause">{cause}</small> }
    </div>
    <Pips before={matchup.before} after={matchup.after}/>
    <span class="hits">
      match @moved {
        :begins => <b>{outcome_text(matchup.after)}</b>
        :ends if matchup.before is :cannot_win => "couldn't win"
        :ends => "took {outcome_text(matchup.before)}"
        else => {
          "{outcome_text(matchup.before)} → "
          <b>{outcome_text(matchup.after)}</b>
        }
      }
    </span>
  </li>
}

// Beyond this many, nobody could count them at a glance.
const most_pips = 20

// Draws a mark for each hit, or else a bar in the same proportions. What's been added is filled,
// and what's been saved is hollow.
view Pips(before: Outcome, after: Outcome) {
  <span class="pips" aria-hidden="true">
    if before is :hits(was) and after is :hits(now) {
      most = max(was, now)
      if most <= most_pips {
        for pip in 0..most {
          <i class.added={pip >= was} class.saved={pip >= now}></i>
        }
      } else {
        kept = min(was, now) * 100 / most
        <span class="bar">
          <i style.width="{kept}%"></i>
          <i class={if now > was { "added" } else { "saved" }} style.width="{100 - kept}%"></i>
        </span>
      }
    }
  </span>
}
