// An entry's changed matchups, each with its hits before and after.
import ../../share/combat { Outcome, shift }
import ../../share/notes { Matchup }
import ./wording { outcome_text }

pub view MatchupList(matchups: [Matchup], is_linked: Bool = false) {
  <ul class="matchups">
    for matchup in matchups { <MatchupRow matchup={matchup} is_linked={is_linked}/> }
  </ul>
}

pub view EntryName(id: Str, name: Str, is_linked: Bool) {
  if is_linked { <a class="quiet" href="/entries/{id}">{name}</a> } else { {name} }
}

view MatchupRow(matchup: Matchup, is_linked: Bool) {
  live moved = shift(matchup.before, matchup.after)
  live name = matchup.opponent_name

  <li class="shift-{@moved.name}">
    <div>
      <span class="opponent">
        "vs " <EntryName id={matchup.opponent_id} name={@name} is_linked={is_linked}/>
      </span>
      if wording.cause_text(matchup) is some(cause) { <small class="cause">{cause}</small> }
    </div>
    <Pips before={matchup.before} after={matchup.after}/>
    <span class="hits">
      match @moved {
        :begins => <b>{outcome_text(matchup.after)}</b>
        :ends if matchup.before is :cannot_win => "couldn't win"
        :ends => "took {outcome_text(matchup.before)}"
        else => {
          "{outcome_text(matchup.before)} → "
          <b>{outcome_text(matchup.after)}</b>
        }
      }
    </span>
  </li>
}

// Beyond this many, nobody could count them at a glance.
const most_pips = 20

// Draws a mark for each hit, or else a bar in the same proportions. What's been added is filled,
// and what's been saved is hollow.
view Pips(before: Outcome, after: Outcome) {
  <span class="pips" aria-hidden="true">
    if before is :hits(was) and after is :hits(now) {
      most = max(was, now)
      if most <= most_pips {
        for pip in 0..most {
          <i class.added={pip >= was} class.saved={pip >= now}></i>
        }
      } else {
        kept = min(was, now) * 100 / most
        <span class="bar">
          <i style.width="{kept}%"></i>
          <i class={if now > was { "added" } else { "saved" }} style.width="{100 - kept}%"></i>
        </span>
      }
    }
  </span>
}
