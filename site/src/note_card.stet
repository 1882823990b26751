// One edit in the notes, with the matchups that it changed.
import icons { Icon }
import ../../share/changes { Change }
import ../../share/notes { Matchup }
import ../../share/roster { Kind, Stat }
import ./matchup_list { EntryName, Matchups }
import ./wording

// Names are links only in a released patch, since what a draft adds has no screen yet.
pub view NoteCard(change: Change, matchups: [Matchup], reason: Text?, is_linked: Bool) {
  <EditCard
    change={change}
    matchups={matchups}
    reason={reason}
    is_linked={is_linked}
    aria-label={change.name()}
  >
    <KindIcon kind={change.kind()}/>
    <h3><EntryName id={change.id} name={change.name()} is_linked={is_linked}/></h3>
  </EditCard>
}

// `children` is the card's title.
pub view EditCard(
  change: Change,
  matchups: [Matchup],
  reason: Text?,
  is_linked: Bool,
  children: view(),
  ...article,
) {
  <article class="card note" ...>
    <header>children() <VerdictBadge change={change}/></header>
    if change.is_edit() { <ChangedNumbers change={change}/> }
    if reason is some(text) { <p class="prose reason">{text}</p> }
    if matchups.is_empty() {
      <p class="muted no-effect">"No matchup changes because of this edit."</p>
    }
    <Matchups change={change} matchups={matchups} is_linked={is_linked}/>
  </article>
}

view KindIcon(kind: Kind) {
  <span class="kind" role="img" aria-label={kind.title}>
    <Icon name={if kind is :weapon { icons.sword } else { icons.skull }}/>
  </span>
}

pub view VerdictBadge(change: Change) {
  live verdict = wording.verdict(change)

  <span class="badge {@verdict.tone}">{@verdict.title}</span>
}

pub view ChangedNumbers(change: Change) {
  <ul class="numbers">
    if change.before is some(was) and change.after is some(now) and was.name != now.name {
      <li>"Name " <span class="was">{was.name}</span> " → " <b>{now.name}</b></li>
    }
    for stat in change.changed_stats() {
      <li>"{stat.title} " <Number change={change} stat={stat}/></li>
    }
  </ul>
}

// One of an entry's numbers, with what it was if it has changed.
pub view Number(change: Change, stat: Stat) {
  match (change.before?.number(stat), change.after?.number(stat)) {
    (some(was), some(now)) if was != now => {
      <span class="was">{was.with_commas()}</span>
      " → "
      <b>{now.with_commas()}</b>
      <small>" ({wording.signed(now - was)})"</small>
    }
    (_, some(now)) => <b>{now.with_commas()}</b>
    (some(was), none) => <s>{was.with_commas()}</s>
    (none, none) => ""
  }
}
