// One weapon or creature, and all that the released patches have done to it. Anyone may read this.
import calls
import ../share/changes { Change }
import ../share/notes { Matchup }
import ../share/roster { Entry, Roster }
import ./state { State }

// A patch that edited the entry or changed its matchups. Those include the ones that an opponent's
// edit changed, which the patch's own notes list under that opponent.
pub data Episode {
  key number: Int,
  title: Text,
  released_at: Moment,
  change: Change,
  reason: Text?,
  matchups: List<Matchup>,
}

pub data Opponent { id: Text, entry: Entry }

// `history` has the newest first. A retired entry is as it last was, and has no opponents.
pub data Profile {
  entry: Entry,
  is_retired: Bool,
  opponents: List<Opponent>,
  history: List<Episode>,
}

// An entry that's only in a draft gets the same answer as one that doesn't exist.
export query profile(db: State, id: Text) -> Profile by anyone {
  history = history_of(db, id)
  entry = history.first()?.change.latest()
    else fail calls.not_found("There's no such weapon or creature.")

  current = db.live_roster()
  is_retired = not current.has(id)
  everyone = current.map((other_id, other) => Opponent { id: other_id, entry: other })
  opponents = everyone.filter(it => not is_retired and it.entry.kind() != entry.kind())
  Profile { entry, is_retired, opponents, history }
}

fn history_of(db: State, id: Str) -> List<Episode> {
  var history = List<Episode>(), previous: Roster = Map()
  for row in db.patches.all() {
    patch = row.value()
    change = Change.between(previous, patch.contents.roster, id)
    matchups = notes.changed_matchups(change, changes.lineup(previous, patch.contents.roster))
    if change.is_edit() or not matchups.is_empty() {
      history.push(Episode {
        number: row.key(),
        title: patch.contents.heading.title,
        released_at: patch.released_at,
        change,
        reason: patch.contents.reasons.get(id),
        matchups,
      })
    }

    previous = patch.contents.roster
  }

  history.reversed()
}
