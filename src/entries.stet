// One weapon or creature, and all that the released patches have done to it. Anyone may read this.
import calls
import ../share/changes { Change }
import ../share/notes { Matchup }
import ../share/roster { Entry }
import ./state { State }

// A patch that edited the entry or changed its matchups. Those include the ones that an opponent's
// edit changed, which the patch's own notes list under that opponent.
pub data Episode {
  key number: Int,
  title: Text,
  released_at: Moment,
  change: Change,
  reason: Text?,
  matchups: List<Matchup>,
}

pub data Opponent { id: Text, entry: Entry }

// `history` has the newest first. A retired entry is as it last was, and has no opponents.
pub data Profile {
  entry: Entry,
  is_retired: Bool,
  opponents: List<Opponent>,
  history: List<Episode>,
}

// An entry that's only in a draft gets the same answer as one that doesn't exist.
export query profile(db: State, id: Text) -> Profile by anyone {
  claim if succeeds { is_history(result.history, db, id) }

  history = history_of(db, id)
  entry = history.first()?.change.latest()
    else fail calls.not_found("There's no such weapon or creature.")

  current = db.live_roster()
  is_retired = not current.has(id)
  everyone = current.map((other_id, other) => Opponent { id: other_id, entry: other })
  opponents = everyone.filter(it => not is_retired and it.entry.kind() != entry.kind())
  Profile { entry, is_retired, opponents, history }
}

fn history_of(db: State, id: Str) -> List<Episode> {
  claim is_history(result, db, id)

  numbers = db.patches.all().keys()
  prove every i in 0..numbers.size {
    every j in 0..i { numbers[j] < numbers[i] }
  }

  history = numbers.filter_map(number => episode_in(db, number, id))
  prove every i in 1..history.size { history[i - 1].number < history[i].number }
  history.reversed()
}

// Every patch that did something to the entry, once each and newest first, and no other.
spec fn is_history(history: [Episode], db: State, id: Str) -> Bool {
  (every episode in history { episode_in(db, episode.number, id) == episode })
    and (every number: Int {
      if episode_in(db, number, id) is some(due) { history.has(due) }
    })
    and every i in 1..history.size { history[i - 1].number > history[i].number }
}

// Returns none if that patch left the entry and its matchups alone.
fn episode_in(db: State, number: Int, id: Str) -> Episode? {
  // It compares the same two versions as the patch's own notes do.
  spec before = db.roster_at(number - 1)
  spec after = db.roster_at(number)
  spec moved =
    notes.changed_matchups(Change.between(before, after, id), changes.lineup(before, after))
  spec is_touched = before.get(id) != after.get(id) or not moved.is_empty()
  claim (result is not none) == (db.patches.row(number) is not none and is_touched)
  claim if result is some(shown) {
    shown.number == number
      and shown.change == Change.between(before, after, id)
      and shown.matchups == moved
  }

  patch = try db.patches.get(number)
  previous = db.roster_at(number - 1)
  change = Change.between(previous, patch.contents.roster, id)
  matchups = notes.changed_matchups(change, changes.lineup(previous, patch.contents.roster))
  if not change.is_edit() and matchups.is_empty() { return none }
  Episode {
    number,
    title: patch.contents.heading.title,
    released_at: patch.released_at,
    change,
    reason: patch.contents.reasons.get(id),
    matchups,
  }
}
