// The patches that have been released, which anyone may read.
import calls
import ../share/notes
import ./patch_draft { Contents, Heading }
import ./patch_notes { PatchNotes }
import ./state { State }

pub data ListedPatch { key number: Int, title: Text, released_at: Moment }

// Gives the newest first.
export query list(db: State) -> List<ListedPatch> by anyone {
  db.patches.all().reversed().map(row => row.read(patch => ListedPatch {
    number: row.key(),
    title: patch.contents.heading.title,
    released_at: patch.released_at,
  }))
}

pub data ReleasedPatch { patch: PatchNotes, released_at: Moment }

export query one(db: State, number: Int) -> ReleasedPatch by anyone {
  released(db, number) else fail calls.not_found("There's no patch {number}.")
}

// Returns none until the first release.
export query latest(db: State) -> ReleasedPatch? by anyone { released(db, db.patches.size()) }

// Sums up all the patches after `number`, for a player who has been away. A number that went up and
// came back down hasn't changed for them.
export query since(db: State, number: Int) -> PatchNotes by anyone {
  if not db.patches.has(number) { fail calls.not_found("There's no patch {number}.") }
  heading = Heading { title: "Since patch {number}" }
  PatchNotes(db.patches.size(), db.roster_at(number), Contents {
    heading,
    roster: db.live_roster(),
  })
}

fn released(db: State, number: Int) -> ReleasedPatch? {
  // A patch's notes compare its own numbers with those of the patch just before it.
  claim (result is none) == (db.patches.row(number) is none)
  claim if result is some(shown) and db.patches.row(number) is some(own) {
    shown.patch.notes == notes.between(db.roster_at(number - 1), own.contents.roster)
  }

  saved = try db.patches.get(number)
  patch = PatchNotes(number, db.roster_at(number - 1), saved.contents)
  ReleasedPatch { patch, released_at: saved.released_at }
}
