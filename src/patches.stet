// The patches that have been released, which anyone may read.
import calls
import ./patch_draft { Contents, Heading }
import ./patch_notes { PatchNotes }
import ./sheet_writer
import ./state { State }

pub data ListedPatch { key number: Int, title: Text, released_at: Moment }

// Gives the newest first.
export query list(db: State) -> List<ListedPatch> by anyone {
  db.patches.all().reversed().map(row => row.read(patch => ListedPatch {
    number: row.key(),
    title: patch.contents.heading.title,
    released_at: patch.released_at,
  }))
}

pub data ReleasedPatch { patch: PatchNotes, released_at: Moment }

// A patch compares its own numbers with those of the patch just before it.
spec fn ReleasedPatch.is_patch(self, db: State, number: Int) -> Bool {
  db.patches.row(number) is some(own)
    and @patch.shows(number, db.roster_at(number - 1), own.contents)
    and @released_at == own.released_at
}

export query one(db: State, number: Int) -> ReleasedPatch by anyone {
  claim succeeds == (db.patches.row(number) is not none)
  claim if succeeds { result.is_patch(db, number) }

  released(db, number) else fail calls.not_found("There's no patch {number}.")
}

// Returns none until the first release.
export query latest(db: State) -> ReleasedPatch? by anyone {
  claim succeeds and (result is none) == (db.patches.row(db.patches.size()) is none)
  claim if succeeds and result is some(shown) { shown.is_patch(db, db.patches.size()) }

  released(db, db.patches.size())
}

// Sums up all the patches after `number`, for a player who has been away. A number that went up and
// came back down hasn't changed for them.
export query since(db: State, number: Int) -> PatchNotes by anyone {
  claim succeeds == (db.patches.row(number) is not none)
  claim if succeeds { result.compares(db.roster_at(number), db.live_roster()) }

  if not db.patches.has(number) { fail calls.not_found("There's no patch {number}.") }
  heading = Heading { title: "Since patch {number}" }
  PatchNotes(db.patches.size(), db.roster_at(number), Contents {
    heading,
    roster: db.live_roster(),
  })
}

// The game's numbers as that patch left them, as CSV.
export query sheet(db: State, number: Int) -> Text by anyone {
  if not db.patches.has(number) { fail calls.not_found("There's no patch {number}.") }
  sheet_writer.of_patch(db.roster_at(number))
}

fn released(db: State, number: Int) -> ReleasedPatch? {
  claim (result is none) == (db.patches.row(number) is none)
  claim if result is some(shown) { shown.is_patch(db, number) }

  saved = try db.patches.get(number)
  patch = PatchNotes(number, db.roster_at(number - 1), saved.contents)
  ReleasedPatch { patch, released_at: saved.released_at }
}
