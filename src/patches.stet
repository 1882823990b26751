// The patches that have been released, which anyone may read.
import ./state { State }

pub data ListedPatch { key number: Int, title: Text, released_at: Moment }

// Gives the newest first.
export query list(db: State) -> List<ListedPatch> by anyone {
  db.patches.all().reversed().map(row => row.read(patch => ListedPatch {
    number: row.key(),
    title: patch.contents.heading.title,
    released_at: patch.released_at,
  }))
}
