// Proves rules 6 to 8 and 18 from one screen to the other, by calling the exports as the pages do.
// Nothing runs this code.
import calls
import server/backend { Tx, User }
import ./drafts
import ./patches
import ./releases { Stamp }
import ./state { State }

// The server gives an export a `tx` for the user who called it.
fn is_made_by(tx: Tx, user: User) -> Bool { tx.user_id == user.id and tx.role == user.role }

// A new preview has the very notes that the draft's own screen had, in the same order.
pub fn the_preview_is_the_draft(
  user: User,
  edit db: State,
  edit tx: Tx,
  id: Text,
) -> ProofOnly<Bool> fails nothing {
  claim result

  if not is_made_by(tx, user) { return proof_only(true) }
  draft = drafts.one(user, db, id) catch _ { return proof_only(true) }
  releases.take_preview(user, edit db, edit tx, id) catch _ { return proof_only(true) }
  preview = releases.my_preview(user, db, id) catch _ { return proof_only(false) }
  proof_only(preview is some(shown) and shown.patch.notes == draft.patch.notes)
}

// After a release, players are sent the very numbers, notes and words that the producer's preview
// had, and that preview is the one whose stamp the producer's screen sent.
pub fn players_get_the_preview(
  user: User,
  edit db: State,
  edit tx: Tx,
  seen: calls.Seen<Stamp>,
) -> ProofOnly<Bool> fails nothing {
  claim result

  if not is_made_by(tx, user) { return proof_only(true) }
  preview = releases.my_preview(user, db, seen.value.draft_id) catch _ { none }
  number = releases.release(user, edit db, edit tx, seen) catch _ { return proof_only(true) }
  shown = preview else return proof_only(false)
  released = patches.one(db, number) catch _ { return proof_only(false) }
  proof_only(shown.stamp == seen.value and shown.refusal is none and released.patch == shown.patch)
}
