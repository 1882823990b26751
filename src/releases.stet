// A producer previews a draft, and then releases just what they previewed.
import calls { Seen }
import server/backend { Tx, User }
import ../share/changes { Change }
import ../share/roster { Kind }
import ./access
import ./account
import ./limits
import ./overtaking
import ./patch_draft { PatchDraft }
import ./patch_notes { PatchNotes }
import ./state { Patch, Preview, State }
import ./roles
import ./rules

// Tells a producer's previews apart, since they may have taken a newer one in another tab.
pub data Stamp { draft_id: Text, revision: Int, number: Int }

// `patch` stays as it was previewed. `refusal` says why it can't be released, and `since` has the
// entries that would be different in a new preview.
pub data ShownPreview {
  stamp: Stamp,
  taken_at: Moment,
  patch: PatchNotes,
  overtaken: List<Text>,
  refusal: Text?,
  is_stale: Bool,
  since: List<Change>,
}

fn stamp_of(draft_id: Str, taken: Preview) -> Stamp {
  // Without either number, a screen that still has an older preview could release the newer one.
  claim result.revision == taken.draft.revision and result.number == taken.number

  Stamp { draft_id, revision: taken.draft.revision, number: taken.number }
}

type Obstacle = edited | superseded | no_changes | over_limits(why: Text) | same_name(Text)

fn obstacle(db: State, draft: PatchDraft, taken: Preview) -> Obstacle? {
  // The rules would all hold if every release were refused, so this says exactly when one isn't.
  spec wanted = taken.draft.contents(db.live_roster()).roster
  claim (result is none)
    == (taken.draft == draft
      and taken.number == db.next_number()
      and wanted != db.live_roster()
      and (every kind: Kind { rules.is_within_limit(kind, db.live_roster(), wanted) })
      and every id, _ in wanted { not roster.has_namesake(wanted, id) })

  if taken.draft != draft { return :edited }
  if taken.number != db.next_number() { return :superseded }

  next = taken.draft.contents(db.live_roster()).roster
  if next == db.live_roster() { return :no_changes }
  if limits.why_too_large(db.live_roster(), next) is some(why) { return :over_limits(why) }
  for id, entry in next {
    if roster.has_namesake(next, id) { return :same_name(entry.name) }
  }

  none
}

fn explained(db: State, draft: PatchDraft, found: Obstacle) -> Text {
  editor = account.name_of(db, draft.editor_id)
  match found {
    :edited => "{editor} has edited this draft since your preview. Preview it again to release it."
    :superseded => "Another patch has come out since your preview. Preview this one again."
    :no_changes => "This draft changes nothing, so there's nothing to release."
    :over_limits(why) => why
    :same_name(name) => "Two entries would be named {name}. A designer has to rename one."
  }
}

spec fn is_producer(user: User, tx: Tx) -> Bool {
  user.role == tx.role and roles.with_rank(user.role) is :producer | :admin
}

// Takes the place of this producer's last preview of the draft.
export mutation take_preview(user: User, edit db: State, edit tx: Tx, draft_id: Text) {
  // A producer can preview any draft, and that preview is up to date.
  claim if is_producer(user, old tx) and (old db).saved_draft(draft_id) is some(saved) {
    succeeds
      and db.saved_preview(draft_id, tx.user_id) is some(own)
      and own.draft == saved
      and own.number == db.next_number()
  }

  // The copy keeps even the order of the draft's edits, which `==` ignores.
  claim if succeeds {
    (old db).saved_draft(draft_id) is some(saved)
      and db.saved_preview(draft_id, old tx.user_id) is some(own)
      and identical(own.draft, saved)
      and own.number == (old db).next_number()
      and identical(db.patches, old db.patches)
  }

  access.permit(tx, :release)
  draft = access.draft(db, user, draft_id)
  taken = Preview { draft, number: db.next_number(), taken_at: tx.now }
  db.previews.put((draft_id, tx.user_id), state.for_studio(taken))
}

// Returns none if this producer hasn't previewed the draft.
export query my_preview(user: User, db: State, draft_id: Text) -> ShownPreview? {
  // A preview shows the draft as it was, on top of what was live then.
  spec own = db.saved_preview(draft_id, user.id)
  claim if succeeds { (result is none) == (own is none) }
  claim if succeeds and result is some(shown) and own is some(saved) {
    live_then = db.roster_at(saved.number - 1)
    shown.patch.shows(saved.number, live_then, saved.draft.contents(live_then))
  }

  // It says whether a release would be refused, and which numbers a new preview would change.
  claim if succeeds and result is some(shown) and own is some(saved) {
    previewed = saved.draft.contents(db.roster_at(saved.number - 1)).roster
    db.saved_draft(draft_id) is some(current)
      and (shown.refusal is none) == (obstacle(db, current, saved) is none)
      and shown.since
        == changes.lineup(previewed, current.contents(db.live_roster()).roster)
          .filter(change => change.before != change.after)
  }

  draft = access.draft(db, user, draft_id)
  taken = try access.own_preview(db, user, draft_id)
  previous = db.roster_at(taken.number - 1)
  contents = taken.draft.contents(previous)
  patch = PatchNotes(taken.number, previous, contents)
  since = changes.lineup(contents.roster, draft.contents(db.live_roster()).roster)
  found = obstacle(db, draft, taken)
  ShownPreview {
    stamp: stamp_of(draft_id, taken),
    taken_at: taken.taken_at,
    overtaken: overtaking.overtaken_names(db, taken.draft, taken.number - 1),
    refusal: found.map(it => explained(db, draft, it)),
    is_stale: found is some(:edited | :superseded),
    since: since.filter(change => change.is_edit()),
    patch,
  }
}

// Returns the new patch's number.
export mutation release(user: User, edit db: State, edit tx: Tx, seen: Seen<Stamp>) -> Int {
  // A producer is refused just when there's an obstacle, or their screen has another preview.
  spec id = seen.value.draft_id
  claim if is_producer(user, old tx)
      and (old db).saved_draft(id) is some(saved)
      and (old db).saved_preview(id, old tx.user_id) is some(own) {
    succeeds == (obstacle(old db, saved, own) is none and seen.value == stamp_of(id, own))
  }

  claim if succeeds { db.keeps_other_drafts(old db, id) }

  access.permit(tx, :release)
  draft_id = seen.value.draft_id
  draft = access.draft(db, user, draft_id)
  stored = db.previews.get((draft_id, tx.user_id))
    else fail calls.invalid("Preview this draft before you release it.")
  taken = access.opened(user, stored)
  if obstacle(db, draft, taken) is some(found) { fail calls.invalid(explained(db, draft, found)) }
  seen.check_unchanged(
    stamp_of(draft_id, taken),
    message: "This draft has changed since the preview on this screen. Read the newer one first.",
  )

  contents = taken.draft.contents(db.live_roster())
  db.patches.insert(taken.number, Patch { contents, draft_id, released_at: tx.now })
  db.remove_draft(draft_id)
  taken.number
}
