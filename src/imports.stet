// A designer reviews what a sheet would do to a draft, and then imports just that.
import calls { Seen }
import server/backend { Tx, User }
import ../share/roster { Roster }
import ../share/sheet { Problem }
import ./access
import ./overtaking
import ./patch_draft { PatchDraft }
import ./sheet_cells
import ./sheet_effects { Effects, fits, plan_in }
import ./sheet_reader
import ./sheet_rows
import ./state { State }

const most_problems = 100

// All that a review depends on. `patch` is the live one's number, and `sheet` is a digest.
pub data Basis { draft_id: Text, revision: Int, patch: Int, sheet: Text }

// `effects` has the rows that change something, or that keep something which the app has changed.
pub data Review {
  basis: Basis,
  effects: Effects,
  ignored: List<Text>,
  problems: List<Problem>,
  more_problems: Int,
}

fn basis_of(db: State, draft_id: Str, draft: PatchDraft, text: Str) -> Basis {
  digest = sheet_cells.digest(text, 16)
  Basis { draft_id, revision: draft.revision, patch: db.patches.size(), sheet: digest }
}

fn review_of(db: State, draft_id: Str, draft: PatchDraft, text: Str) -> Review {
  claim result.basis == basis_of(db, draft_id, draft, text)
  claim every id, effect in result.effects { fits(effect, id, draft, db.live_roster()) }

  // Rule 16, for any draft and any patches.
  claim if sheet_reader.read(text).rows.all(row => sheet_rows.is_untouched(row)) {
    every _, effect in result.effects { not effect.is_change() }
  }

  (basis, current) = (basis_of(db, draft_id, draft, text), db.live_roster())
  found = sheet_reader.read(text)
  var problems = copy found.problems
  seed = "{draft_id} {basis.revision} {basis.sheet}"
  effects = sheet_effects.of_rows(found.rows, draft, current, seed, edit problems)
  problems.append(sheet_effects.problems_with(effects, draft, current))

  // Those that are about the whole sheet come first, and then a row's own before its cells'.
  problems.sort_by(it => (it.row else 0, it.column.map(column => Int(column)) else -1))
  more_problems = max(0, problems.size - most_problems)
  problems.truncate(most_problems)
  Review { basis, effects, ignored: found.ignored, problems, more_problems }
}

// This saves nothing, so the page keeps the sheet, and sends it again to confirm.
export query review(user: User, db: State, draft_id: Text, text: Text) -> Review {
  claim if succeeds {
    db.saved_draft(draft_id) is some(saved) and result == review_of(db, draft_id, saved, text)
  }

  review_of(db, draft_id, access.draft_to_edit(db, user, draft_id), text)
}

// Whether going from `was` to `now` makes each change that the review shows, and no other. Any
// other entry's edit is just as it was, so it keeps its warning too.
spec fn Review.is_carried_out(self, was: PatchDraft, now: PatchDraft, current: Roster) -> Bool {
  now.heading == was.heading and every id: Text {
    if @effects.get(id) is some(effect) and effect.is_change() {
      plan_in(was, current, id) == effect.before and plan_in(now, current, id) == effect.after
    } else {
      now.edits.get(id) == was.edits.get(id)
    }
  }
}

export mutation confirm(user: User, edit db: State, edit tx: Tx, seen: Seen<Basis>, text: Text) {
  // Rule 15. The draft and the live patch are as they were at the review, which had no problems.
  spec id = seen.value.draft_id
  claim if succeeds {
    (old db).saved_draft(id) is some(was)
      and db.saved_draft(id) is some(now)
      and seen.value.revision == was.revision
      and seen.value.patch == db.patches.size()
      and review_of(old db, id, was, text).problems.is_empty()
      and review_of(old db, id, was, text).is_carried_out(was, now, db.live_roster())
      and db.keeps_other_drafts(old db, id)
  }

  // It's one edit, or none if it changes nothing.
  claim if succeeds and (old db).saved_draft(id) is some(was) {
    if every _, effect in review_of(old db, id, was, text).effects { not effect.is_change() } {
      db.saved_draft(id) == was
    } else {
      db.saved_draft(id)?.revision == was.revision + 1
    }
  }

  // Rule 19. Whatever was overtaken still is, unless its edit has gone.
  claim if succeeds and (old db).saved_draft(id) is some(was) and db.saved_draft(id) is some(now) {
    overtaking.stays_overtaken(db, was, now)
  }

  access.permit(tx, :edit_drafts)
  draft_id = seen.value.draft_id
  saved = access.draft(db, user, draft_id)
  seen.check_unchanged(
    basis_of(db, draft_id, saved, text),
    message: "This draft was edited or a patch came out after your review, so nothing was imported.",
  )

  shown = review_of(db, draft_id, saved, text)
  if not shown.problems.is_empty() {
    fail calls.invalid("This sheet has problems, so nothing was imported.")
  }

  edited = sheet_effects.applied(shown.effects, saved, db)

  // For rule 15: the draft that was opened is the one that the claims call `was`, and `edited` is
  // that with just the review's changes.
  spec current = db.live_roster()
  prove (old db).saved_draft(id) is some(was) and identical(was, saved)
  prove shown.is_carried_out(saved, edited, current)

  // For the revision: each change alters its entry's edit, so only a review with no change leaves
  // the draft as it was, which `revise_draft` doesn't count.
  prove every entry_id, effect in shown.effects {
    if effect.is_change() { edited.edits.get(entry_id) != saved.edits.get(entry_id) }
  }

  prove if edited == saved {
    every _, effect in shown.effects { not effect.is_change() }
  }

  db.revise_draft(tx, draft_id, saved, edited)

  // For rule 15 again: saving stamps the draft, and leaves those changes as they are.
  prove db.saved_draft(id) is some(now) and shown.is_carried_out(saved, now, current)
}
