// A designer reviews what a sheet would do to a draft, and then imports just that.
import calls { Seen }
import server/backend { Tx, User }
import ../share/sheet { Problem }
import ./access
import ./patch_draft { PatchDraft }
import ./sheet_cells
import ./sheet_effects { Effects }
import ./sheet_reader
import ./state { State }

const most_problems = 100

// All that a review depends on. `patch` is the live one's number, and `sheet` is a digest.
pub data Basis { draft_id: Text, revision: Int, patch: Int, sheet: Text }

// `effects` has the rows that change something, or that keep something which the app has changed.
pub data Review {
  basis: Basis,
  effects: Effects,
  ignored: List<Text>,
  problems: List<Problem>,
  more_problems: Int,
}

fn basis_of(db: State, draft_id: Str, draft: PatchDraft, text: Str) -> Basis {
  digest = sheet_cells.digest(text, 16)
  Basis { draft_id, revision: draft.revision, patch: db.patches.size(), sheet: digest }
}

fn review_of(db: State, draft_id: Str, draft: PatchDraft, text: Str) -> Review {
  (basis, current) = (basis_of(db, draft_id, draft, text), db.live_roster())
  found = sheet_reader.read(text)
  var problems = copy found.problems
  seed = "{draft_id} {basis.revision} {basis.sheet}"
  effects = sheet_effects.of_rows(found.rows, draft, current, seed, edit problems)
  next = sheet_effects.applied(effects, draft, current, basis.patch).contents(current).roster
  problems.append(sheet_effects.problems_with(effects, current, next))

  // Those that are about the whole sheet come first, and then a row's own before its cells'.
  problems.sort_by(it => (it.row else 0, it.column.map(column => Int(column)) else -1))
  more_problems = max(0, problems.size - most_problems)
  problems.truncate(most_problems)
  Review { basis, effects, ignored: found.ignored, problems, more_problems }
}

// This saves nothing, so the page keeps the sheet, and sends it again to confirm.
export query review(user: User, db: State, draft_id: Text, text: Text) -> Review {
  review_of(db, draft_id, access.draft_to_edit(db, user, draft_id), text)
}

export mutation confirm(user: User, edit db: State, edit tx: Tx, seen: Seen<Basis>, text: Text) {
  access.permit(tx, :edit_drafts)
  draft_id = seen.value.draft_id
  saved = access.draft(db, user, draft_id)
  seen.check_unchanged(
    basis_of(db, draft_id, saved, text),
    message: "This draft was edited or a patch came out after your review, so nothing was imported.",
  )

  shown = review_of(db, draft_id, saved, text)
  if not shown.problems.is_empty() {
    fail calls.invalid("This sheet has problems, so nothing was imported.")
  }

  edited = sheet_effects.applied(shown.effects, saved, db.live_roster(), db.patches.size())
  db.revise_draft(tx, draft_id, saved, edited)
}
