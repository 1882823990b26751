// An edit is *overtaken* if another patch has changed its entry since it was made. A draft and its
// preview warn of each one.
import ../share/roster { Entry }
import ./patch_draft { DraftEdit, PatchDraft }
import ./state { State }

// The names to warn of, when `draft` goes on top of the patch numbered `base`.
pub fn overtaken_names(db: State, draft: PatchDraft, base: Int) -> List<Text> {
  ids = draft.edits.keys().filter(id => is_overtaken(db, draft, id, base))
  ids.filter_map(id => entry_at(db, base, id)?.name)
}

// An edit that no longer changes anything can't undo another patch, so it doesn't count.
pub fn is_overtaken(db: State, draft: PatchDraft, id: Str, base: Int) -> Bool {
  (some(drafted), some(entry)) = (draft.edits.get(id), entry_at(db, base, id)) else return false
  drafted.proposal.applied_to(entry) != entry and is_patched_since(db, id, drafted, base)
}

// Whether any patch up to `base` has changed the entry since the edit, even if it was changed back.
pub fn is_patched_since(db: State, id: Str, drafted: DraftEdit, base: Int) -> Bool {
  claim if drafted.made_on is some(first) {
    result == any number in first..base { entry_at(db, number + 1, id) != entry_at(db, first, id) }
  }

  made_on = drafted.made_on
    else return drafted.proposal is :change(was, _) and entry_at(db, base, id) != was

  seen = entry_at(db, made_on, id)
  for number in made_on..base {
    if entry_at(db, number + 1, id) != seen { return true }
  }

  false
}

// Unlike `roster_at`, this doesn't copy the whole game. There's none before the first patch.
fn entry_at(db: State, number: Int, id: Str) -> Entry? {
  claim if number != 0 { result == db.roster_at(number).get(id) }

  if number == 0 { return none }
  try db.patches.read(number, patch => copy patch.contents.roster.get(id))
}

// ## Through an import

// Rule 19: each edit that `now` has is still overtaken, if it was in `was`.
pub spec fn stays_overtaken(db: State, was: PatchDraft, now: PatchDraft) -> Bool {
  newest = db.patches.size()
  every id, _ in now.edits {
    if is_overtaken(db, was, id, newest) { is_overtaken(db, now, id, newest) }
  }
}

// The patch that an import's edit to that entry counts as made on. Unlike a form, a review doesn't
// show what another patch did, so an overtaken edit stays as old as it was.
pub fn imported_on(db: State, draft: PatchDraft, id: Str) -> Int {
  newest = db.patches.size()
  if not is_overtaken(db, draft, id, newest) { return newest }

  // One that was saved without a number counts as older than the first patch.
  draft.edits.get(id)?.made_on else 0
}
