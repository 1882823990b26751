// Finds the edits in a draft that another patch has overtaken, by changing their entries since.
import ../share/roster { Entry }
import ./patch_draft { DraftEdit, PatchDraft }
import ./state { State }

// The names to warn of, when `draft` goes on top of the patch numbered `base`.
pub fn warnings(db: State, draft: PatchDraft, base: Int) -> List<Text> {
  warned_ids(db, draft, base).filter_map(id => entry_at(db, base, id)?.name)
}

pub fn warned_ids(db: State, draft: PatchDraft, base: Int) -> List<Text> {
  draft.edits.keys().filter(id => warns_of(db, draft, id, base))
}

// An edit that no longer changes anything can't undo another patch, so it has no warning.
pub fn warns_of(db: State, draft: PatchDraft, id: Str, base: Int) -> Bool {
  (some(drafted), some(entry)) = (draft.edits.get(id), entry_at(db, base, id)) else return false
  drafted.proposal.applied_to(entry) != entry and is_overtaken(db, id, drafted, base)
}

// Whether any patch up to `base` has changed the entry since the edit, even if it was changed back.
pub fn is_overtaken(db: State, id: Str, drafted: DraftEdit, base: Int) -> Bool {
  claim if drafted.made_on is some(first) {
    result == any number in first..base { entry_at(db, number + 1, id) != entry_at(db, first, id) }
  }

  made_on = drafted.made_on
    else return drafted.proposal is :change(was, _) and entry_at(db, base, id) != was

  seen = entry_at(db, made_on, id)
  for number in made_on..base {
    if entry_at(db, number + 1, id) != seen { return true }
  }

  false
}

// Unlike `roster_at`, this doesn't copy the whole game. There's none before the first patch.
fn entry_at(db: State, number: Int, id: Str) -> Entry? {
  claim if number != 0 { result == db.roster_at(number).get(id) }

  if number == 0 { return none }
  try db.patches.read(number, patch => copy patch.contents.roster.get(id))
}
