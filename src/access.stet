// The way to the studio's rows. Queries and mutations get them from these functions, and don't test
// the user themselves.
import calls
import server/backend { Tx, User }
import server/private_rows { Private }
import ./patch_draft { PatchDraft }
import ./roles { Action }
import ./state { Preview, State }

table refusal(action: Action) -> Str {
  :see_drafts    => "Only the studio can see drafts."
  :edit_drafts   => "Only a designer can change a draft."
  :release       => "Only a producer can preview or release a patch."
  :manage_people => "Only an admin can manage people."
}

fn check_rank(rank: Int, action: Action) {
  if not roles.with_rank(rank).may(action) { fail calls.forbidden(refusal(action)) }
}

// A mutation calls this before it looks anything up, so a refusal doesn't tell what exists. It goes
// by `tx`, as `State.rules` does.
pub fn permit(tx: Tx, action: Action) { check_rank(tx.role, action) }

// This is the only way for an export to look inside one of the studio's rows.
pub fn opened<T: Copy>(user: User, stored: Private<T>) -> T {
  claim if succeeds { roles.with_rank(user.role) is not :player }

  check_rank(user.role, :see_drafts)
  stored.read(private_rows.read_as(state.studio)) else panic("the studio owns every private row")
}

pub fn drafts(db: State, user: User) -> List<(Text, PatchDraft)> {
  check_rank(user.role, :see_drafts)
  var found = List<(Text, PatchDraft)>()
  for row in db.drafts.all() { found.push((row.key(), opened(user, row.value()))) }
  found
}

pub fn draft(db: State, user: User, id: Str) -> PatchDraft {
  check_rank(user.role, :see_drafts)
  if db.drafts.get(id) is some(stored) { return opened(user, stored) }
  if db.patches.find(it => it.draft, id) is some((number, _)) {
    fail calls.not_found("That draft was released as patch {number}.")
  }

  fail calls.not_found("That draft has been discarded.")
}

// For a query that's only for those who may edit.
pub fn draft_to_edit(db: State, user: User, id: Str) -> PatchDraft {
  check_rank(user.role, :edit_drafts)
  draft(db, user, id)
}

// Returns none if the user hasn't previewed this draft.
pub fn own_preview(db: State, user: User, draft_id: Str) -> Preview? {
  check_rank(user.role, :release)
  opened(user, try db.previews.get((draft_id, user.id)))
}
