// The rules that every change to the saved data has to follow. Each compares the State before a
// change with the State after it, and `State.rules` applies them all.
import server/private_rows { Reader }
import server/saved_state { Tx }
import ../share/roster { Kind, Roster }
import ./roles { Action }
import ./state { Patch, State }

fn may(tx: Tx, action: Action) -> Bool { roles.with_rank(tx.role).may(action) }

pub fn names_are_own(before: State, after: State, tx: Tx) -> Bool {
  may(tx, :manage_people) or after.names.all_changes(before.names, (id, _, _) => id == tx.user_id)
}

// A release closes its own draft, whoever makes it.
pub fn designers_draft(before: State, after: State, tx: Tx) -> Bool {
  after.drafts.all_changes(before.drafts, (id, _, new_row) => {
    is_released = new_row is none and after.patches.get(before.next_number())?.draft_id == id
    may(tx, :edit_drafts) or is_released
  })
}

// This is why an edit that has been undone still spoils a preview.
pub fn revisions_rise(before: State, after: State, reader: Reader) -> Bool {
  after.drafts.all_changes(before.drafts, (_, old_row, new_row) => {
    (some(was), some(now)) = (old_row, new_row) else return true
    (now.read(reader)?.revision else 0) > (was.read(reader)?.revision else 0)
  })
}

pub fn previews_are_own(before: State, after: State, tx: Tx) -> Bool {
  after.previews.all_changes(before.previews, ((_, producer_id), _, new_row) => {
    new_row is none or (producer_id == tx.user_id and may(tx, :release))
  })
}

pub fn producers_release(before: State, after: State, tx: Tx) -> Bool {
  after.patches.all_changes(before.patches, (_, _, _) => may(tx, :release))
}

pub fn released_as_previewed(before: State, after: State, tx: Tx, reader: Reader) -> Bool {
  after.patches.all_changes(before.patches, (number, old_row, new_row) => {
    (none, some(patch)) = (old_row, new_row) else return true
    matches_preview(before, tx, reader, number, patch) and not after.drafts.has(patch.draft_id)
  })
}

fn matches_preview(before: State, tx: Tx, reader: Reader, number: Int, patch: Patch) -> Bool {
  stored_preview = before.previews.get((patch.draft_id, tx.user_id)) else return false
  stored_draft = before.drafts.get(patch.draft_id) else return false
  preview = stored_preview.read(reader) else return false
  draft = stored_draft.read(reader) else return false
  preview.draft == draft
    and number == preview.number
    and number == before.next_number()
    and patch.contents == preview.draft.contents(before.live_roster())
}

// This is about a release, since a game that was saved before there were limits may be over them.
pub fn released_within_limits(before: State, after: State) -> Bool {
  after.patches.all_changes(before.patches, (_, old_row, new_row) => {
    (none, some(patch)) = (old_row, new_row) else return true
    (current, next) = (before.live_roster(), patch.contents.roster)
    is_within_limit(:weapon, current, next) and is_within_limit(:creature, current, next)
  })
}

// This has its own numbers, since it judges the code that counts and refuses.
pub fn is_within_limit(kind: Kind, current: Roster, next: Roster) -> Bool {
  wanted = next.count((_, entry) => entry.kind() == kind)
  wanted <= (if kind is :weapon { 200 } else { 400 })
    or wanted <= current.count((_, entry) => entry.kind() == kind)
}

pub fn patches_stay(before: State, after: State) -> Bool {
  after.patches.all_old_rows(before.patches, _ => false)
}

pub fn follows_are_own(before: State, after: State, tx: Tx) -> Bool {
  after.follows.all_changes(before.follows, ((player_id, _), _, _) => player_id == tx.user_id)
}

// A patch's notes start from the one that's numbered just before it, and the last is live.
pub fn has_no_gaps(before: State, after: State) -> Bool {
  after.patches.all_changes(before.patches, (number, _, new_row) => {
    new_row is none or 1 <= number <= after.patches.size()
  })
}
