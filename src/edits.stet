// What designers do to the weapons and creatures in a draft.
import calls { Edit, Seen }
import server/backend { Tx, User }
import ../share/naming
import ../share/plans { Plan }
import ../share/roster { Entry, Roster }
import ./access
import ./limits
import ./overtaking
import ./patch_draft { PatchDraft }
import ./state { State }

// `current` is the entry as it's live, or none if the draft adds it.
pub data DraftEntry { key id: Text, current: Entry?, plan: Plan }

// Returns none if the entry is neither live nor added by the draft.
pub fn draft_entry(draft: PatchDraft, live_roster: Roster, id: Str) -> DraftEntry? {
  (current, drafted) = (live_roster.get(id), draft.edits.get(id))
  wanted = if drafted is some(it) { it.proposal.applied_to(current) } else { current }
  entry = if wanted is some(kept) { kept } else { try current }
  plan = Plan { entry, is_retired: wanted is none, reason: drafted?.reason else "" }
  DraftEntry { id, current, plan }
}

fn existing_entry(draft: PatchDraft, live_roster: Roster, id: Str) -> DraftEntry {
  draft_entry(draft, live_roster, id) else fail calls.invalid("That's no longer in this draft.")
}

pub const name_is_taken = "That name is taken in this draft."

fn check_name_is_free(wanted: Roster, id: Str, field: Str) {
  if roster.has_namesake(wanted, id) { fail calls.invalid(name_is_taken, field: field) }
}

// Players see an entry's id, so it leaves out the part of a store's id that tells when it was made.
pub fn new_entry_id(edit tx: Tx) -> Text { tx.new_id()[14..] }

// Whether the saved draft would leave that entry as `wanted`, if it were released now.
spec fn would_release(db: State, draft_id: Str, id: Str, wanted: Entry?) -> Bool {
  draft = db.saved_draft(draft_id) else return false
  current = db.live_roster().get(id)
  wanted == if draft.edits.get(id) is some(it) { it.proposal.applied_to(current) } else { current }
}

// Whether everyone's other work is as it was: this draft's words and other edits, and other drafts.
spec fn keeps_the_rest(before: State, after: State, draft_id: Str, id: Str) -> Bool {
  (some(was), some(now)) =
    (before.saved_draft(draft_id), after.saved_draft(draft_id)) else return false
  now.heading == was.heading
    and (every other: Text { other == id or now.edits.get(other) == was.edits.get(other) })
    and after.keeps_other_drafts(before, draft_id)
}

// Whether the entry's edit has that reason, if it has an edit.
spec fn has_reason(db: State, draft_id: Str, id: Str, reason: Str) -> Bool {
  db.saved_draft(draft_id) is some(draft)
    and if draft.edits.get(id) is some(it) { it.reason == reason }
}

export mutation add(user: User, edit db: State, edit tx: Tx, draft_id: Text, plan: Plan) {
  claim if succeeds {
    any id: Text {
      would_release(db, draft_id, id, plan.entry)
        and has_reason(db, draft_id, id, plan.reason)
        and keeps_the_rest(old db, db, draft_id, id)
    }
  }

  access.permit(tx, :edit_drafts)
  (saved, live_roster) = (access.draft(db, user, draft_id), db.live_roster())
  if plan.is_retired { fail calls.invalid("Something new can't be retired.") }
  if naming.why_unreadable(plan.entry.name) is some(why) {
    fail calls.invalid(why, field: "entry.name")
  }

  id = new_entry_id(edit tx)
  var edited = copy saved
  edited.propose(id, none, plan.entry, plan.reason, db.patches.size())
  next = edited.contents(live_roster).roster
  limits.check_room(plan.entry.kind(), live_roster, next)
  check_name_is_free(next, id, "entry.name")
  db.revise_draft(tx, draft_id, saved, edited)
  prove would_release(db, draft_id, id, plan.entry)
    and has_reason(db, draft_id, id, plan.reason)
    and keeps_the_rest(old db, db, draft_id, id)
}

// Only the plan is read from what's typed. The rest is there so that a form which doesn't have the
// live numbers is refused, since a save clears the warning about another patch.
export mutation change(
  user: User,
  edit db: State,
  edit tx: Tx,
  draft_id: Text,
  id: Text,
  typed: Edit<DraftEntry>,
) -> DraftEntry {
  claim if succeeds { keeps_the_rest(old db, db, draft_id, id) }

  // The form had the live numbers, and the draft then has what was typed, apart from a name that
  // only looks like the live one, or is the draft's with other spacing.
  claim every was: DraftEntry {
    every now: DraftEntry {
      if succeeds and identical(typed, Edit.of(was, now)) {
        (drafted, sent) = (was.plan.entry.name, now.plan.entry.name)
        spaced = if naming.form_text(sent) == naming.form_text(drafted) { drafted } else { sent }

        name = match was.current {
          some(current) if naming.look_alike(spaced, current.name) => current.name
          else => spaced
        }

        typed_entry = if now.plan.is_retired {
          none
        } else {
          some(Entry { ..now.plan.entry, name })
        }

        was.current == db.live_roster().get(id)
          and would_release(db, draft_id, id, typed_entry)
          and has_reason(db, draft_id, id, now.plan.reason)
      }
    }
  }

  access.permit(tx, :edit_drafts)
  (saved, live_roster) = (access.draft(db, user, draft_id), db.live_roster())
  shown = existing_entry(saved, live_roster, id)
  plan = as_meant(shown, typed.over(shown).plan)
  check_plan(shown, plan)

  var edited = copy saved
  wanted = if plan.is_retired { none } else { some(plan.entry) }
  edited.propose(id, shown.current, wanted, plan.reason, db.patches.size())
  check_name_is_free(edited.contents(live_roster).roster, id, "plan.entry.name")

  // Saving a form as it was only counts as an edit if it answers another patch's change.
  answers_a_patch = saved.edits.get(id) is some(earlier)
    and overtaking.is_patched_since(db, id, earlier, db.patches.size())
  if plan != shown.plan or answers_a_patch { db.revise_draft(tx, draft_id, saved, edited) }

  // This leaves the claim about what was typed with only the name to work out.
  prove would_release(db, draft_id, id, wanted) and has_reason(db, draft_id, id, plan.reason)
  existing_entry(edited, live_roster, id)
}

// The plan to save for a form that began as `shown`. A retirement has no use for the name and
// numbers.
pub fn as_meant(shown: DraftEntry, typed: Plan) -> Plan {
  if typed.is_retired { return Plan { ..typed, entry: shown.plan.entry } }

  name = naming.meant(typed.entry.name, shown.plan.entry.name, shown.current?.name) catch bad {
    fail calls.invalid(bad.message, field: "plan.entry.name")
  }

  Plan { ..typed, entry: Entry { ..typed.entry, name } }
}

pub const kind_is_fixed = "A weapon can't become a creature, or a creature a weapon."

pub fn check_plan(shown: DraftEntry, plan: Plan) {
  if plan.entry.kind() != shown.plan.entry.kind() { fail calls.invalid(kind_is_fixed) }

  if plan.is_retired and shown.current is none {
    fail calls.invalid("That hasn't been released, so undo it instead.")
  }

  // A reason is only kept with an edit, so this one would be lost without a word.
  changes_nothing = not plan.is_retired and plan.entry == shown.current
  if changes_nothing and not plan.reason.is_blank() and plan.reason != shown.plan.reason {
    fail calls.invalid("Change a number or the name too, or there's nothing to explain.")
  }
}

// Takes an entry back to how it's live, or out of the draft if it's new.
export mutation undo(
  user: User,
  edit db: State,
  edit tx: Tx,
  draft_id: Text,
  seen: Seen<DraftEntry>,
) {
  claim if succeeds {
    would_release(db, draft_id, seen.value.id, db.live_roster().get(seen.value.id))
      and keeps_the_rest(old db, db, draft_id, seen.value.id)
  }

  access.permit(tx, :edit_drafts)
  (saved, id) = (access.draft(db, user, draft_id), seen.value.id)
  seen.check_unchanged(existing_entry(saved, db.live_roster(), id))
  var edited = copy saved
  _ = edited.edits.swap_remove(id)
  db.revise_draft(tx, draft_id, saved, edited)
}
