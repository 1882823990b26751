// Starting, reading and discarding drafts.
import calls { Edit, Seen }
import server/backend { Tx, User }
import ../share/changes
import ./access
import ./account
import ./edits { DraftEntry }
import ./limits
import ./overtaking
import ./patch_draft { Heading, PatchDraft, Title }
import ./patch_notes { PatchNotes }
import ./sheet_writer
import ./state { State }

// One state of a draft. A decision about the draft passes this back, to say what it was about.
pub data Version { id: Text, revision: Int }

// `patch` is what the draft would say if it were the next to be released. `overtaken` names the
// entries that another patch has changed since they were edited here. `over_limits` says if the
// game would be too large to release.
pub data OpenDraft {
  version: Version,
  editor: Text,
  edited_at: Moment,
  patch: PatchNotes,
  entries: List<DraftEntry>,
  overtaken: List<Text>,
  over_limits: Text?,
}

pub data ListedDraft {
  key id: Text,
  title: Text,
  editor: Text,
  edited_at: Moment,
  edited_names: List<Text>,
}

// Gives the one that was edited last first.
export query list(user: User, db: State) -> List<ListedDraft> {
  current = db.live_roster()
  listed = access.drafts(db, user).map(((id, draft)) => {
    lineup = changes.lineup(current, draft.contents(current).roster)
    ListedDraft {
      id,
      title: draft.heading.title,
      editor: account.name_of(db, draft.editor_id),
      edited_at: draft.edited_at,
      edited_names: lineup.filter(change => change.is_edit()).map(change => change.name()),
    }
  })

  listed.sorted_by(draft => draft.edited_at).reversed()
}

export query one(user: User, db: State, id: Text) -> OpenDraft {
  // A draft is shown as the next patch, on top of what's live now.
  claim if succeeds {
    db.saved_draft(id) is some(saved)
      and result.patch.shows(db.next_number(), db.live_roster(), saved.contents(db.live_roster()))
      and result.version == Version { id, revision: saved.revision }
  }

  draft = access.draft(db, user, id)
  current = db.live_roster()
  contents = draft.contents(current)
  patch = PatchNotes(db.next_number(), current, contents)
  OpenDraft {
    version: Version { id, revision: draft.revision },
    editor: account.name_of(db, draft.editor_id),
    edited_at: draft.edited_at,
    entries: patch.lineup.filter_map(change => edits.draft_entry(draft, current, change.id)),
    overtaken: overtaking.overtaken_names(db, draft, db.patches.size()),
    over_limits: limits.why_too_large(current, contents.roster),
    patch,
  }
}

// The draft's numbers, retirements and reasons, as CSV.
export query sheet(user: User, db: State, id: Text) -> Text {
  sheet_writer.of_draft(access.draft(db, user, id), db.live_roster())
}

// Returns the new draft's id.
export mutation start(_: User, edit db: State, edit tx: Tx, title: Title) -> Text {
  access.permit(tx, :edit_drafts)
  id = tx.new_id()
  draft = PatchDraft { heading: Heading { title }, editor_id: tx.user_id, edited_at: tx.now }
  db.drafts.insert(id, state.for_studio(draft))
  id
}

export mutation set_heading(
  user: User,
  edit db: State,
  edit tx: Tx,
  id: Text,
  change: Edit<Heading>,
) -> Heading {
  claim if succeeds {
    db.saved_draft(id)?.edits == (old db).saved_draft(id)?.edits
      and db.keeps_other_drafts(old db, id)
  }

  access.permit(tx, :edit_drafts)
  saved = access.draft(db, user, id)
  heading = change.over(saved.heading)
  db.revise_draft(tx, id, saved, PatchDraft { ..saved, heading })
  heading
}

export mutation discard(user: User, edit db: State, edit tx: Tx, seen: Seen<Version>) {
  // Nobody's work is discarded unseen.
  claim if succeeds {
    (old db).saved_draft(seen.value.id)?.revision == seen.value.revision
      and db.keeps_other_drafts(old db, seen.value.id)
  }

  access.permit(tx, :edit_drafts)
  id = seen.value.id
  saved = access.draft(db, user, id)
  seen.check_unchanged(
    Version { id, revision: saved.revision },
    message: "This draft has been edited since you saw it. Look again before you discard it.",
  )
  db.remove_draft(id)
}
