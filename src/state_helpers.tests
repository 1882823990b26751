// Drafts and saved states, for the tests that call the server's functions without starting it.
import ../share/roster { Entry, Roster }
import ./patch_draft { Contents, Heading, PatchDraft }
import ./state { Patch, State }

pub fn empty_draft() -> PatchDraft {
  PatchDraft { heading: Heading { title: "Spring" }, editor_id: "dana", edited_at: Moment.epoch() }
}

// A draft with one edit, which was made while patch 1 was live.
pub fn draft_of(id: Str, current: Entry?, wanted: Entry?) -> PatchDraft {
  var draft = empty_draft()
  draft.propose(id, current, wanted, "Because.", 1)
  draft
}

// Each roster is the whole game after a patch.
pub fn state_after(games: [Roster]) -> State {
  var db = State {}
  for i, roster in games {
    contents = Contents { heading: Heading { title: "Patch" }, roster }
    db.patches.insert(i + 1, Patch { contents, draft_id: "{i}", released_at: Moment.epoch() })
  }

  db
}
