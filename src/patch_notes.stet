// A patch as it's shown. A draft, a preview and a released patch are all written up by this one
// function, so they can't tell different stories about the same numbers.
import ../share/changes { Change }
import ../share/notes { Note }
import ../share/roster { Roster }
import ./patch_draft { Contents, Heading }

// `lineup` has every entry's numbers, before and after, and `notes` has just the edits.
pub data PatchNotes {
  number: Int,
  heading: Heading,
  reasons: Map<Text, Text>,
  lineup: List<Change>,
  notes: List<Note>,
}

pub fn PatchNotes.new(number: Int, previous: Roster, contents: Contents) -> PatchNotes {
  PatchNotes {
    number,
    heading: contents.heading,
    reasons: contents.reasons,
    lineup: changes.lineup(previous, contents.roster),
    notes: notes.between(previous, contents.roster),
  }
}
