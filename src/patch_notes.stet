// A patch as it's shown. A draft, a preview and a released patch are all written up by this one
// function, so they can't tell different stories about the same numbers.
import ../share/changes { Change }
import ../share/notes { Note }
import ../share/roster { Roster }
import ./patch_draft { Contents, Heading }

// `lineup` has every entry's numbers, before and after, and `notes` has just the edits.
pub data PatchNotes {
  number: Int,
  heading: Heading,
  reasons: Map<Text, Text>,
  lineup: List<Change>,
  notes: List<Note>,
}

pub fn PatchNotes.new(number: Int, previous: Roster, contents: Contents) -> PatchNotes {
  claim result.shows(number, previous, contents)

  PatchNotes {
    number,
    heading: contents.heading,
    reasons: contents.reasons,
    lineup: changes.lineup(previous, contents.roster),
    notes: notes.between(previous, contents.roster),
  }
}

// Whether all that's shown, the numbers as well as the notes, is about these two versions.
pub spec fn PatchNotes.compares(self, previous: Roster, next: Roster) -> Bool {
  @lineup == changes.lineup(previous, next) and @notes == notes.between(previous, next)
}

// Whether this is that patch, with its own number and words, on top of `previous`.
pub spec fn PatchNotes.shows(self, number: Int, previous: Roster, contents: Contents) -> Bool {
  @number == number
    and @heading == contents.heading
    and @reasons == contents.reasons
    and @compares(previous, contents.roster)
}
