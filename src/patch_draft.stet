// A patch that's being written. It holds only its own edits, so that it doesn't undo another patch
// that's released meanwhile.
import ../share/naming
import ../share/plans { Reason }
import ../share/roster { Creature, Entry, Roster, Stat }

pub type Title = Text
  where not it.is_blank() and it.char_count() <= 80, "Enter a title of up to 80 characters."

pub type Summary = Text where it.char_count() <= 2_000, "Keep the summary to 2,000 characters."

// The words at the top of a patch's notes.
pub data Heading { title: Title, summary: Summary = "" }

// What a patch says. It holds all of the game's numbers, and not only those that it changes.
// `reasons` has what the designers said about their edits, by the entry's id.
pub data Contents { heading: Heading, roster: Roster, reasons: Map<Text, Text> = Map() }

// `was` is the entry as it was live when the designer made the edit.
pub type Proposal = add(Entry) | change(was: Entry, now: Entry) | retire

// `made_on` is the number of the patch that was live then. Earlier releases of the app didn't save
// it.
pub data DraftEdit { proposal: Proposal, reason: Reason, made_on: Int? = none }

// `edits` goes by the entry's id, and `revision` goes up each time that the draft is edited.
pub data PatchDraft {
  heading: Heading,
  edits: Map<Text, DraftEdit> = Map(),
  revision: Int = 1,
  editor_id: Text,
  edited_at: Moment,
}

// What the patch would say if it were released on top of `current`.
pub fn PatchDraft.contents(self, current: Roster) -> Contents {
  // Every edit is made, and nothing else is changed.
  claim every id, drafted in @edits {
    result.roster.get(id) == drafted.proposal.applied_to(current.get(id))
  }

  claim every id: Text {
    if not @edits.has(id) { result.roster.get(id) == current.get(id) }
  }

  // The words are the designers' own, and a reason only goes out with an edit that changes
  // something.
  claim result.heading == @heading
  claim every id: Text {
    reason = @edits.get(id)?.reason else ""
    is_shown = result.roster.get(id) != current.get(id) and not reason.is_blank()
    if is_shown { result.reasons.get(id) == reason } else { not result.reasons.has(id) }
  }

  var roster = copy current, reasons = Map<Text, Text>()
  for id, drafted in @edits {
    edited = drafted.proposal.applied_to(current.get(id))
    if edited == current.get(id) { continue }
    if edited is some(entry) { roster[id] = entry } else { _ = roster.swap_remove(id) }
    if not drafted.reason.is_blank() { reasons[id] = drafted.reason }
  }

  Contents { heading: @heading, roster, reasons }
}

pub fn Proposal.applied_to(self, current: Entry?) -> Entry? {
  // An edit to something that has since been retired doesn't bring it back.
  claim match self {
    :add(entry) => result == entry
    :change(was, now) => if current is some(saved) {
      result is some(entry) and takes_just_the_edit(was, now, saved, entry)
    } else {
      result is none
    }
    :retire => result is none
  }

  match self {
    :add(entry) => entry
    :change(was, now) => merged(was, now, try current)
    :retire => none
  }
}

// Whether `entry` has each part that the designer changed as they typed it, and each other part as
// it's live. A name that another patch has given it is kept too, if the designer's looks just like
// it. An entry keeps its kind, so the three are always of one.
spec fn takes_just_the_edit(was: Entry, now: Entry, current: Entry, entry: Entry) -> Bool {
  is_named_already = current.name != was.name and naming.look_alike(now.name, current.name)
  entry.name
      == (if now.name != was.name and not is_named_already { now.name } else { current.name })
    and if was.kind() == now.kind() and was.kind() == current.kind() {
      every stat: Stat {
        source = if now.number(stat) != was.number(stat) { now } else { current }
        entry.number(stat) == source.number(stat)
      }
    }
}

// Takes from `now` just what the designer changed, and the rest from `current`.
fn merged(was: Entry, now: Entry, current: Entry) -> Entry {
  claim if current == was { result == now }
  claim if now == was { result == current }
  claim takes_just_the_edit(was, now, current, result)

  stats = match (was.stats, now.stats, current.stats) {
    (:creature(seen), :creature(typed), :creature(saved)) => :creature(Creature {
      health: if typed.health == seen.health { saved.health } else { typed.health },
      armor: if typed.armor == seen.armor { saved.armor } else { typed.armor },
    })
    else => if now.stats == was.stats { copy current.stats } else { copy now.stats }
  }

  // Another patch may have made the same rename, give or take a stray space.
  keeps_name =
    now.name == was.name or (current.name != was.name and naming.look_alike(now.name, current.name))
  Entry { name: if keeps_name { current.name } else { now.name }, stats }
}

// Records that the entry should go from `current` to `wanted`, in place of any earlier edit to it.
// `current` is from the patch numbered `made_on`.
pub fn PatchDraft.propose(
  edit self,
  id: Str,
  current: Entry?,
  wanted: Entry?,
  reason: Reason,
  made_on: Int,
) {
  claim if wanted == current {
    not @edits.has(id)
  } else {
    @edits.get(id) is some(drafted) and drafted.proposal.applied_to(current) == wanted
  }

  claim @revision == old @revision

  // Whatever is released meanwhile, the draft won't undo a number that the designer left alone.
  claim if current is some(seen) and wanted is some(typed) and @edits.get(id) is some(drafted) {
    every later: Entry {
      drafted.proposal.applied_to(later) is some(entry)
        and takes_just_the_edit(seen, typed, later, entry)
    }
  }

  // Nobody's other edits are lost.
  claim every other: Text { other == id or @edits.get(other) == (old @edits).get(other) }

  if wanted == current {
    _ = @edits.swap_remove(id)
    return
  }

  proposal: Proposal = match (current, wanted) {
    (some(was), some(now)) => :change(was, now)
    (none, some(entry)) => :add(entry)
    (_, none) => :retire
  }

  @edits[id] = DraftEdit { proposal, reason, made_on }
}
