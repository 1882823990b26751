// What has happened to a weapon or a creature between two versions of the game.
import ./roster { Entry, Kind, Roster, Stat }
import ./rulebook

// `before` is none for an entry that's new, and `after` for one that's retired.
pub data Change { key id: Text, before: Entry?, after: Entry? }

pub fn Change.between(before: Roster, after: Roster, id: Str) -> Change {
  claim result == rulebook.change_to(id, before, after)

  Change { id, before: before.get(id), after: after.get(id) }
}

pub fn Change.is_edit(self) -> Bool { @before != @after }

pub fn Change.is_new_or_retired(self) -> Bool { @before is none or @after is none }

// The entry as it is, or as it last was if it's retired.
pub fn Change.latest(self) -> Entry? {
  if @after is none { @before } else { @after }
}

pub fn Change.name(self) -> Text { @latest()?.name else "" }

pub fn Change.kind(self) -> Kind { @latest()?.kind() else :weapon }

// The numbers that a note shows.
pub fn Change.changed_stats(self) -> List<Stat> {
  // Whatever differs, apart from the name, is one of these. So a new field can't go unmentioned.
  claim result.is_empty() == (@before?.stats == @after?.stats)
  claim every stat: Stat {
    result.has(stat) == (@before?.number(stat) != @after?.number(stat))
  }

  Stat.all.filter(stat => @before?.number(stat) != @after?.number(stat))
}

// Lists everything that's in either version, edited or not. Weapons come first, by name.
pub fn lineup(before: Roster, after: Roster) -> List<Change> {
  claim every change in result { change == Change.between(before, after, change.id) }
  claim every id: Text {
    if before.has(id) or after.has(id) { result.has(Change.between(before, after, id)) }
  }

  // Nothing else is listed, and nothing is listed twice.
  claim every change in result { before.has(change.id) or after.has(change.id) }
  claim result.all_distinct(change => change.id)

  ids = after.keys() + before.keys().filter(id => not after.has(id))
  prove every id: Text {
    if before.has(id) or after.has(id) { ids.has(id) }
  }

  var everything = ids.map(id => Change.between(before, after, id))
  everything.sort_by(change => (Int(change.kind()), change.name().lower_ascii()))
  everything
}
