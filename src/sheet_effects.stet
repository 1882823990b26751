// What a whole sheet does to a draft. It finds each row's entry, and judges the result.
import ../share/naming
import ../share/plans { Plan }
import ../share/roster { Entry, Kind, Roster }
import ../share/sheet { Effect, Problem }
import ./edits
import ./limits
import ./overtaking
import ./patch_draft { PatchDraft }
import ./sheet_cells
import ./sheet_csv { Row }
import ./sheet_rows { is_savable }
import ./state { State }

// By the entry's id, in the order of the rows.
pub type Effects = Map<Text, Effect>

// What the draft's screen and its sheet have for that entry.
pub spec fn plan_in(draft: PatchDraft, current: Roster, id: Str) -> Plan? {
  edits.draft_entry(draft, current, id)?.plan
}

// Whether the effect starts from what the draft has, and ends at something that it can hold.
pub spec fn fits(effect: Effect, id: Str, draft: PatchDraft, current: Roster) -> Bool {
  effect.before == plan_in(draft, current, id)
    and if effect.is_change() { is_savable(effect.after, current.get(id)) }
}

// A new entry's id is made from `seed` and its name, so that a review can give the very draft that
// its import will save. Nobody should be able to guess `seed`, and no other import should have it.
pub fn of_rows(
  rows: [Row],
  draft: PatchDraft,
  current: Roster,
  seed: Str,
  edit problems: List<Problem>,
) -> Effects {
  claim every id, effect in result { fits(effect, id, draft, current) }
  claim if rows.all(row => sheet_rows.is_untouched(row)) {
    every _, effect in result { not effect.is_change() }
  }

  names = ids_by_name(draft, current)
  var effects: Effects = Map(), first_rows = Map<Text, Int>()
  for row in rows {
    id = id_for(row, names, seed, edit problems) else continue
    effect = effect_on(id, row, draft, current, edit problems)
    if first_rows.get(id) is some(first) {
      message = "This is a second row for the entry in row {first}."
      problems.push(Problem { row: row.number, message })
      continue
    }

    first_rows[id] = row.number
    if effect is some(it) and (it.is_change() or not it.kept.is_empty()) { effects[id] = it }
  }

  effects
}

fn effect_on(
  id: Str,
  row: Row,
  draft: PatchDraft,
  current: Roster,
  edit problems: List<Problem>,
) -> Effect? {
  if edits.draft_entry(draft, current, id) is some(shown) {
    return sheet_rows.change(row, shown, edit problems)
  }

  if row.ref is none {
    return sheet_rows.add(row, try sheet_rows.kind_of(row), edit problems)
  }

  if not sheet_rows.is_untouched(row) {
    message = "This entry is neither live nor in this draft. To add it, empty the ref."
    problems.push(Problem { row: row.number, column: :ref, message })
  }

  none
}

// ## Applying them

// The entry as the effect leaves it, or none if it's retired.
fn wanted(effect: Effect) -> Entry? {
  if effect.after.is_retired { none } else { effect.after.entry }
}

// The draft that an import saves.
pub fn applied(effects: Effects, draft: PatchDraft, db: State) -> PatchDraft {
  spec live_game = db.live_roster()
  claim result.heading == draft.heading and result.revision == draft.revision
  claim every id: Text {
    if effects.get(id) is some(effect) and effect.is_change() {
      if is_savable(effect.after, live_game.get(id)) {
        plan_in(result, live_game, id) == effect.after
      }
    } else {
      result.edits.get(id) == draft.edits.get(id)
    }
  }

  claim overtaking.stays_overtaken(db, draft, result)
  claim if every _, effect in effects { not effect.is_change() } { result == draft }

  current = db.live_roster()
  var edited = copy draft
  for id, effect in effects {
    if not effect.is_change() { continue }
    made_on = overtaking.imported_on(db, draft, id)
    edited.propose(id, current.get(id), wanted(effect), effect.after.reason, made_on)
  }

  edited
}

// The draft's game once the effects are applied.
fn game_after(effects: Effects, draft: PatchDraft, current: Roster) -> Roster {
  claim every id: Text {
    if effects.get(id) is some(effect) and effect.is_change() {
      result.get(id) == wanted(effect)
    } else {
      result.get(id) == draft.contents(current).roster.get(id)
    }
  }

  var next = draft.contents(current).roster
  for id, effect in effects {
    if not effect.is_change() { continue }
    if wanted(effect) is some(entry) { next[id] = entry } else { _ = next.swap_remove(id) }
  }

  next
}

// Proves that a review looks for repeated names and broken limits in the very game that its import
// saves. Nothing runs this.
pub fn the_judged_game_is_saved(
  effects: Effects,
  draft: PatchDraft,
  db: State,
  id: Text,
) -> ProofOnly<Bool> {
  claim if every its_id, effect in effects { fits(effect, its_id, draft, db.live_roster()) } {
    result
  }

  current = db.live_roster()
  saved = applied(effects, draft, db).contents(current).roster
  judged = game_after(effects, draft, current)
  proof_only(saved.get(id) == judged.get(id))
}

// ## Finding a row's entry

// A name can have several entries, if another patch has released one that this draft also uses.
type Names = Map<(Kind, Text), List<Text>>

fn names_in(game: Roster) -> Names {
  var names: Names = Map()
  for id, entry in game {
    names.get_or_insert((entry.kind(), naming.clash_key(entry.name)), []).push(id)
  }

  names
}

// An entry that the draft retires only has its name if no other does.
fn ids_by_name(draft: PatchDraft, current: Roster) -> Names {
  next = draft.contents(current).roster
  var retired = copy current
  retired.retain((id, _) => not next.has(id))
  var names = names_in(retired)
  for name, ids in names_in(next) { names[name] = ids }
  names
}

// Returns none if the row doesn't say which entry it's for.
fn id_for(row: Row, names: Names, seed: Str, edit problems: List<Problem>) -> Text? {
  if row.ref is some(ref) { return ref.id }

  (kind, name) = (sheet_rows.kind_of(row), row.filled(:name))
  if kind is none {
    problems.push(Problem { row: row.number, column: :kind, message: sheet_rows.unknown_kind })
  }

  if name is none {
    problems.push(Problem { row: row.number, column: :name, message: "Enter a name." })
  }

  sought = (try kind, naming.clash_key(try name))
  ids = names.get(sought) else return sheet_cells.digest("{seed} {sought.0.name} {sought.1}", 9)
  if ids is [id] { return id }
  message = "More than one entry in this draft has this name. Use a downloaded row, with its ref."
  problems.push(Problem { row: row.number, column: :name, message })
  none
}

// ## Judging the result

// As in the forms, a repeated name only stops the entries that have it from changing, and a limit
// only stops an add.
pub fn problems_with(effects: Effects, draft: PatchDraft, current: Roster) -> List<Problem> {
  next = game_after(effects, draft, current)
  var problems = List<Problem>()
  for kind in Kind.all {
    if effects.any((_, it) => it.before is none and it.after.entry.kind() == kind) {
      limits.check_room(kind, current, next) catch e {
        problems.push(Problem { message: e.message })
      }
    }
  }

  for _, ids in names_in(next) {
    if ids.size == 1 { continue }
    for id in ids {
      if effects.get(id) is some(effect) and effect.is_change() {
        problems.push(Problem { row: effect.row, column: :name, message: edits.name_is_taken })
      }
    }
  }

  problems
}
