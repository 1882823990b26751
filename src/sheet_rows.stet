// What one row of a sheet does to its entry. A cell that has a problem is left out and the rest
// still count, so that it doesn't make other rows look wrong too.
import calls
import ../share/naming
import ../share/plans { Plan, Reason, longest_reason }
import ../share/roster { Creature, Entry, Health, Kind, Points, Stat, Stats, Weapon }
import ../share/sheet { Column, Effect, Problem, cell }
import ./edits { DraftEntry }
import ./sheet_cells { Ref, as_typed, mark, parts }
import ./sheet_csv { Row }

// Whether a draft would hold that plan just as it is, for an entry that's live as `current`.
pub spec fn is_savable(plan: Plan, current: Entry?) -> Bool {
  if plan.is_retired { current == plan.entry } else { current != plan.entry or plan.reason == "" }
}

// Returns none unless the cell asks for something. Without a ref, the name only finds the entry.
fn request(row: Row, column: Column) -> Text? {
  text = try row.filled(column)
  is_idle = if row.ref is some(ref) { ref.had(column, text) } else { column is :name }
  if is_idle { none } else { text }
}

pub fn is_untouched(row: Row) -> Bool {
  // A row is untouched if it has the cells and the ref that a download gives any entry.
  claim every id: Text {
    every plan: Plan {
      if row.ref == Ref(id, plan)
          and every column in parts { row.cells.get(column) == cell(plan, column) } {
        result
      }
    }
  }

  row.ref is not none and parts.all(column => request(row, column) is none)
}

// ## An entry that's in the draft

// Whether each number that the row leaves empty, or as it was downloaded, is the same in both.
spec fn keeps_idle_numbers(row: Row, was: Plan, now: Plan) -> Bool {
  (request(row, :damage) is not none or now.entry.number(:damage) == was.entry.number(:damage))
    and (request(row, :health) is not none
      or now.entry.number(:health) == was.entry.number(:health))
    and (request(row, :armor) is not none or now.entry.number(:armor) == was.entry.number(:armor))
}

pub fn change(row: Row, shown: DraftEntry, edit problems: List<Problem>) -> Effect {
  claim result.before == shown.plan
  claim not result.is_change() or is_savable(result.after, shown.current)
  claim if is_untouched(row) { not result.is_change() and problems == old problems }

  // An old sheet can't undo a hotfix or a colleague's work, short of retiring the entry.
  claim result.after.is_retired or keeps_idle_numbers(row, shown.plan, result.after)

  (before, after) = (shown.plan, plan_for(row, shown, edit problems))
  var effect = Effect { row: row.number, before, after }
  ref = row.ref else return effect
  for column in parts {
    if ref.had(column, cell(before, column)) { continue }
    if cell(after, column) != cell(before, column) {
      effect.clashes.push(column)
    } else if row.cells.get(column) is some(text) and ref.had(column, text) {
      effect.kept.push(column)
    }
  }

  effect
}

// Retire comes first, since it decides whether the name and numbers matter.
const in_order: List<Column> = [:retire, :kind, :name, :damage, :health, :armor, :reason]

fn plan_for(row: Row, shown: DraftEntry, edit problems: List<Problem>) -> Plan {
  var typed = copy shown.plan
  earlier = problems.size
  for column in in_order {
    invariant keeps_idle_numbers(row, shown.plan, typed)

    text = request(row, column) else continue
    if mark(column, text) == mark(column, cell(shown.plan, column)) { continue }
    enter(edit typed, column, text, shown.current) catch e {
      problems.push(Problem { row: row.number, column, message: e.message })
    }
  }

  if typed == shown.plan { return typed }
  plan = edits.as_meant(shown, typed) catch _ { panic("`enter` has checked a new name") }
  edits.check_plan(shown, plan) catch e {
    // A reason has nothing to explain if its number was refused, but that has been said.
    if plan.is_retired or problems.size == earlier {
      column: Column = if plan.is_retired { :retire } else { :reason }
      problems.push(Problem { row: row.number, column, message: e.message })
    }

    return shown.plan
  }

  if plan == shown.plan { plan } else { as_saved(plan, shown.current) }
}

// A retirement takes the place of any other edit, and a reason is only kept with an edit.
fn as_saved(plan: Plan, current: Entry?) -> Plan {
  live_entry = current else return plan
  if plan.is_retired { return Plan { ..plan, entry: live_entry } }
  if plan.entry == live_entry { Plan { entry: live_entry } } else { plan }
}

// ## A new entry

// Returns none if the row has a problem.
pub fn add(row: Row, kind: Kind, edit problems: List<Problem>) -> Effect? {
  claim if result is some(effect) { effect.before is none and not effect.after.is_retired }

  // Each part of this is either replaced, or reported as missing.
  stats: Stats = match kind {
    :weapon => :weapon(Weapon { damage: 0 })
    :creature => :creature(Creature { health: 1, armor: 0 })
  }

  var plan = Plan { entry: Entry { name: "New", stats } }
  earlier = problems.size
  for column in in_order {
    if row.filled(column) is some(text) {
      enter(edit plan, column, text, none) catch e {
        problems.push(Problem { row: row.number, column, message: e.message })
      }
    } else if column.stat() is some(stat) and kind.stats().has(stat) and not plan.is_retired {
      message = "No {kind.name} in this draft has this name, and a new one needs its {stat.name}."
      problems.push(Problem { row: row.number, column, message })
    }
  }

  if plan.is_retired {
    message = "No {kind.name} in this draft has this name, and something new can't be retired."
    problems.push(Problem { row: row.number, column: :retire, message })
  }

  if problems.size > earlier { none } else { Effect { row: row.number, before: none, after: plan } }
}

// ## One cell

pub const unknown_kind = "Enter weapon or creature."

pub fn kind_of(row: Row) -> Kind? { kind_in(try row.filled(:kind)) }

fn kind_in(text: Str) -> Kind? { Kind.from_name(mark(:kind, text)) }

// Does what typing `text` in that field of a form would. `current` is the entry as it's live.
fn enter(edit plan: Plan, column: Column, text: Str, current: Entry?) {
  claim every stat: Stat {
    column.stat() == stat or plan.entry.number(stat) == old plan.entry.number(stat)
  }

  match column {
    :kind => {
      kind = kind_in(text) else fail calls.invalid(unknown_kind)
      if kind != plan.entry.kind() { fail calls.invalid(edits.kind_is_fixed) }
    }
    :name => if not plan.is_retired {
      // A cell that looks like the draft's name never gets here, so only the live one can match.
      plan.entry.name = naming.meant(as_typed(text), none, current?.name) catch e {
        fail calls.invalid(e.message)
      }
    }
    :damage => enter_number(edit plan, :damage, text.trim())
    :health => enter_number(edit plan, :health, text.trim())
    :armor => enter_number(edit plan, :armor, text.trim())
    :retire => plan.is_retired = match mark(:retire, text) {
      "yes" => true
      "no" => false
      else => fail calls.invalid("Enter yes or no.")
    }
    :reason => plan.reason = Reason.of(as_typed(text))
      else fail calls.invalid("Keep the reason to {longest_reason} characters.")
    :ref => {}
  }
}

fn enter_number(edit plan: Plan, stat: Stat, text: Str) {
  if plan.entry.number(stat) is none {
    fail calls.invalid("A {plan.entry.kind().name} has no {stat.name}, so leave this empty.")
  }

  if not text.bytes.all(byte => byte.is_digit()) {
    fail calls.invalid("Enter a whole number in plain digits, such as 1200.")
  }

  if plan.is_retired { return }
  least = if stat is :health { 1 } else { 0 }
  plan.entry.stats = with_number(plan.entry.stats, stat, text)
    else fail calls.invalid("Enter a whole number from {least} to 9,999,999.")
}

// Returns none if it's out of range.
fn with_number(stats: Stats, stat: Stat, digits: Str) -> Stats? {
  number = try digits.parse_digits(10)
  match (stats, stat) {
    (:weapon(_), _) => :weapon(Weapon { damage: try Points.of(number) })
    (:creature(it), :health) => :creature(Creature { ..it, health: try Health.of(number) })
    (:creature(it), _) => :creature(Creature { ..it, armor: try Points.of(number) })
  }
}
