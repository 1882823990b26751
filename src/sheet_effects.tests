// Generated histories between a download and its import, against a plain model of NOTES.md.
import ../share/game_helpers { creature, game, weapon }
import ../share/plans { Plan }
import ../share/roster { Entry }
import ../share/sheet { Column, cell }
import ./edits
import ./sheet_cells { Ref, parts }
import ./sheet_helpers { Grid }
import ./sheet_reader
import ./sheet_writer
import ./state_helpers { empty_draft, state_after }

// ## What happens in the app

// Each slot's name is its id. The pike starts outside the game.
type Slot = sword | troll | pike
type Small = Int where 1 <= it <= 3

// An entry's name is its slot's with a number, so no two are alike.
data Look { name: Small, first: Small, second: Small }

fn entry_of(slot: Slot, look: Look) -> Entry {
  name = "{slot.name} {look.name}"
  if slot is :troll { creature(name, look.first, look.second) } else { weapon(name, look.first) }
}

// A `look` of none retires the entry, or undoes its add.
data Move { is_hotfix: Bool, slot: Slot, look: Look?, reason: Small? }

data World { current: Roster, draft: PatchDraft }

fn launched() -> World {
  look = Look { name: 1, first: 1, second: 1 }
  var current = game([])
  for slot in [Slot.sword, Slot.troll] { current[slot.name] = entry_of(slot, look) }
  World { current, draft: empty_draft() }
}

fn World.play(edit self, moves: [Move]) {
  for move in moves {
    (id, wanted) = (move.slot.name, move.look.map(look => entry_of(move.slot, look)))
    if not move.is_hotfix {
      reason = move.reason.map(n => "Reason {n}") else ""
      @draft.propose(id, @current.get(id), wanted, reason, 1)
    } else if move.slot is not :pike and @current.has(id) {
      if wanted is some(entry) { @current[id] = entry } else { _ = @current.swap_remove(id) }
    }
  }
}

fn World.plan(self, id: Str) -> Plan? { edits.draft_entry(@draft, @current, id)?.plan }

fn World.cells(self, id: Str) -> List<Text>? {
  plan = try @plan(id)
  parts.map(column => cell(plan, column))
}

fn World.review(self, text: Str) -> (Effects, List<Problem>) {
  found = sheet_reader.read(text)
  var problems = copy found.problems
  effects = of_rows(found.rows, @draft, @current, "seed", edit problems)
  problems.append(problems_with(effects, @draft, @current))
  (effects, problems)
}

fn World.imported(self, effects: Effects) -> World {
  World {
    ..self,
    draft: applied(effects, @draft, state_after([launched().current, copy @current])),
  }
}

test "an untouched sheet changes nothing, whatever has happened since" (
  before: [Move; 3],
  since: [Move; 4],
  is_of_patch: Bool,
) {
  var world = launched()
  world.play(before)
  text = if is_of_patch {
    sheet_writer.of_patch(world.current)
  } else {
    sheet_writer.of_draft(world.draft, world.current)
  }

  world.play(since)
  (effects, problems) = world.review(text)
  expect problems.is_empty() and effects.all((_, effect) => not effect.is_change())
  expect world.imported(effects).draft == world.draft
}

// ## What happens in the spreadsheet

type Part = name | first | second | retire | reason

// A `value` of none empties the cell.
data Typing { slot: Slot, part: Part, value: Small? }

fn Typing.column(self) -> Column {
  match @part {
    :name => :name
    :retire => :retire
    :reason => :reason
    else => if @slot is not :troll { :damage } else if @part is :first { :health } else { :armor }
  }
}

fn Typing.text(self) -> Text {
  n = @value else return ""
  match @part {
    :name => "{@slot.name} {n}"
    :retire => if n == 1 { "yes" } else { "no" }
    :reason => "Reason {n}"
    else => "{n}"
  }
}

// Each list has an entry's cells: kind, name, three numbers, retire and reason. Returns what the
// draft has after the import, or none for a problem.
fn model(was: [Text], typed: [Text], drafted: [Text], released: List<Text>?) -> List<Text>? {
  var due = List.filled_by(7, i => {
    if typed[i] != was[i] and not typed[i].is_empty() { typed[i] } else { drafted[i] }
  })

  if due == drafted { return due }
  if due[5] == "yes" { return (try released)[..5] + due[5..] }
  if released is some(cells) and cells[..5] == due[..5] {
    if due[6] != drafted[6] { return none }
    due[6] = ""
  }

  due
}

test "an edited sheet does what the model does, and its review says just that" (
  before: [Move; 2],
  since: [Move; 3],
  typings: [Typing; 4],
) {
  var world = launched()
  world.play(before)
  original = Grid(sheet_writer.of_draft(world.draft, world.current))
  var grid = copy original
  ids = grid.rows.map(row => Ref.read(row[7])?.id else "")
  for typing in typings {
    row = ids.find(typing.slot.name) else continue
    grid.rows[row][Int(typing.column())] = typing.text()
  }

  world.play(since)
  (effects, problems) = world.review(grid.text())
  after = world.imported(effects)
  bare = World { ..world, draft: empty_draft() }
  for row in 1..ids.size {
    (id, was, typed) = (ids[row], original.rows[row], grid.rows[row])
    has_problem = problems.any(problem => problem.row == row + 1)
    drafted = world.cells(id) else {
      expect has_problem == parts.any(it => typed[Int(it)] != was[Int(it)] and typed[Int(it)] != "")
      continue
    }

    due = model(was, typed, drafted, bare.cells(id)) else {
      expect has_problem
      continue
    }

    expect not has_problem and after.cells(id) == due
    effect = effects.get(id)
    expect (effect?.is_change() == true) == (due != drafted)
    if effect is some(it) {
      expect it.before == world.plan(id) and it.after == after.plan(id)
    }

    for i, column in parts {
      is_newer = drafted[i] != was[i]
      expect (effect?.clashes.has(column) == true) == (is_newer and due[i] != drafted[i])
      expect (effect?.kept.has(column) == true)
        == (is_newer and typed[i] == was[i] and due[i] == drafted[i])
    }
  }
}
