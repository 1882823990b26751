// Two designers, two producers and a visitor all act at once, on two drafts. Each run has its own
// moves and its own order of tasks, and some order of the calls has to explain every answer.
import calls { Seen }
import concurrency_check { Call, Timing }
import tasks
import server/scenarios { TestClient, anonymous }
import ../share/game_helpers { weapon }
import ../share/plans { Plan }
import ./drafts { Version }
import ./edits
import ./main { play }
import ./patch_notes { PatchNotes }
import ./patches
import ./releases { Stamp }
import ./scene_helpers { designer, drafted, producer }

type Slot = spring | summer
type Producer = pat | quin

// A designer adds one of three weapons, or discards the draft as they've just seen it.
type Move = axe | bow | club | discard

type Request =
  | add(Slot, name: Text)
  | read_draft(Slot)
  | discard(Slot, revision: Int)
  | take_preview(Producer, Slot)
  | read_preview(Producer, Slot)
  | release(Producer, Slot, revision: Int, number: Int)
  | read_latest

// `shown` has the names in a patch's notes, in order.
type Answer = done | refused | shown(revision: Int, number: Int, names: List<Text>)

// ## A plain model, from NOTES.md

data ModelDraft { names: List<Text>, revision: Int }
data ModelPreview { draft: ModelDraft, number: Int }

data Model {
  drafts: Map<Slot, ModelDraft>,
  previews: Map<(Producer, Slot), ModelPreview> = Map(),
  patches: List<List<Text>> = [],
}

fn Model.is_live(self, name: Str) -> Bool { @patches.any(names => names.has(name)) }

fn Model.answer(edit self, request: Request) -> Answer {
  next = @patches.size + 1
  match request {
    :add(slot, name) => {
      edit draft = @drafts.get(slot) else return :refused
      if draft.names.has(name) or @patches.any(it => it.has(name)) { return :refused }
      draft.names = (draft.names + [name]).sorted()
      draft.revision += 1
      :done
    }
    :read_draft(slot) => {
      draft = @drafts.get(slot) else return :refused
      :shown(draft.revision, next, draft.names)
    }
    :discard(slot, revision) => {
      if @drafts.get(slot)?.revision != revision { return :refused }
      _ = @drafts.swap_remove(slot)
      :done
    }
    :take_preview(who, slot) => {
      draft = @drafts.get(slot) else return :refused
      @previews[(who, slot)] = ModelPreview { draft, number: next }
      :done
    }
    :read_preview(who, slot) => {
      preview = @previews.get((who, slot)) else return :refused
      if not @drafts.has(slot) { return :refused }
      :shown(preview.draft.revision, preview.number, preview.draft.names)
    }
    :release(who, slot, revision, number) => {
      draft = copy (@drafts.get(slot) else return :refused)
      is_as_previewed = @previews.get((who, slot)) == ModelPreview { draft, number: next }
      is_as_seen = (revision, number) == (draft.revision, next)
      if not is_as_previewed or not is_as_seen { return :refused }
      if draft.names.any(name => @is_live(name)) { return :refused }
      @patches.push(draft.names)
      _ = @drafts.swap_remove(slot)
      :done
    }
    :read_latest => :shown(0, @patches.size, @patches.last() else return :refused)
  }
}

// ## The real server

data Caller { client: TestClient, draft_ids: List<Text> }

fn Caller.answer(self, request: Request) -> Answer {
  @send(request) catch error {
    expect error.kind is :invalid | :not_found or error.code == "changed_elsewhere"
    :refused
  }
}

fn Caller.id(self, slot: Slot) -> Text { @draft_ids[Int(slot)] }

fn Caller.send(self, request: Request) -> Answer {
  match request {
    :add(slot, name) => @client.send(Server.edits.add(@id(slot), Plan { entry: weapon(name, 9) }))
    :read_draft(slot) => {
      draft = @client.send(Server.drafts.one(@id(slot)))
      return shown(draft.version.revision, draft.patch)
    }
    :discard(slot, revision) =>
      @client.send(Server.drafts.discard(Seen.of(Version { id: @id(slot), revision })))
    :take_preview(_, slot) => @client.send(Server.releases.take_preview(@id(slot)))
    :read_preview(_, slot) => {
      preview = @client.send(Server.releases.my_preview(@id(slot))) else return :refused
      return shown(preview.stamp.revision, preview.patch)
    }
    :release(_, slot, revision, number) => {
      stamp = Stamp { draft_id: @id(slot), revision, number }
      released = @client.send(Server.releases.release(Seen.of(stamp)))
      expect released == number
    }
    :read_latest => {
      latest = @client.send(Server.patches.latest()) else return :refused
      return shown(0, latest.patch)
    }
  }

  :done
}

fn shown(revision: Int, patch: PatchNotes) -> Answer {
  :shown(revision, patch.number, patch.notes.map(note => note.change.name()))
}

// ## What each person does

type History = List<Call<Request, Answer>>

fn Caller.ask(self, request: Request, edit history: History) -> Answer {
  pace = Timing { gaps: [0s, 0s, 1ms, 5ms] }
  record = concurrency_check.call(request, pace, it => @answer(it))
  answer = copy record.result else panic("no call is canceled")
  history.push(record)
  answer
}

fn design(caller: Caller, moves: [(Slot, Move)]) -> History {
  var history: History = []
  for (slot, move) in moves {
    if move is not :discard {
      _ = caller.ask(:add(slot, move.name), edit history)
    } else if caller.ask(:read_draft(slot), edit history) is :shown(revision, _, _) {
      _ = caller.ask(:discard(slot, revision), edit history)
    }
  }

  history
}

fn produce(caller: Caller, who: Producer, slots: [Slot]) -> History {
  var history: History = []
  for slot in slots {
    _ = caller.ask(:take_preview(who, slot), edit history)
    if caller.ask(:read_preview(who, slot), edit history) is :shown(revision, number, _) {
      _ = caller.ask(:release(who, slot, revision, number), edit history)
    }
  }

  history
}

fn ask_each(caller: Caller, requests: [Request]) -> History {
  var history: History = []
  for request in requests { _ = caller.ask(request, edit history) }
  history
}

test "whoever acts at once, the answers are those of one call after another" (
  designs: [[(Slot, Move); 2]; 2],
  releases: [[Slot; 2]; 2],
) with scenarios {
  set_time_limit(5m)
  play(() => {
    team = [designer("dana"), designer("eli"), producer("pat"), producer("quin"), anonymous()]
    draft_ids = Slot.all.map(slot => drafted(team[0], slot.name, [weapon(slot.name, 9)]))
    callers = team.map(client => Caller { client, draft_ids })
    var histories = tasks.map_index(5, i => match i {
      0 | 1 => design(callers[i], designs[i])
      2 | 3 => produce(callers[i], Producer.all[i - 2], releases[i - 2])
      else => ask_each(callers[i], [:read_latest, :read_latest, :read_latest])
    })

    // These show what the others left behind.
    histories.push(ask_each(callers[0], [:read_draft(:spring), :read_draft(:summer), :read_latest]))

    expect first_unexplained(concurrency_check.merge(histories)) == none
  })
}

fn first_unexplained(history: History) -> (Request, Answer?)? {
  drafts = Map.of(Slot.all, slot => (slot, ModelDraft { names: [slot.name], revision: 2 }))
  violation = concurrency_check.find_violation(Model { drafts }, history, (edit model, call) => {
    call.result == model.answer(call.request)
  })

  violation.map(call => (copy call.request, copy call.result))
}
