import tasks
import server/scenarios { TestClient, kill, start }
import ../share/notes { creature, weapon }
import ./drafts { designer, producer }
import ./main { play }
import ./patch_draft { Title }

with scenarios

pub fn entries(member: TestClient, draft_id: Str) -> List<DraftEntry> {
  member.send(Server.drafts.one(draft_id)).entries
}

pub fn entry_named(member: TestClient, draft_id: Str, name: Str) -> DraftEntry {
  found = entries(member, draft_id)
  copy (found.first_where(it => it.plan.entry.name == name) else panic("there's no {name}"))
}

pub fn set_plan(member: TestClient, draft_id: Str, name: Str, plan: Plan) {
  shown = entry_named(member, draft_id, name)
  _ = member.send(Server.edits.change(draft_id, shown.id, Edit.of(shown.plan, plan)))
}

// Starts a draft that adds each entry, or changes the one that has its name. Returns its id.
pub fn drafted(member: TestClient, title: Title, wanted: [Entry]) -> Text {
  id = member.send(Server.drafts.start(title))
  names = entries(member, id).map(it => Text(it.plan.entry.name))
  for entry in wanted {
    if names.has(entry.name) {
      set_plan(member, id, entry.name, Plan { entry })
    } else {
      member.send(Server.edits.add(id, Plan { entry }))
    }
  }

  id
}

test "a designer adds entries, changes one, and undoes another" {
  play(() => {
    dana = designer("dana")
    id = drafted(dana, "Launch", [creature("Troll", 30, 2), weapon("Sword", 12), weapon("Axe", 9)])
    set_plan(dana, id, "Sword", Plan { entry: weapon("Saber", 11) })
    dana.send(Server.edits.undo(id, Seen.of(entry_named(dana, id, "Axe"))))
    expect entries(dana, id).map(it => it.plan.entry)
      == [weapon("Saber", 11), creature("Troll", 30, 2)]
    expect dana.send(Server.drafts.one(id)).patch.notes[0].matchups[0].after == :hits(4)
  })
}

test "a designer's mistakes are explained" {
  play(() => {
    dana = designer("dana")
    id = drafted(dana, "Launch", [weapon("Sword", 12), weapon("Axe", 9)])
    expect dana.send(Server.edits.add(id, Plan { entry: weapon(" sword", 1) })) fails e
      and e.message == "That name is taken in this draft."
    expect set_plan(dana, id, "Axe", Plan { entry: weapon("SWORD", 9) }) fails e
      and e.message == "That name is taken in this draft."
    expect set_plan(dana, id, "Axe", Plan { entry: creature("Axe", 1, 0) }) fails e
      and e.message.contains("can't become a creature")
    expect set_plan(dana, id, "Axe", Plan { entry: weapon("Axe", 9), is_retired: true }) fails e
      and e.message.contains("undo it instead")
    expect dana.send(Server.edits.add(id, Plan {
      entry: weapon("Bow", 9),
      is_retired: true,
    })) fails e and e.message == "Something new can't be retired."

    dana.send(Server.edits.add(id, Plan { entry: creature("Sword", 1, 0) }))
  })
}

test "a producer can't add, change or undo" {
  play(() => {
    (id, pat) = (drafted(designer("dana"), "Launch", [weapon("Sword", 12)]), producer("pat"))
    plan = Plan { entry: weapon("Axe", 9) }
    expect pat.send(Server.edits.add(id, plan)) fails e and e.kind is :forbidden
    expect set_plan(pat, id, "Sword", plan) fails e and e.kind is :forbidden
    expect pat.send(Server.edits.undo(id, Seen.of(entry_named(pat, id, "Sword")))) fails e
      and e.kind is :forbidden
  })
}

test "a screen that's behind can't overwrite or undo another designer's edit" {
  play(() => {
    (dana, eli) = (designer("dana"), designer("eli"))
    id = drafted(dana, "Launch", [weapon("Sword", 12)])
    seen = entry_named(dana, id, "Sword")
    set_plan(eli, id, "Sword", Plan { entry: weapon("Sword", 20) })
    late = Edit.of(seen.plan, Plan { entry: weapon("Sword", 11) })
    expect dana.send(Server.edits.change(id, seen.id, late)) fails e
      and e.code == "changed_elsewhere"
    expect dana.send(Server.edits.undo(id, Seen.of(seen))) fails e and e.code == "changed_elsewhere"
    expect entry_named(dana, id, "Sword").plan.entry == weapon("Sword", 20)
  })
}

test "designers who add at the same time all keep their work, but a name goes to only one" {
  play(() => {
    team = ["dana", "eli", "fay"].map(name => designer(name))
    simulate(only: [], () => {
      id = team[0].send(Server.drafts.start("Launch"))
      _ = tasks.map_index(6, i => {
        entry = weapon(if i < 3 { "Blade {i}" } else { "Sword" }, i)
        team[i % 3].post_call(Server.edits.add(id, Plan { entry }))
      })

      expect entries(team[0], id).map(it => Text(it.plan.entry.name))
        == ["Blade 0", "Blade 1", "Blade 2", "Sword"]
    })
  })
}

test "an entry is added once, even if it's sent again after the server is killed" {
  play(() => {
    dana = designer("dana")
    id = dana.send(Server.drafts.start("Launch"))
    same_call = dana.with_header("idempotency-key", "k1")
    same_call.send(Server.edits.add(id, Plan { entry: weapon("Sword", 12) }))
    kill()
    start([])
    same_call.send(Server.edits.add(id, Plan { entry: weapon("Sword", 12) }))
    expect entries(dana, id).size == 1
  })
}
