import tasks
import test_tabs { css }
import server/scenarios { kill, start, wait }
import ../share/game_helpers { creature, weapon }
import ./drafts
import ./main { play }
import ./scene_helpers {
  Delay, designer, draft_of_weaker_sword, drafted, entries, entry_named, is_closed, note_on,
  previewed, producer, publish, set_plan, signed_in,
}

with scenarios

test "a designer adds entries, changes one, and undoes another" {
  play(() => {
    dana = designer("dana")
    id = drafted(dana, "Launch", [creature("Troll", 30, 2), weapon("Sword", 12), weapon("Axe", 9)])
    set_plan(dana, id, "Sword", Plan { entry: weapon("Saber", 11) })
    dana.send(Server.edits.undo(id, Seen.of(entry_named(dana, id, "Axe"))))
    expect entries(dana, id).map(it => it.plan.entry)
      == [weapon("Saber", 11), creature("Troll", 30, 2)]
    expect dana.send(Server.drafts.one(id)).patch.notes[0].matchups[0].after == :hits(4)
  })
}

test "a designer's mistakes are explained" {
  play(() => {
    dana = designer("dana")
    id = drafted(dana, "Launch", [weapon("Sword", 12), weapon("Axe", 9)])
    expect dana.send(Server.edits.add(id, Plan { entry: weapon(" sword", 1) })) fails e
      and e.message == "That name is taken in this draft."
    expect set_plan(dana, id, "Axe", Plan { entry: weapon("SWORD", 9) }) fails e
      and e.message == "That name is taken in this draft."
    expect set_plan(dana, id, "Axe", Plan { entry: creature("Axe", 1, 0) }) fails e
      and e.message.contains("can't become a creature")
    expect set_plan(dana, id, "Axe", Plan { entry: weapon("Axe", 9), is_retired: true }) fails e
      and e.message.contains("undo it instead")
    expect dana.send(Server.edits.add(id, Plan {
      entry: weapon("Bow", 9),
      is_retired: true,
    })) fails e and e.message == "Something new can't be retired."

    dana.send(Server.edits.add(id, Plan { entry: creature("Sword", 1, 0) }))
  })
}

test "a name is taken if a page would draw it just like another" {
  name = each("Battle  Axe", "Battle\u{a0}Axe", "Battle Axe\u{200b}", "Bat\u{ad}tle Axe")
  play(() => {
    dana = designer("dana")
    id = drafted(dana, "Launch", [weapon("Battle Axe", 15)])
    expect dana.send(Server.edits.add(id, Plan { entry: weapon(name, 3) })) fails e
      and e.message == "That name is taken in this draft."
  })
}

// A scene can't save such a name any more.
test "an unreadable name that's already saved doesn't stop its entry from being edited" {
  saved = each("\u{200e}", "\u{202e}Sword")
  (is_live, drafted_name) = each((true, saved), (false, saved), (true, "Saber"))
  shown = DraftEntry {
    id: "sword",
    current: if is_live { weapon(saved, 12) } else { none },
    plan: Plan { entry: weapon(drafted_name, 12) },
  }

  typed = Plan { entry: weapon(saved, 11) }
  expect as_meant(shown, typed) == typed
  expect as_meant(shown, Plan { entry: weapon("{saved}\u{200f}", 11) }) fails _
}

test "a producer can't add, change or undo" {
  play(() => {
    (id, pat) = (drafted(designer("dana"), "Launch", [weapon("Sword", 12)]), producer("pat"))
    plan = Plan { entry: weapon("Axe", 9) }
    expect pat.send(Server.edits.add(id, plan)) fails e and e.kind is :forbidden
    expect set_plan(pat, id, "Sword", plan) fails e and e.kind is :forbidden
    expect pat.send(Server.edits.undo(id, Seen.of(entry_named(pat, id, "Sword")))) fails e
      and e.kind is :forbidden
  })
}

test "a screen that's behind can't overwrite or undo another designer's edit" {
  play(() => {
    (dana, eli) = (designer("dana"), designer("eli"))
    id = drafted(dana, "Launch", [weapon("Sword", 12)])
    seen = entry_named(dana, id, "Sword")
    set_plan(eli, id, "Sword", Plan { entry: weapon("Sword", 20) })
    late = Edit.of(seen, DraftEntry { ..seen, plan: Plan { entry: weapon("Sword", 11) } })
    expect dana.send(Server.edits.change(id, seen.id, late)) fails e
      and e.code == "changed_elsewhere"
    expect dana.send(Server.edits.undo(id, Seen.of(seen))) fails e and e.code == "changed_elsewhere"
    expect entry_named(dana, id, "Sword").plan.entry == weapon("Sword", 20)
  })
}

test "designers who add at the same time all keep their work, but a name goes to only one" (
  delays: [Delay; 6],
) {
  play(() => {
    team = ["dana", "eli", "fay"].map(name => designer(name))
    simulate(only: [], () => {
      id = team[0].send(Server.drafts.start("Launch"))
      _ = tasks.map_index(6, i => {
        wait(1ms * delays[i])
        entry = weapon(if i < 3 { "Blade {i}" } else { "Sword" }, i)
        team[i % 3].post_call(Server.edits.add(id, Plan { entry }))
      })

      expect entries(team[0], id).map(it => Text(it.plan.entry.name))
        == ["Blade 0", "Blade 1", "Blade 2", "Sword"]
    })
  })
}

test "an entry is added once, even if it's sent again after the server is killed" {
  play(() => {
    dana = designer("dana")
    id = dana.send(Server.drafts.start("Launch"))
    same_call = dana.with_header("idempotency-key", "k1")
    same_call.send(Server.edits.add(id, Plan { entry: weapon("Sword", 12) }))
    kill()
    start([])
    same_call.send(Server.edits.add(id, Plan { entry: weapon("Sword", 12) }))
    expect entries(dana, id).size == 1
  })
}

// ## Through the page

test "a designer sees what a number would do as they type it, and then saves it" with test_tabs {
  play(() => {
    (dana, _, id) = draft_of_weaker_sword()
    tab = dana.open_tab("/drafts/{id}")
    tab.click("Edit Troll")
    expect tab.texts(css("dialog .fields small")) == ["Live: 30", "Live: 2"]

    // The draft's sword does 11, so this armor leaves it at three hits, as it is today.
    tab.type("Armor", "1")
    expect tab.is_visible("No matchup would change because of this edit.")
    tab.type("Armor", "5")
    expect tab.texts(css(".what-if .hits")) == ["3 hits → 5 hits"]
    tab.type("Reason, for players to read", "Thicker hide.")
    tab.click("Save to draft")
    expect note_on(tab, "Troll") == [
      "Tougher",
      "Armor 2 → 5 (+3)",
      "vs Sword",
      "Together with the edit to Sword",
      "3 hits → 5 hits",
    ]
    expect tab.is_visible("Thicker hide.") and is_closed(tab)
  })
}

test "a designer adds a creature, after being told what's wrong with it" with test_tabs {
  play(() => {
    (dana, _, id) = draft_of_weaker_sword()
    tab = dana.open_tab("/drafts/{id}")
    tab.click("Add a creature")
    tab.type("Name", "troll")
    tab.type("Health", "0")
    tab.click("Add to draft")
    expect tab.is_visible("Enter a whole number from 1 to 9,999,999.")
    tab.type("Health", "23")
    tab.click("Add to draft")
    expect tab.texts(css(".fields .field-error")) == ["That name is taken in this draft."]
    tab.type("Name", "Ogre")
    tab.click("Add to draft")
    expect note_on(tab, "Ogre") == ["New", "Health 23", "Armor 0", "vs Sword", "3 hits"]
  })
}

test "a designer who renames an entry is told at that field that the name is taken" with test_tabs {
  play(() => {
    (dana, _, id) = draft_of_weaker_sword()
    dana.send(Server.edits.add(id, Plan { entry: weapon("Axe", 9) }))
    tab = dana.open_tab("/drafts/{id}")
    tab.click("Edit Sword")
    tab.type("Name", "Axe")
    tab.click("Save to draft")
    expect tab.texts(css(".fields .field-error")) == ["That name is taken in this draft."]
  })
}

test "a designer retires a weapon, and undoes that" with test_tabs {
  play(() => {
    (dana, _, id) = draft_of_weaker_sword()
    tab = dana.open_tab("/drafts/{id}")
    tab.click("Edit Sword")
    tab.click("Retire it from the game")
    expect tab.texts(css(".what-if :is(p, .hits)")) == ["This ends 1 matchup", "took 3 hits"]
    tab.click("Save to draft")
    expect note_on(tab, "Sword") == ["Retired", "Damage 12", "vs Troll", "took 3 hits"]
    expect tab.count(css(".matchup-grid tbody span")) == 0
    tab.click("Undo the edit to Sword")
    tab.click("Undo")
    expect tab.count(css(".note")) == 0 and tab.texts(css(".entries-weapon tbody b")) == ["12"]
  })
}

test "a designer is asked before they overwrite a number that another has just changed"
    with test_tabs {
  play(() => {
    (dana, _, id) = draft_of_weaker_sword()
    (tab, eli) = (dana.open_tab("/drafts/{id}"), designer("eli"))
    tab.click("Edit Sword")
    tab.type("Damage", "10")
    set_plan(eli, id, "Sword", Plan { entry: weapon("Sword", 20) })
    wait(1s)
    tab.click("Save to draft")
    expect entry_named(eli, id, "Sword").plan.entry == weapon("Sword", 20)
    tab.click("Keep mine")
    tab.click("Save to draft")
    expect entry_named(eli, id, "Sword").plan.entry == weapon("Sword", 10)
  })
}

test "a form that was open during a hotfix doesn't clear the warning unread" with test_tabs {
  play(() => {
    (dana, _, id) = draft_of_weaker_sword()
    tab = dana.open_tab("/drafts/{id}")
    tab.click("Edit Sword")
    tab.type("Reason, for players to read", "It was too strong.")
    publish("Hotfix", [weapon("Sword", 8)])
    wait(2s)
    tab.click("Save to draft")
    expect dana.send(Server.drafts.one(id)).overtaken == ["Sword"]
  })
}

test "a save that a patch has overtaken is stopped once, and keeps what was typed" with test_tabs {
  troll = creature("Troll", 30, 2)
  earlier = each(
    Plan { entry: troll },
    Plan { entry: creature("Troll", 40, 2) },
    Plan { entry: creature("Ogre", 40, 5) },
    Plan { entry: troll, is_retired: true },
  )

  hotfix = each(creature("Troll", 35, 2), creature("Troll", 30, 3), creature("Giant", 30, 2))
  is_on_its_way = each(false, true)
  set_time_limit(5m)
  play(() => {
    ((dana, _, id), admin) = (draft_of_weaker_sword(), signed_in("admin"))
    set_plan(dana, id, "Troll", earlier)
    hotfix_id = drafted(admin, "Hotfix", [])
    set_plan(admin, hotfix_id, "Troll", Plan { entry: hotfix })
    releasing = previewed(admin, hotfix_id)
    version = dana.send(Server.drafts.one(id)).version

    tab = dana.open_tab("/drafts/{id}")
    tab.click("Edit {earlier.entry.name}")
    if earlier == Plan { entry: troll } { tab.click("Retire it from the game") }
    tab.type("Reason, for players to read", "Because.")
    if is_on_its_way {
      tab.set_network(:late_request(2s), only: "edits/change")
      tab.click("Save to draft")
    }

    _ = admin.send(releasing)
    wait(5s)
    tab.set_network(:ok)
    if not is_on_its_way { tab.click("Save to draft") }
    expect dana.send(Server.drafts.one(id)).version == version

    wait(1s)
    tab.click("Save to draft")
    expect tab.texts(css(".reason")) == ["Because."]
      and is_closed(tab)
      and tab.count(css(".alert")) == 0
  })
}

test "a weapon is added once, whatever the network does" with test_tabs {
  play(() => {
    (dana, _, id) = draft_of_weaker_sword()
    tab = dana.open_tab("/drafts/{id}")
    tab.click("Add a weapon")
    tab.type("Name", "Axe")
    tab.set_network(each(:lost_request(1), :lost_reply(1), :repeat(5s)), only: "edits/add")
    tab.click("Add to draft")
    wait(45s)
    expect tab.texts(css(".note h3")) == ["Axe", "Sword"] and is_closed(tab)
  })
}

test "a producer isn't offered the buttons that edit" with test_tabs {
  play(() => {
    (_, pat, id) = draft_of_weaker_sword()
    tab = pat.open_tab("/drafts/{id}")
    expect not ["Edit Sword", "Undo the edit to Sword", "Add a weapon"].any(
      it => tab.is_visible(it)
    )
  })
}
