import calls { Seen }
import tasks
import test_tabs { css }
import server/scenarios { anonymous }
import ../share/game_helpers { blades_and_orcs, creature, game, weapon }
import ../share/plans { Plan }
import ./drafts
import ./edits
import ./main { play }
import ./patches
import ./scene_helpers {
  designer, drafted, entries, entry_named, previewed, producer, publish, retire, set_plan,
}

with scenarios

test "a draft is told how far over it is in each kind, and a larger live game sets the limit" {
  (small, large) = (game(blades_and_orcs(1, 1)), game(blades_and_orcs(203, 1_000)))
  expect why_too_large(small, game(blades_and_orcs(200, 400))) is none
    and why_too_large(large, large) is none
  expect why_too_large(small, game(blades_and_orcs(202, 401)))
    == "This draft is 2 weapons over the limit of 200 and 1 creature over the limit of 400, so it can't be released."
  expect why_too_large(large, game(blades_and_orcs(204, 999)))
    == "This draft is 1 weapon over the limit of 203, so it can't be released."
  expect check_room(:creature, large, game(blades_and_orcs(204, 1_000))) succeeds
  expect check_room(:creature, large, game(blades_and_orcs(1, 1_001))) fails e
    and e.message.contains("at most 1,000 creatures")
}

test "a full game takes a new weapon only in place of a retired one" with test_tabs {
  set_time_limit(5m)
  play(() => {
    publish("Launch", blades_and_orcs(200, 1))
    (dana, pat) = (designer("dana"), producer("pat"))
    id = drafted(dana, "Pikes", [])
    version = dana.send(Server.drafts.one(id)).version
    tab = dana.open_tab("/drafts/{id}")
    tab.click("Add a weapon")
    tab.type("Name", "Pike")
    tab.click("Add to draft")
    expect dana.send(Server.drafts.one(id)).version == version
    expect tab.texts(css(".form-error"))
      == ["This game can have at most 200 weapons, not counting retired ones."]
    expect tab.value("Name") == "Pike"

    retire(dana, id, "Blade 0")
    tab.click("Add to draft")
    expect tab.texts(css(".note h3")) == ["Blade 0", "Pike"] and tab.count(css(".alert")) == 0

    dana.send(Server.edits.undo(id, Seen.of(entry_named(dana, id, "Blade 0"))))
    scenarios.wait(2s)
    over = "This draft is 1 weapon over the limit of 200, so it can't be released."
    expect tab.texts(css(".alert")) == [over]
    expect pat.send(previewed(pat, id)) fails e and e.message == over

    // Only another weapon is refused.
    set_plan(dana, id, "Pike", Plan { entry: weapon("Long Pike", 11) })
    dana.send(Server.edits.add(id, Plan { entry: creature("Imp", 5, 0) }))
    expect dana.send(Server.edits.add(id, Plan { entry: weapon("Bow", 5) })) fails e
      and e.message.contains("at most 200 weapons")
    dana.send(Server.drafts.discard(Seen.of(dana.send(Server.drafts.one(id)).version)))
  })
}

test "a draft that another patch takes over the limit isn't released until it makes room"
    with test_tabs {
  set_time_limit(5m)
  play(() => {
    publish("Launch", blades_and_orcs(1, 399))
    (dana, pat) = (designer("dana"), producer("pat"))
    imps = drafted(dana, "Imps", [creature("Imp", 5, 0)])
    ogres = drafted(dana, "Ogres", [creature("Ogre", 50, 0)])
    _ = pat.send(previewed(pat, imps))

    over = "This draft is 1 creature over the limit of 400, so it can't be released."
    expect pat.send(previewed(pat, ogres)) fails e and e.message == over
    tab = pat.open_tab("/drafts/{ogres}")
    expect tab.texts(css(".alert")) == [over]
    tab.click("Preview for release")
    expect tab.texts(css(".alert")) == [over] and tab.count(css(".release button")) == 0

    retire(dana, ogres, "Imp")
    expect pat.send(previewed(pat, ogres)) == 3
    lineup = anonymous().send(Server.patches.one(3)).patch.lineup
    expect lineup.count(change => change.after?.kind() is some(:creature)) == 400
  })
}

test "of designers who add at the same time, only one gets the last place" {
  set_time_limit(5m)
  play(() => {
    team = ["dana", "eli", "fay"].map(name => designer(name))
    id = drafted(team[0], "Launch", blades_and_orcs(199, 0))
    replies = tasks.map_index(3, i => {
      team[i].post_call(Server.edits.add(id, Plan { entry: weapon("Pike {i}", 9) }))
    })

    expect replies.count(reply => reply.contains("at most 200 weapons")) == 2
    expect entries(team[0], id).size == 200
  })
}
