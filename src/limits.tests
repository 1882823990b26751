import calls { Seen }
import test_tabs { css }
import server/scenarios { anonymous }
import ../share/notes { creature, weapon }
import ../share/roster { Entry }
import ./drafts { designer, producer }
import ./edits { Plan, drafted, entry_named, retire }
import ./main { play }
import ./patches
import ./releases { previewed, publish }

with scenarios

pub fn game_of(weapons: Int, creatures: Int) -> List<Entry> {
  List.filled_by(weapons, n => weapon("Blade {n}", 12))
    + List.filled_by(creatures, n => creature("Orc {n}", 30, 2))
}

test "a full game takes a new weapon only in place of a retired one" with test_tabs {
  set_time_limit(5m)
  play(() => {
    publish("Launch", game_of(200, 1))
    (dana, pat) = (designer("dana"), producer("pat"))
    id = drafted(dana, "Pikes", [])
    version = dana.send(Server.drafts.one(id)).version
    tab = dana.open_tab("/drafts/{id}")
    tab.click("Add a weapon")
    tab.type("Name", "Pike")
    tab.click("Add to draft")
    expect dana.send(Server.drafts.one(id)).version == version
    expect tab.texts(css(".form-error"))
      == ["This game can have at most 200 weapons, not counting retired ones."]
    expect tab.value("Name") == "Pike"

    retire(dana, id, "Blade 0")
    tab.click("Add to draft")
    expect tab.texts(css(".note h3")) == ["Blade 0", "Pike"] and tab.count(css(".alert")) == 0

    dana.send(Server.edits.undo(id, Seen.of(entry_named(dana, id, "Blade 0"))))
    scenarios.wait(2s)
    over = "This draft is 1 weapon over the limit of 200, so it can't be released."
    expect tab.texts(css(".alert")) == [over]
    expect pat.send(previewed(pat, id)) fails e and e.message == over
  })
}

test "a draft that another patch takes over the limit isn't released until it makes room"
    with test_tabs {
  set_time_limit(5m)
  play(() => {
    publish("Launch", game_of(1, 399))
    (dana, pat) = (designer("dana"), producer("pat"))
    imps = drafted(dana, "Imps", [creature("Imp", 5, 0)])
    ogres = drafted(dana, "Ogres", [creature("Ogre", 50, 0)])
    _ = pat.send(previewed(pat, imps))

    over = "This draft is 1 creature over the limit of 400, so it can't be released."
    expect pat.send(previewed(pat, ogres)) fails e and e.message == over
    tab = pat.open_tab("/drafts/{ogres}")
    expect tab.texts(css(".alert")) == [over]
    tab.click("Preview for release")
    expect tab.texts(css(".alert")) == [over] and tab.count(css(".release button")) == 0

    retire(dana, ogres, "Imp")
    expect pat.send(previewed(pat, ogres)) == 3
    lineup = anonymous().send(Server.patches.one(3)).patch.lineup
    expect lineup.count(change => change.after?.kind() is some(:creature)) == 400
  })
}
