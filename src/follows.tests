import test_tabs { css, open_tab }
import server/scenarios { anonymous }
import ../share/game_helpers { creature, weapon }
import ./main { play }
import ./scene_helpers { drafted, entry_named, joined, note_on, publish, signed_in, two_patches }

with scenarios

test "a player sees what a patch did to a weapon that they follow, though it wasn't edited"
    with test_tabs {
  play(() => {
    two_patches()
    tab = joined("ann").open_tab("/?show=yours")
    tab.click("Choose what to follow")
    tab.click("Follow Bow")
    tab.click("Follow Golem")
    tab.click("Follow Golem")
    expect tab.count(css(".follow[aria-pressed=true]")) == 1

    tab.visit("/?show=yours")
    expect tab.texts(css(".note h3")) == ["Bow"]
    expect note_on(tab, "Bow")
      == ["Not edited", "vs Rat", "Caused by the edit to Rat", "1 hit → 2 hits"]

    publish("Nothing for bows", [weapon("Axe", 10)])
    tab.reload()
    expect tab.texts(css(".note, .spared")) == ["Nothing changes for Bow."]
  })
}

test "each player has their own follows, and a visitor is asked to sign in" with test_tabs {
  play(() => {
    two_patches()
    ann = joined("ann")
    tab = ann.open_tab("/entries")
    tab.click("Sword")
    tab.click("Follow Sword")
    expect tab.is_visible("Following") and ann.send(Server.follows.mine())?.size == 1
    expect joined("bo").send(Server.follows.mine())?.size == 0
    expect open_tab("/?show=yours").is_visible("Sign in and follow the weapons that you use.")
    expect anonymous().send(Server.follows.set("any", true)) fails e and e.kind is :signed_out
  })
}

test "following can't be used to find out what's in a draft" {
  play(() => {
    (admin, ann) = (signed_in("admin"), joined("ann"))
    dragon = entry_named(admin, drafted(admin, "Secret", [creature("Dragon", 900, 9)]), "Dragon")
    for id in [dragon.id, "made-up"] {
      expect ann.send(Server.follows.set(id, true)) fails e
        and e.message == "That isn't in the game."
    }
  })
}
