import test_tabs { BrowserTab, css, open_tab }
import server/scenarios { anonymous }
import ../share/game_helpers { creature, weapon }
import ../share/plans { Plan }
import ./main { play }
import ./scene_helpers {
  draft_of_sample, drafted, entry_named, note_on, previewed, publish, set_plan, signed_in,
  two_patches,
}

with scenarios, test_tabs

fn fights(tab: BrowserTab, width: Int) -> List<Text> {
  tab.texts(css("tbody :is(th, td)")).chunks(width).map(row => row.join(" | "))
}

test "a weapon's history has the matchups that changed when nobody edited it" {
  play(() => {
    two_patches()
    publish("Nothing for bows", [weapon("Axe", 10)])
    tab = open_tab("/entries")
    tab.click("Bow")
    expect tab.texts(css(".stats dd")) == ["6"]
    expect fights(tab, 4) == ["Rat | 9 | 6 | 2", "Troll | 28 | 4 | 7", "Golem | 20 | 0 | never"]
    expect tab.texts(css(".note h3")) == ["Spring", "Launch"]
    expect note_on(tab, "Patch 2")
      == ["Not edited", "vs Rat", "Caused by the edit to Rat", "1 hit → 2 hits"]
  })
}

test "a name in the notes leads to that creature" {
  play(() => {
    two_patches()
    tab = open_tab("/")
    tab.click(css(".note h3 a", text: "Troll"))
    expect tab.texts(css(".stats dd")) == ["28", "2"]
    expect fights(tab, 3) == ["Axe | 7 | 4", "Sword | 9 | 4", "Bow | 4 | 7"]
    expect note_on(tab, "Patch 2") == [
      "Tougher", "Health 27 → 28 (+1)", "vs Sword", "Together with the edit to Sword",
      "3 hits → 4 hits", "vs Axe", "Caused by the edit to Axe", "5 hits → 4 hits",
    ]
  })
}

test "today's matchups get controls for pages once there are more than ten" {
  play(() => {
    (dana, _, id) = draft_of_sample()
    publish("Orcs", ["A", "B", "C", "D"].map(letter => creature("Orc {letter}", 20, 0)))
    tab = open_tab("/entries/{entry_named(dana, id, "Dagger").id}")
    expect fights(tab, 4).size == 10 and not tab.has_text(css(".fights"), "Rows per page")

    publish("One more", [creature("Orc E", 20, 0)])
    tab.reload()
    expect fights(tab, 4).size == 11 and tab.has_text(css(".fights"), "Rows per page")
    expect tab.is_visible("1–11 of 11")
  })
}

test "a retired weapon leaves the list, but keeps its history" {
  play(() => {
    two_patches()
    admin = signed_in("admin")
    id = drafted(admin, "No axes", [])
    axe = entry_named(admin, id, "Axe")
    set_plan(admin, id, "Axe", Plan { ..axe.plan, is_retired: true, reason: "Nobody used it." })
    _ = admin.send(previewed(admin, id))

    tab = open_tab("/entries")
    expect tab.texts(css(".entries-weapon .entry-name")) == ["Bow", "Sword"]
    tab.visit("/entries/{axe.id}")
    expect tab.is_visible("Weapon · retired") and not tab.is_visible("Matchups today")
    expect tab.texts(css(".note .badge")) == ["Retired", "Stronger", "New"]
    expect tab.texts(css("[aria-label='Patch 3'] .reason")) == ["Nobody used it."]
  })
}

test "a creature that's only in a draft can't be looked up" {
  play(() => {
    two_patches()
    admin = signed_in("admin")
    dragon = entry_named(admin, drafted(admin, "Secret", [creature("Dragon", 900, 9)]), "Dragon")
    for id in [dragon.id, "made-up"] {
      expect anonymous().send(Server.entries.profile(id)) fails e
        and e.message == "There's no such weapon or creature."
    }
  })
}
