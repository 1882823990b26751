import test_tabs { css, open_tab }
import server/scenarios { anonymous, becomes_true }
import ../share/game_helpers { creature, weapon }
import ../share/plans { Plan }
import ../share/roster { Entry }
import ./main { play }
import ./scene_helpers {
  draft_of_weaker_sword, drafted, note_on, previewed, publish, retire, set_plan, signed_in,
  two_patches,
}

with scenarios, test_tabs

test "a visitor to a new server is told that nothing is out yet" {
  play(() => {
    expect open_tab("/").is_visible("No patch has been released yet.")
  })
}

test "the notes show each edit, with the matchups that it changed and no others" {
  play(() => {
    two_patches()
    tab = open_tab("/")
    expect tab.title() == "Patch 2: Spring"
    expect tab.texts(css(".note h3")) == ["Axe", "Sword", "Rat", "Troll"]
    expect note_on(tab, "Axe") == ["Stronger", "Damage 8 → 9 (+1)", "vs Troll", "5 hits → 4 hits"]
    expect note_on(tab, "Sword") == [
      "Weaker", "Damage 12 → 11 (−1)", "vs Golem", "20 hits → can't win", "vs Troll",
      "Together with the edit to Troll", "3 hits → 4 hits",
    ]
    expect note_on(tab, "Rat") == ["Tougher", "Health 5 → 9 (+4)", "vs Bow", "1 hit → 2 hits"]
    expect note_on(tab, "Troll") == [
      "Tougher",
      "Health 27 → 28 (+1)",
      "vs Sword",
      "Together with the edit to Sword",
      "3 hits → 4 hits",
    ]
    expect tab.texts(css("[aria-label=Sword] .reason")) == ["It was too good."]
  })
}

test "the totals count a matchup once, and the marks show the hits added and saved" {
  play(() => {
    two_patches()
    tab = open_tab("/")
    expect tab.texts(css(".totals dt")) == ["Edits", "Harder fights", "Easier fights", "New fights"]
    expect tab.texts(css(".totals dd")) == ["4", "3", "1", "0"]
    marks = ["Axe] i", "Axe] i.saved", "Axe] i.added", "Troll] i", "Troll] i.added"]
    expect marks.map(mark => tab.count(css("[aria-label={mark}"))) == [5, 1, 0, 4, 1]
  })
}

test "an older patch still reads as it did" {
  play(() => {
    two_patches()
    tab = open_tab("/")
    expect tab.texts(css(".history span")) == ["Spring", "Launch"]
    tab.click(css(".history span", text: "Launch"))
    expect tab.texts(css(".totals dd")) == ["6", "0", "0", "9"]
    expect note_on(tab, "Golem") == [
      "New", "Health 20", "Armor 11", "vs Axe", "can't win", "vs Bow", "can't win", "vs Sword",
      "20 hits",
    ]
  })
}

test "the notes tell of what's renamed, reworked, softened or retired" {
  play(() => {
    two_patches()
    admin = signed_in("admin")
    id = drafted(admin, "Summer", [creature("Troll", 31, 1), creature("Rat", 8, 0)])
    set_plan(admin, id, "Bow", Plan { entry: weapon("Longbow", 6) })
    set_plan(admin, id, "Axe", Plan { entry: weapon("Axe", 9), is_retired: true })
    _ = admin.send(previewed(admin, id))

    tab = open_tab("/")
    expect note_on(tab, "Longbow") == ["Renamed", "Name Bow → Longbow"]
    expect note_on(tab, "Troll") == ["Reworked", "Health 28 → 31 (+3)", "Armor 2 → 1 (−1)"]
    expect note_on(tab, "Rat") == ["Softer", "Health 9 → 8 (−1)"]
    expect tab.count(css(".no-effect")) == 3
    expect note_on(tab, "Axe") == [
      "Retired", "Damage 9", "vs Golem", "couldn't win", "vs Rat", "took 1 hit", "vs Troll",
      "took 4 hits",
    ]
  })
}

test "a fight whose sides are both new or both retired is under each, unmarked, and counts once" {
  play(() => {
    publish("Launch", [weapon("Sword", 12), creature("Troll", 30, 2)])
    admin = signed_in("admin")
    id = drafted(admin, "All new", [weapon("Pike", 9), creature("Ogre", 40, 1)])
    for name in ["Sword", "Troll"] { retire(admin, id, name) }
    _ = admin.send(previewed(admin, id))

    tab = open_tab("/")
    expect tab.texts(css(".note :is(h3, .opponent, .cause)"))
      == ["Pike", "vs Ogre", "Sword", "vs Troll", "Ogre", "vs Pike", "Troll", "vs Sword"]
    expect tab.texts(css(".totals dd")) == ["4", "0", "0", "1"]
  })
}

test "an open page gets nothing of a draft, and then the whole patch when it's released" {
  play(() => {
    (_, pat, id) = draft_of_weaker_sword()
    tab = open_tab("/")
    releasing = previewed(pat, id)
    scenarios.wait(5s)
    expect not tab.received_text().contains("Dull blades")
    expect anonymous().send(Server.patches.one(2)) fails e and e.message == "There's no patch 2."

    _ = pat.send(releasing)
    expect becomes_true(5s, () => tab.title() == "Patch 2: Dull blades")
    expect note_on(tab, "Sword") == ["Weaker", "Damage 12 → 11 (−1)", "vs Troll", "3 hits → 4 hits"]
  })
}

test "the grid has every matchup's hits, and marks those that changed" {
  play(() => {
    two_patches()
    tab = open_tab("/patches/2")
    tab.click("Matchups")
    expect tab.texts(css("thead th")) == ["Weapon", "Golem", "Rat", "Troll"]
    expect tab.texts(css("tbody :is(th, td)")).chunks(4).map(row => row.join(" | "))
      == ["Axe | never | 1 | 5 → 4", "Bow | never | 1 → 2 | 7", "Sword | 20 → never | 1 | 3 → 4"]
    expect tab.texts(css("mark.shift-easier")) == ["5 → 4"]
    expect tab.address() == "/patches/2?show=matchups"
  })
}

// The fewest entries that get a table its search box.
fn eleven(make: fn(Int) -> Entry) -> List<Entry> { List.filled_by(11, n => make(n)) }

fn publish_retirement(name: Str) {
  admin = signed_in("admin")
  id = drafted(admin, "One fewer", [])
  retire(admin, id, name)
  _ = admin.send(previewed(admin, id))
}

test "a search of the grid can be cleared after a patch has retired a weapon" {
  play(() => {
    publish("Launch", eleven(n => weapon("Blade {n}", n)))
    tab = open_tab("/?show=matchups")
    tab.type("Search weapons", "Blade 3")
    publish_retirement("Blade 5")
    scenarios.wait(2s)
    tab.type("Search weapons", "")
    scenarios.wait(1s)
    expect tab.count(css("tbody tr")) == 10
  })
}

test "a table that shrinks either shows all its rows, or shows the search that hides some" {
  part = each(".entries-weapon", ".entries-creature", ".matchup-grid")
  (search, retired) = (each("", "3", "nothing"), each("3", "5"))
  set_time_limit(5m)
  play(() => {
    publish("Launch", eleven(n => weapon("Blade {n}", n)) + eleven(n => creature("Orc {n}", 9, 0)))
    tab = open_tab("/entries")
    box = css("{part} input[type=search]")
    tab.type(box, search)
    publish_retirement(
      if part == ".entries-creature" { "Orc {retired}" } else { "Blade {retired}" }
    )
    scenarios.wait(2s)
    if not search.is_empty() {
      expect tab.count(box) == 1 and tab.value(box) == search
      tab.type(box, "")
      scenarios.wait(1s)
    }

    expect tab.count(css("{part} tbody tr")) == 10
  })
}

test "each patch has all of the numbers as they were then" {
  play(() => {
    two_patches()
    tab = open_tab("/?show=numbers")
    expect tab.texts(css(".entries-weapon tbody :is(th, td)"))
      == ["Axe Stronger", "8 → 9 (+1)", "Bow", "6", "Sword Weaker", "12 → 11 (−1)"]
    expect tab.texts(css(".entries-creature tbody :is(th, td)")) == [
      "Golem", "20", "11", "Rat Tougher", "5 → 9 (+4)", "0", "Troll Tougher", "27 → 28 (+1)", "2",
    ]
    tab.visit("/patches/1?show=numbers")
    expect tab.texts(css(".entries-weapon tbody b")) == ["8", "6", "12"]
  })
}

test "a long fight is drawn as a bar, in proportion" {
  play(() => {
    publish("Launch", [weapon("Sword", 3), creature("Dragon", 120, 0)])
    publish("Sharper", [weapon("Sword", 4)])
    tab = open_tab("/")
    expect tab.texts(css(".hits")) == ["40 hits → 30 hits"]
    expect tab.attribute(css(".bar .saved"), "style") is some(style) and style.contains("25%")
  })
}

test "a player who has been away sees the sum of the patches that they missed" {
  play(() => {
    two_patches()
    publish("Second thoughts", [weapon("Axe", 8), weapon("Sword", 10), creature("Rat", 5, 0)])
    tab = open_tab("/")
    expect not tab.is_visible("See all that has changed since")
    tab.visit("/patches/1")
    tab.click("See all that has changed since")
    expect tab.texts(css(".note h3")) == ["Sword", "Troll"]
    expect note_on(tab, "Sword") == [
      "Weaker",
      "Damage 12 → 10 (−2)",
      "vs Golem",
      "20 hits → can't win",
      "vs Troll",
      "3 hits → 4 hits",
    ]

    tab.visit("/patches/3/since")
    expect tab.is_visible("No number or matchup is different.")
    tab.visit("/patches/4/since")
    expect tab.is_visible("There's no patch 4.")
  })
}

test "each patch has the day that it was released, where the reader is" {
  play(() => {
    publish("Launch", [weapon("Sword", 12)])
    scenarios.wait(64h)
    publish("Spring", [weapon("Sword", 11)])
    tab = test_tabs.open_blank_tab()
    tab.set_time_zone("America/Los_Angeles")
    tab.visit("/")
    expect tab.texts(css(".eyebrow, .history small"))
      == ["Patch 2 · Mar 3, 2027", "Patch 2 · Mar 3, 2027", "Patch 1 · Mar 1, 2027"]
  })
}
