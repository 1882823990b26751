// The order of an entry's changed matchups and how many show, on every screen that lists them.
import calls { Edit }
import test_tabs { BrowserTab, css, open_tab }
import server/scenarios { TestClient, anonymous }
import ../share/game_helpers { blades_and_orcs, creature, weapon }
import ../share/plans { Plan }
import ../share/roster { Entry }
import ./edits { DraftEntry }
import ./follows
import ./main { play }
import ./patches
import ./scene_helpers {
  designer, draft_of_sample, drafted, entries, entry_named, joined, note_on, previewed, publish,
  retire, set_plan, signed_in,
}

with scenarios, test_tabs

const in_form = ".what-if"

fn card(label: Str) -> Text { "article[aria-label='{label}']" }

// Reads back the matchups that show in one part of the screen.
fn shown_matchups(tab: BrowserTab, part: Str) -> List<Text> {
  tab.texts(css("{part} :is(.opponent, .hits)")).chunks(2).map(pair => pair.join(": "))
}

// ## Order

test "an edit's matchups are in one order, from its form to its history" {
  play(() => {
    due: List<Text> = [
      "vs Dire Wolf: 2 hits → 3 hits",
      "vs Stone Golem: 12 hits → 16 hits",
      "vs Troll: 3 hits → 4 hits",
      "vs Ember Drake: 18 hits → 20 hits",
    ]

    (dana, pat, id) = draft_of_sample()
    sword = entry_named(dana, id, "Sword")
    draft = dana.open_tab("/drafts/{id}")
    draft.click("Edit Sword")
    draft.type("Damage", "11")
    expect shown_matchups(draft, in_form) == due
    draft.click("Save to draft")
    expect shown_matchups(draft, card("Sword")) == due

    releasing = previewed(pat, id)
    expect shown_matchups(pat.open_tab("/drafts/{id}/preview"), card("Sword")) == due
    _ = pat.send(releasing)
    expect shown_matchups(open_tab("/patches/2"), card("Sword")) == due
    expect shown_matchups(open_tab("/patches/1/since"), card("Sword")) == due
    expect shown_matchups(open_tab("/entries/{sword.id}"), card("Patch 2")) == due
  })
}

test "a fight that can now be won comes first, and five matchups need no click" {
  play(() => {
    (dana, _, id) = draft_of_sample()
    set_plan(dana, id, "Dagger", Plan { entry: weapon("Dagger", 9) })
    tab = dana.open_tab("/drafts/{id}")
    expect tab.count(css(".note button")) == 0
    expect shown_matchups(tab, card("Dagger")) == [
      "vs Stone Golem: can't win → 48 hits",
      "vs Ember Drake: 120 hits → 30 hits",
      "vs Goblin: 4 hits → 2 hits",
      "vs Troll: 8 hits → 5 hits",
      "vs Dire Wolf: 4 hits → 3 hits",
    ]
  })
}

test "easier and harder fights are ranked together" {
  play(() => {
    (dana, _, id) = draft_of_sample()
    set_plan(dana, id, "Ember Drake", Plan { entry: creature("Ember Drake", 100, 6) })
    expect shown_matchups(dana.open_tab("/drafts/{id}"), card("Ember Drake")) == [
      "vs Dagger: 120 hits → can't win",
      "vs Warhammer: 8 hits → 7 hits",
      "vs Longbow: 30 hits → 34 hits",
      "vs Sword: 18 hits → 17 hits",
    ]
  })
}

test "a shared cause is still marked, a newcomer's list is by name, and a new fight comes last" {
  play(() => {
    (dana, _, id) = draft_of_sample()
    ann = joined("ann")
    ann.send(Server.follows.set(entry_named(dana, id, "Sword").id, true))
    publish("Imps", [weapon("Sword", 11), creature("Stone Golem", 48, 11), creature("Imp", 10, 3)])

    tab = ann.open_tab("/")
    expect shown_matchups(tab, card("Stone Golem")) == [
      "vs Longbow: 48 hits → can't win",
      "vs Sword: 12 hits → can't win",
      "vs Battle Axe: 7 hits → 12 hits",
      "vs Warhammer: 4 hits → 5 hits",
    ]
    expect tab.texts(css("{card("Stone Golem")} li:nth-child(2) .cause"))
      == ["Together with the edit to Sword"]

    expect shown_matchups(tab, card("Imp")).is_empty()
    tab.click("Show Imp's 5 matchups")
    expect tab.texts(css("{card("Imp")} .opponent"))
      == ["vs Battle Axe", "vs Dagger", "vs Longbow", "vs Sword", "vs Warhammer"]

    tab.click("For you")
    expect shown_matchups(tab, card("Sword")) == [
      "vs Stone Golem: 12 hits → can't win",
      "vs Dire Wolf: 2 hits → 3 hits",
      "vs Troll: 3 hits → 4 hits",
      "vs Ember Drake: 18 hits → 20 hits",
      "vs Imp: 2 hits",
    ]
  })
}

test "the page tells apart two sizes that are nearly the same, as the server does" {
  play(() => {
    publish("Launch", [weapon("Pin", 2), creature("Alpha", 9_999_999, 0), creature("Beta", 2, 0)])
    dana = designer("dana")
    tab = dana.open_tab("/drafts/{drafted(dana, "Blunt", [])}")
    due: List<Text> = ["vs Beta: 1 hit → 2 hits", "vs Alpha: 5,000,000 hits → 9,999,999 hits"]
    tab.click("Edit Pin")
    tab.type("Damage", "1")
    expect shown_matchups(tab, in_form) == due
    tab.click("Save to draft")
    expect shown_matchups(tab, card("Pin")) == due
  })
}

// The page and the server sort in different ways once a list has over 20 items.
test "a long list's ties go by name, whether the page sorts it or the server" {
  play(() => {
    names = List.filled_by(30, n => "{if n % 2 == 0 { "Orc" } else { "orc" }} {n + 10}")
    orcs = List.filled_by(30, n => creature(names[n], [3, 2, 5][n % 3], 0))
    publish("Launch", [weapon("Pin", 2)] + orcs.reversed())

    // Those go from 2 to 3 hits, from 1 to 2 and from 3 to 5.
    due = [1, 2, 0].flat_map(first => List.filled_by(10, n => "vs {names[first + 3 * n]}"))
    dana = designer("dana")
    tab = dana.open_tab("/drafts/{drafted(dana, "Blunt", [])}")
    tab.click("Edit Pin")
    tab.type("Damage", "1")
    tab.click("Show Pin's 25 other matchups")
    expect tab.texts(css("{in_form} .opponent")) == due
    tab.click("Save to draft")
    tab.click("Show Pin's 25 other matchups")
    expect tab.texts(css("{card("Pin")} .opponent")) == due
  })
}

// ## Length

// A sword that goes from 12 damage to 4 changes all six of the sample's fights. The one that's left
// out here is the first by name.
const biggest_five: List<Text> = [
  "vs Ember Drake: 18 hits → can't win",
  "vs Stone Golem: 12 hits → can't win",
  "vs Troll: 3 hits → 15 hits",
  "vs Dire Wolf: 2 hits → 6 hits",
  "vs Goblin: 2 hits → 6 hits",
]

fn expect_five_and_one_more(tab: BrowserTab, part: Str) {
  expect shown_matchups(tab, part) == biggest_five
  tab.click(css("{part} button[aria-expanded=false]", text: "Show Sword's 1 other matchup"))
  expect shown_matchups(tab, part) == biggest_five + ["vs Cave Rat: 1 hit → 2 hits"]
  tab.click(css("{part} button[aria-expanded=true]", text: "Hide Sword's 1 other matchup"))
  expect shown_matchups(tab, part) == biggest_five
}

test "every list comes up with its five biggest, and the rest are a click away" {
  play(() => {
    (dana, pat, id) = draft_of_sample()
    sword = entry_named(dana, id, "Sword")
    pat.send(Server.follows.set(sword.id, true))
    draft = dana.open_tab("/drafts/{id}")
    draft.click("Edit Sword")
    draft.type("Damage", "4")
    expect_five_and_one_more(draft, in_form)
    expect draft.is_visible("This changes 6 matchups")
    expect entry_named(dana, id, "Sword") == sword  // The button didn't send the form.
    draft.click("Save to draft")
    expect_five_and_one_more(draft, card("Sword"))

    releasing = previewed(pat, id)
    tab = pat.open_tab("/drafts/{id}/preview")
    expect_five_and_one_more(tab, card("Sword"))
    _ = pat.send(releasing)
    for address in ["/", "/?show=yours", "/patches/1/since"] {
      tab.visit(address)
      expect_five_and_one_more(tab, card("Sword"))
      expect tab.texts(css(".totals dd")) == ["1", "6", "0", "0"]
    }

    publish("Later", [weapon("Dagger", 7)])
    tab.visit("/patches/2")
    expect_five_and_one_more(tab, card("Sword"))
    tab.visit("/entries/{sword.id}")
    expect_five_and_one_more(tab, card("Patch 2"))
  })
}

test "a form's list follows the typing while it's open, and is whole for a retirement" {
  play(() => {
    (dana, _, id) = draft_of_sample()
    tab = dana.open_tab("/drafts/{id}")
    tab.click("Edit Sword")
    tab.type("Damage", "4")
    tab.click("Show Sword's 1 other matchup")
    tab.type("Damage", "11")
    expect shown_matchups(tab, in_form).size == 4 and tab.count(css("{in_form} button")) == 0

    tab.click("Retire it from the game")
    expect tab.count(css("{in_form} button")) == 0
    expect tab.texts(css("{in_form} .opponent")) == [
      "vs Cave Rat", "vs Dire Wolf", "vs Ember Drake", "vs Goblin", "vs Stone Golem", "vs Troll",
    ]
  })
}

test "a patch that comes out while a list is open still comes up with five" {
  play(() => {
    (dana, _, id) = draft_of_sample()
    dana.send(Server.follows.set(entry_named(dana, id, "Sword").id, true))
    publish("Dull", [weapon("Sword", 4)])
    tab = dana.open_tab(each("/", "/?show=yours"))
    tab.click("Show Sword's 1 other matchup")
    publish("Sharp", [weapon("Sword", 12)])
    scenarios.wait(5s)
    expect tab.title() == "Patch 3: Sharp" and shown_matchups(tab, card("Sword")).size == 5
  })
}

// ## What's folded

test "a newcomer's long list of matchups is folded until it's asked for" {
  play(() => {
    publish(
      "Launch",
      [weapon("Sword", 12)] + [1, 2, 3, 4, 5].map(n => creature("Orc {n}", 12 * n, 0)),
    )
    tab = open_tab("/")
    expect note_on(tab, "Sword") == ["New", "Damage 12"]
    tab.click("Show Sword's 5 matchups")
    expect tab.texts(css("[aria-label=Sword] .hits"))
      == ["1 hit", "2 hits", "3 hits", "4 hits", "5 hits"]
  })
}

test "a newcomer's list is whole with four matchups, and folded with five" {
  play(() => {
    (dana, pat, retiring_id) = draft_of_sample()
    retire(dana, retiring_id, "Warhammer")
    _ = pat.send(previewed(pat, retiring_id))
    id = drafted(dana, "Imps", [creature("Imp", 10, 3)])
    tab = dana.open_tab("/drafts/{id}")
    expect tab.count(css("{card("Imp")} button")) == 0
    expect shown_matchups(tab, card("Imp"))
      == ["vs Battle Axe: 1 hit", "vs Dagger: 4 hits", "vs Longbow: 2 hits", "vs Sword: 2 hits"]

    dana.send(Server.edits.add(id, Plan { entry: weapon("Pike", 8) }))
    scenarios.wait(2s)
    expect shown_matchups(tab, card("Imp")).is_empty()
    tab.click("Show Imp's 5 matchups")
    expect shown_matchups(tab, card("Imp")).size == 5
    tab.click("Hide Imp's 5 matchups")
    expect shown_matchups(tab, card("Imp")).is_empty()
  })
}

fn crabs(armor: Int) -> List<Entry> {
  ["A", "B", "C", "D", "E", "F", "G"].map(letter => creature("Crab {letter}", 20, armor))
}

fn first_crabs(hits: Str) -> List<Text> {
  ["A", "B", "C", "D", "E"].map(letter => "vs Crab {letter}: {hits}")
}

// What one part of the screen says of the matchups that don't show.
fn folded(tab: BrowserTab, part: Str) -> List<Text> { tab.texts(css("{part} .folded")) }

fn expect_three_more_lost(tab: BrowserTab, part: Str) {
  expect shown_matchups(tab, part) == first_crabs("7 hits → can't win")
  expect folded(tab, part) == ["3 of the 7 others can't be won any more."]
}

test "every list says how many of its folded fights can't be won any more" {
  play(() => {
    (dana, pat, id) = draft_of_sample()
    publish("Crabs", crabs(9))
    draft = dana.open_tab("/drafts/{id}")
    draft.click("Edit Sword")
    draft.type("Damage", "8")
    expect_three_more_lost(draft, in_form)
    draft.click("Save to draft")
    expect_three_more_lost(draft, card("Sword"))

    (releasing, sword) = (previewed(pat, id), entry_named(dana, id, "Sword"))
    tab = pat.open_tab("/drafts/{id}/preview")
    expect_three_more_lost(tab, card("Sword"))
    _ = pat.send(releasing)
    for address in ["/patches/3", "/patches/2/since"] {
      tab.visit(address)
      expect_three_more_lost(tab, card("Sword"))
    }

    tab.visit("/entries/{sword.id}")
    expect_three_more_lost(tab, card("Patch 3"))
  })
}

test "a list counts the folded fights that can now be won, and leaves out a count of zero" {
  play(() => {
    (dana, _, id) = draft_of_sample()
    publish("Crabs", crabs(9))
    set_plan(dana, id, "Sword", Plan { entry: weapon("Sword", 11) })
    set_plan(dana, id, "Dagger", Plan { entry: weapon("Dagger", 10) })
    tab = dana.open_tab("/drafts/{id}")
    expect tab.is_visible("Show Sword's 6 other matchups") and folded(tab, card("Sword")).is_empty()
    expect folded(tab, card("Dagger")) == ["3 of the 7 others can now be won."]
  })
}

test "a lost fight is counted when it's the only one that's folded" {
  play(() => {
    publish("Launch", [weapon("Sword", 12)] + crabs(9)[..6])
    publish("Dull", [weapon("Sword", 9)])
    expect folded(open_tab("/"), card("Sword")) == ["The 1 other can't be won any more."]
  })
}

test "a player is told of folded fights that went both ways" {
  play(() => {
    (dana, _, id) = draft_of_sample()
    publish("Crabs", crabs(9))
    publish("Molting", crabs(8) + [creature("Stone Golem", 48, 9)])
    ann = joined("ann")
    ann.send(Server.follows.set(entry_named(dana, id, "Longbow").id, true))
    tab = ann.open_tab("/?show=yours")
    expect shown_matchups(tab, card("Longbow")) == first_crabs("can't win → 20 hits")
    expect folded(tab, card("Longbow"))
      == ["Of the 3 others, 1 can't be won any more and 2 can now be won."]
  })
}

// What a patch does to a creature's armor, against a sword of 12 damage. It's none while the
// creature isn't in the game.
table Fate      | before: Int? | after: Int? {
  lost          | 2            | 12
  won           | 12           | 2
  harder        | 2            | 11
  still_lost    | 12           | 13
  new_and_lost  | none         | 12
  lost_and_gone | 12           | none
}

// The count that's given for the folded fights which `words` describes, or 0 if none is.
fn count_said(tab: BrowserTab, words: Str) -> Int {
  (start, some(_)) = folded(tab, card("Sword")).join("").cut_text(words) else return 0
  numbers = start.words().list().filter_map(word => word.to_int())
  count = if start.contains(" of the ") { numbers.first() } else { numbers.last() }
  expect count != 0
  count else panic("there's no count")
}

test "each fight that goes to or from can't win is either shown or counted" (fates: [Fate; 14]) {
  set_time_limit(5m)
  play(() => {
    var launch: List<Entry> = [weapon("Sword", 12)], next: List<Entry> = [weapon("Pike", 1)]
    for i, fate in fates {
      if fate.before is some(armor) { launch.push(creature("Orc {i}", 20, armor)) }
      if fate.after is some(armor) { next.push(creature("Orc {i}", 20, armor)) }
    }

    publish("Launch", launch)
    admin = signed_in("admin")
    id = drafted(admin, "Next", next)
    for i, fate in fates {
      if fate.after is none { retire(admin, id, "Orc {i}") }
    }

    admin.send(Server.follows.set(entry_named(admin, id, "Sword").id, true))
    _ = admin.send(previewed(admin, id))
    tab = admin.open_tab("/?show=yours")
    lines = shown_matchups(tab, card("Sword"))
    expect lines.count(it => it.ends_with("→ can't win")) + count_said(tab, "can't be won any more")
      == fates.count(fate => fate is :lost)
    expect lines.count(it => it.contains("can't win →")) + count_said(tab, "can now be won")
      == fates.count(fate => fate is :won)
  })
}

// ## Large notes
// The limits allow more lines of hits than a browser can draw at once, so each list starts short
// however many there are.

// Releases 71 weapons and 71 creatures, and drafts an edit to each. Every fight changes, and is
// under both of its sides.
fn draft_a_rebalance(admin: TestClient) -> Text {
  publish("Launch", blades_and_orcs(71, 71))
  id = drafted(admin, "Rebalance", [])
  for shown in entries(admin, id) {
    name = shown.plan.entry.name
    entry = if shown.plan.entry.kind() is :weapon {
      weapon(name, 11)
    } else {
      creature(name, 31, 2)
    }

    typed = DraftEntry { ..shown, plan: Plan { entry } }
    _ = admin.send(Server.edits.change(id, shown.id, Edit.of(shown, typed)))
  }

  id
}

test "a patch that changes every fight opens with five of them under each edit" {
  set_time_limit(5m)
  play(() => {
    admin = signed_in("admin")
    _ = admin.send(previewed(admin, draft_a_rebalance(admin)))
    tab = open_tab("/")
    expect tab.count(css(".hits")) == 142 * 5
    expect tab.texts(css(".totals dd")) == ["142", "5,041", "0", "0"]
    tab.click("Show Orc 7's 66 other matchups")
    expect tab.texts(css("[aria-label='Orc 7'] .hits")) == List.filled(71, Text("3 hits → 4 hits"))
    expect tab.count(css(".hits")) == 141 * 5 + 71
  })
}

test "every screen of a patch that changes every fight starts with five for each note" {
  set_time_limit(5m)
  play(() => {
    admin = signed_in("admin")
    id = draft_a_rebalance(admin)
    for shown in entries(admin, id) { admin.send(Server.follows.set(shown.id, true)) }
    (releasing, tab) = (previewed(admin, id), admin.open_tab("/drafts"))
    for address in ["/drafts/{id}", "/drafts/{id}/preview", "/patches/1/since", "/?show=yours"] {
      if address == "/patches/1/since" { _ = admin.send(releasing) }
      tab.visit(address)
      expect tab.count(css(".hits")) == 142 * 5 and tab.count(css(".note button")) == 142
    }
  })
}

test "a history starts with five lines for each patch, however long it is" {
  set_time_limit(5m)
  play(() => {
    publish("Launch", blades_and_orcs(1, 400))
    for turn in 0..25 { publish("Again", [weapon("Blade 0", 11 + turn % 2)]) }
    blade = anonymous().send(Server.patches.one(2)).patch.notes[0].change
    tab = open_tab("/entries/{blade.id}")
    expect tab.count(css(".hits")) == 25 * 5

    publish("Once more", [weapon("Blade 0", 12)])
    tab.reload()
    expect tab.count(css(".hits")) == 26 * 5 and tab.count(css(".note button")) == 27
  })
}
