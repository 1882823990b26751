// What becomes of the name that a designer types for a weapon or a creature.
import calls { Seen }
import test_tabs { css }
import server/scenarios { TestClient }
import ../share/game_helpers { Gap, Unseen, weapon }
import ../share/plans { Plan }
import ./drafts
import ./edits
import ./main { play }
import ./patches
import ./scene_helpers {
  draft_of_sample, drafted, entries, entry_named, is_closed, note_on, previewed, publish, set_plan,
  signed_in, version_of,
}
import ./sheet_helpers { downloaded, imported }

with scenarios

// ## Renames

test "a stray space is neither a rename nor an edit" with test_tabs {
  play(() => {
    (dana, pat, id) = draft_of_sample()
    tab = dana.open_tab("/drafts/{id}")
    tab.click("Edit Sword")
    tab.type("Name", "Sword ")
    tab.type("Damage", "11")
    tab.click("Save to draft")
    expect tab.texts(css(".note :is(.badge, .numbers li, .opponent, .hits)")) == [
      "Weaker", "Damage 12 → 11 (−1)",
      "vs Dire Wolf", "2 hits → 3 hits",
      "vs Stone Golem", "12 hits → 16 hits",
      "vs Troll", "3 hits → 4 hits",
      "vs Ember Drake", "18 hits → 20 hits",
    ]

    releasing = previewed(pat, id)
    tab.click("Edit Battle Axe")
    tab.type("Name", "Battle  Axe")
    tab.click("Save to draft")
    expect is_closed(tab) and pat.send(releasing) == 2
  })
}

test "a change of case, or a space that's taken out, is a rename" with test_tabs {
  play(() => {
    (dana, _, id) = draft_of_sample()
    set_plan(dana, id, "Sword", Plan { entry: weapon("SWORD", 12) })
    set_plan(dana, id, "Battle Axe", Plan { entry: weapon("BattleAxe", 15) })
    tab = dana.open_tab("/drafts/{id}")
    expect note_on(tab, "SWORD") == ["Renamed", "Name Sword → SWORD"]
    expect note_on(tab, "BattleAxe") == ["Renamed", "Name Battle Axe → BattleAxe"]
  })
}

test "an accent that's typed another way is no edit, but one that's left out is a rename" {
  (whole, apart) = ("Épée", "E\u{301}pe\u{301}e")
  (launched, typed) = each((whole, apart), (apart, whole))
  play(() => {
    publish("Launch", [weapon(launched, 12)])
    admin = signed_in("admin")
    id = drafted(admin, "Spring", [])
    version = version_of(admin, id)
    rename(admin, id, typed, 12)
    expect version_of(admin, id) == version
    rename(admin, id, "Epée", 12)
    expect entries(admin, id)[0].plan.entry.name == "Epée"
  })
}

// What a player reads, apart from how it's typed.
table Reading | first: Str | second: Str | has_gap: Bool {
  plain       | "War"      | "Axe"       | true
  shouted     | "WAR"      | "AXE"       | true
  joined      | "War"      | "Axe"       | false
  other       | "Old"      | "Axe"       | true
}

data Typing { reading: Reading, gap: Gap, unseen: Unseen, before: Gap?, after: Gap? }

fn Typing.name(self) -> Text {
  gap = if @reading.has_gap { @gap.text } else { "" }
  "{@before?.text else ""}{@reading.first}{@unseen.text}{gap}{@reading.second}{@after?.text else ""}"
}

fn rename(member: TestClient, id: Str, name: Str, damage: Int) {
  set_plan(member, id, entries(member, id)[0].plan.entry.name, Plan { entry: weapon(name, damage) })
}

test "a release renames an entry just if a player would read its name differently" (
  launched: Typing,
  typed: Typing,
  hotfix: Typing?,
) {
  set_time_limit(5m)
  play(() => {
    publish("Launch", [weapon(launched.name(), 12)])
    admin = signed_in("admin")
    id = drafted(admin, "Spring", [])
    rename(admin, id, typed.name(), 11)

    // Another patch may get to the same name first, and type it in its own way.
    var live_name = copy launched
    if hotfix is some(other) {
      hotfix_id = drafted(admin, "Hotfix", [])
      rename(admin, hotfix_id, other.name(), 13)
      _ = admin.send(previewed(admin, hotfix_id))
      if other.reading != launched.reading { live_name = other }
    }

    is_rename = typed.reading != launched.reading and typed.reading != live_name.reading
    due = if is_rename { typed.name() } else { live_name.name() }
    released = admin.send(Server.patches.one(admin.send(previewed(admin, id))))
    expect released.patch.notes.map(note => note.change.after) == [some(weapon(due, 11))]
  })
}

test "a rename that another patch has made without the stray space is dropped" {
  play(() => {
    publish("Launch", [weapon("Sword", 12)])
    admin = signed_in("admin")
    (id, hotfix_id) = (drafted(admin, "Spring", []), drafted(admin, "Hotfix", []))
    rename(admin, id, "Saber ", 12)
    rename(admin, hotfix_id, "Saber", 12)
    _ = admin.send(previewed(admin, hotfix_id))
    draft = admin.send(Server.drafts.one(id))
    expect draft.patch.notes.is_empty() and draft.overtaken.is_empty()
  })
}

test "the rest of a form with a stray space is saved as if it had the live name" {
  play(() => {
    (dana, _, id) = draft_of_sample()
    expect set_plan(dana, id, "Sword", Plan { entry: weapon("Sword ", 12), reason: "Why" }) fails e
      and e.message.contains("nothing to explain")
    set_plan(dana, id, "Sword", Plan { entry: weapon("Saber", 11) })
    set_plan(dana, id, "Saber", Plan { entry: weapon(" Sword", 11) })
    version = version_of(dana, id)
    set_plan(dana, id, "Sword", Plan { entry: weapon("Sword\u{200b}", 11) })
    expect version_of(dana, id) == version
  })
}

test "a stray space doesn't make the longest name too long" with test_tabs {
  play(() => {
    longest = "W".repeat(40)
    publish("Launch", [weapon(longest, 12)])
    admin = signed_in("admin")
    tab = admin.open_tab("/drafts/{drafted(admin, "Spring", [])}")
    tab.click("Edit {longest}")
    tab.type("Damage", "11")
    tab.type("Name", "{longest}s")
    tab.click("Save to draft")
    expect tab.texts(css(".fields .field-error")) == ["Enter a name of up to 40 characters."]
    tab.type("Name", "{longest} ")
    tab.click("Save to draft")
    expect note_on(tab, longest) == ["Weaker", "Damage 12 → 11 (−1)"]
  })
}

// ## Names that can't be read

const nothing_to_read = "Enter a name that players can see."
const reordered = "Retype this name. It has a hidden character that changes its direction."

test "a name that's invisible or drawn backwards is refused, and an Arabic one isn't"
    with test_tabs {
  play(() => {
    (dana, _, id) = draft_of_sample()
    (version, tab) = (version_of(dana, id), dana.open_tab("/drafts/{id}"))
    tab.click("Edit Troll")
    tab.type("Name", "\u{202e}Troll")
    tab.click("Save to draft")
    expect tab.texts(css(".fields .field-error")) == [reordered]
    tab.click("Cancel")

    tab.click("Add a weapon")
    tab.type("Name", "\u{200e}")
    tab.click("Add to draft")
    expect tab.texts(css(".fields .field-error")) == [nothing_to_read]
    expect version_of(dana, id) == version

    tab.type("Name", "سيف")
    tab.click("Add to draft")
    expect tab.texts(css(".note h3")) == ["سيف"]
  })
}

// Returns the message for each of an add and a rename that's refused. Whatever is saved is undone.
fn refusals(dana: TestClient, id: Str, name: Str) -> List<Text> {
  var messages = List<Text>()
  plan = Plan { entry: weapon(name, 3) }
  dana.send(Server.edits.add(id, plan)) catch e { messages.push(e.message) }
  for shown in entries(dana, id) {
    if shown.current is none { dana.send(Server.edits.undo(id, Seen.of(shown))) }
  }

  set_plan(dana, id, "Sword", plan) catch e { messages.push(e.message) }
  for shown in entries(dana, id) {
    if shown.plan.entry != shown.current { dana.send(Server.edits.undo(id, Seen.of(shown))) }
  }

  messages
}

test "each character that reorders a name is refused wherever it is, and its neighbors aren't" {
  set_time_limit(5m)
  play(() => {
    (dana, _, id) = draft_of_sample()
    for code in [0x202a, 0x202b, 0x202c, 0x202d, 0x202e, 0x2066, 0x2067, 0x2068, 0x2069] {
      mark = Char.of(code) else panic("it's a character")
      for name in ["{mark}Sword", "Pi{mark}ke", "חרב{mark}"] {
        expect refusals(dana, id, name) == [reordered, reordered]
      }
    }

    for mark in ['\u{2029}', '\u{202f}', '\u{2065}', '\u{206a}', '\u{200f}', '\u{61c}'] {
      for name in ["Pi{mark}ke", "חרב{mark}", "{mark}سيف"] {
        expect refusals(dana, id, name).is_empty()
      }
    }
  })
}

// Each of these draws nothing, and none is whitespace to `is_blank`.
table Blank      | text: Str {
  left_to_right  | "\u{200e}"
  arabic_mark    | "\u{61c}"
  soft_hyphen    | "\u{ad}"
  variation      | "\u{fe0f}"
  hangul_filler  | "\u{3164}"
  tag            | "\u{e0041}"
  braille_space  | "\u{2800}"
  missing_object | "\u{fffc}"
}

test "a name of spaces and invisible characters is refused until it has a letter" (
  gap: Gap?,
  unseen: Unseen,
) {
  set_time_limit(5m)
  play(() => {
    (dana, _, id) = draft_of_sample()
    for blank in Blank.all {
      name = "{unseen.text}{blank.text}{gap?.text else ""}{blank.text}"
      expect refusals(dana, id, name) == [nothing_to_read, nothing_to_read]
      expect refusals(dana, id, "{name}x").is_empty()
      set_plan(dana, id, "Dagger", Plan { entry: weapon("Dagger{name}", 6) })
    }

    expect dana.send(Server.drafts.one(id)).patch.notes.is_empty()
  })
}

// ## Names that a form can't show as they're saved

test "a name with a line break has a space in its form, and a stray space doesn't rename it"
    with test_tabs {
  play(() => {
    (dana, pat, import_id) = draft_of_sample()
    _ = imported(dana, import_id, "kind,name,damage\nweapon,\"Great\nSword\",14")
    _ = pat.send(previewed(pat, import_id))
    id = dana.send(Server.drafts.start("Later"))
    (version, tab) = (version_of(dana, id), dana.open_tab("/drafts/{id}"))
    tab.click("Edit Great Sword")
    expect tab.value("Name") == "Great Sword"
    tab.type("Name", "{tab.value("Name")} ")
    tab.click("Save to draft")
    expect is_closed(tab) and version_of(dana, id) == version

    tab.click("Edit Great Sword")
    tab.type("Name", "{tab.value("Name")} II")
    tab.click("Save to draft")
    expect note_on(tab, "Great Sword II") == ["Renamed", "Name Great Sword → Great Sword II"]
  })
}

// Everything that a page draws as one space.
const spacings: List<Str> = [" ", "  ", "\n", "\r", "\r\n", "\t", " \n\n "]

type Origin = released | added | renamed

// Starts a draft whose one weapon has that name. Returns its id.
fn draft_naming(admin: TestClient, origin: Origin, name: Str) -> Text {
  if origin is :added { return drafted(admin, "Spring", [weapon(name, 12)]) }
  publish("Launch", [weapon(if origin is :released { name } else { "Sword" }, 12)])
  id = drafted(admin, "Spring", [])
  rename(admin, id, name, 12)
  id
}

test "a form has any name as players read it, and saving that with stray spaces is no edit"
    with test_tabs {
  set_time_limit(5m)
  (origin, gap) = (each(Origin.all), each(spacings))
  play(() => {
    admin = signed_in("admin")

    // With the widest gaps, this is as long as a name can be.
    id = draft_naming(admin, origin, "{gap}Great{gap}Sword-of-the-Fallen-Sun{gap}")
    (version, tab) = (version_of(admin, id), admin.open_tab("/drafts/{id}"))
    due = "Great Sword-of-the-Fallen-Sun"
    for typed in [none, some(Text(due)), "{due} ", "{due}{" ".repeat(12)}"] {
      tab.click("Edit {due}")
      expect tab.value("Name") == due
      if typed is some(name) { tab.type("Name", name) }
      tab.click("Save to draft")
      expect is_closed(tab) and version_of(admin, id) == version
    }

    tab.click("Edit {due}")
    tab.press("escape")
    expect is_closed(tab)
  })
}

test "a name that changes while its form is open is shown as players read it too" with test_tabs {
  play(() => {
    admin = signed_in("admin")
    id = draft_naming(admin, :released, "Great\nSword")
    tab = admin.open_tab("/drafts/{id}")
    tab.click("Edit Great Sword")
    tab.type("Damage", "11")
    rename(admin, id, "Greater\nSword", 12)
    scenarios.wait(2s)
    expect tab.value("Name") == "Greater Sword"
    for _ in 0..2 {
      tab.click("Save to draft")
      scenarios.wait(1s)
    }

    expect entries(admin, id)[0].plan.entry == weapon("Greater\nSword", 11)
  })
}

// ## Names that haven't been released

test "an unreleased name ignores a stray space, and takes an invisible character only from its form"
    with test_tabs {
  play(() => {
    (dana, _, id) = draft_of_sample()
    dana.send(Server.edits.add(id, Plan { entry: weapon("Pike", 8) }))
    (version, tab) = (version_of(dana, id), dana.open_tab("/drafts/{id}"))
    tab.click("Edit Pike")
    tab.type("Name", "Pike ")
    tab.click("Save to draft")
    expect is_closed(tab) and version_of(dana, id) == version

    var grid = downloaded(dana, id)
    grid.set("Pike", :name, "Pike\u{200b}")
    expect imported(dana, id, grid.pasted()).is_empty() and version_of(dana, id) == version

    tab.click("Edit Pike")
    tab.type("Name", "Pike\u{200b}")
    tab.click("Save to draft")
    expect version_of(dana, id).revision == version.revision + 1
    expect entry_named(dana, id, "Pike\u{200b}").plan.entry == weapon("Pike\u{200b}", 8)
  })
}
