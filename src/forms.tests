// What a draft's forms show, and what becomes of a designer's typing in them.
import test_tabs { BrowserTab, css }
import server/scenarios
import ../share/game_helpers { creature, weapon }
import ../share/plans { Plan }
import ./main { play }
import ./scene_helpers {
  designer, draft_of_sample, entry_named, is_closed, note_on, publish, retire, set_plan, version_of,
}

with scenarios, test_tabs

// ## What a form starts with, and shows as it's typed in

fn open_draft_of_sample() -> BrowserTab {
  (dana, _, id) = draft_of_sample()
  dana.open_tab("/drafts/{id}")
}

fn what_if(tab: BrowserTab) -> List<Text> { tab.texts(css(".what-if :is(p, .opponent, .hits)")) }

test "a new weapon starts with no name and 10 damage, and shows its matchups" {
  play(() => {
    tab = open_draft_of_sample()
    tab.click("Add a weapon")
    expect tab.value("Name") == "" and tab.value("Damage") == "10"
    expect what_if(tab) == [
      "This adds 6 matchups",
      "vs Cave Rat", "1 hit",
      "vs Dire Wolf", "3 hits",
      "vs Ember Drake", "24 hits",
      "vs Goblin", "2 hits",
      "vs Stone Golem", "24 hits",
      "vs Troll", "4 hits",
    ]
  })
}

test "a new creature starts with no name, 20 health and no armor, and shows its matchups" {
  play(() => {
    tab = open_draft_of_sample()
    tab.click("Add a creature")
    expect tab.value("Name") == "" and tab.value("Health") == "20" and tab.value("Armor") == "0"
    expect what_if(tab) == [
      "This adds 5 matchups",
      "vs Battle Axe", "2 hits",
      "vs Dagger", "4 hits",
      "vs Longbow", "3 hits",
      "vs Sword", "2 hits",
      "vs Warhammer", "1 hit",
    ]
  })
}

test "a point off the sample's sword changes four matchups" {
  play(() => {
    tab = open_draft_of_sample()
    tab.click("Edit Sword")
    expect tab.value("Damage") == "12"
    tab.type("Damage", "11")
    expect what_if(tab) == [
      "This changes 4 matchups",
      "vs Dire Wolf", "2 hits → 3 hits",
      "vs Stone Golem", "12 hits → 16 hits",
      "vs Troll", "3 hits → 4 hits",
      "vs Ember Drake", "18 hits → 20 hits",
    ]
  })
}

// ## Escape

const question = "Discard what you typed?"

test "Escape closes an untouched form, and asks before it drops a summary" {
  play(() => {
    (dana, _, id) = draft_of_sample()
    (version, tab) = (version_of(dana, id), dana.open_tab("/drafts/{id}"))
    tab.click("Title and summary")
    tab.press("escape")
    expect is_closed(tab)

    tab.click("Title and summary")
    tab.type("Summary", "Swords hit softer")
    tab.press("escape")
    expect tab.is_visible(question)
    tab.click("Keep editing")
    expect tab.value("Summary") == "Swords hit softer"

    tab.press("escape")
    tab.click("Discard")
    expect is_closed(tab) and version_of(dana, id) == version
  })
}

const reason = "Reason, for players to read"
const retire_box = "Retire it from the game"

// Each form's button, with each of its fields.
const fields: List<(Str, Str)> = [
  ("Title and summary", "Title"),
  ("Title and summary", "Summary"),
  ("Add a weapon", "Name"),
  ("Add a weapon", "Damage"),
  ("Add a creature", "Health"),
  ("Add a creature", "Armor"),
  ("Add a creature", reason),
  ("Edit Sword", "Name"),
  ("Edit Sword", "Damage"),
  ("Edit Troll", "Health"),
  ("Edit Troll", "Armor"),
  ("Edit Troll", reason),
]

test "in every form, Escape asks just if something is different, and Cancel never does" {
  set_time_limit(5m)
  play(() => {
    (dana, _, id) = draft_of_sample()
    (version, tab) = (version_of(dana, id), dana.open_tab("/drafts/{id}"))
    for (form, field) in fields {
      tab.click(form)
      first = tab.value(field)
      tab.press("escape")
      expect is_closed(tab)

      // Clearing a field is a change too, even where that can't be saved.
      for typed in ["7", ""] {
        if typed == first { continue }
        for is_canceled in [false, true] {
          tab.click(form)
          expect tab.value(field) == first
          tab.type(field, typed)
          tab.press("escape")
          expect tab.is_visible(question)
          tab.press("escape")
          expect not tab.is_visible(question) and tab.value(field) == typed
          if not is_canceled { tab.press("escape") }
          tab.click(if is_canceled { "Cancel" } else { "Discard" })
          expect is_closed(tab)
        }
      }

      tab.click(form)
      tab.type(field, "7")
      tab.type(field, first)
      tab.press("escape")
      expect is_closed(tab)
    }

    expect version_of(dana, id) == version
  })
}

test "Escape asks about a tick or a refused save, but not about another designer's change" {
  play(() => {
    (dana, _, id) = draft_of_sample()
    tab = dana.open_tab("/drafts/{id}")
    tab.click("Edit Sword")
    happening = each("tick", "refusal", "another's change")
    match happening {
      "tick" => tab.click(retire_box)
      "refusal" => {
        tab.type("Name", "Dagger")
        tab.click("Save to draft")
      }
      else => set_plan(designer("eli"), id, "Sword", Plan { entry: weapon("Sword", 20) })
    }

    scenarios.wait(2s)
    tab.press("escape")
    expect if happening == "another's change" { is_closed(tab) } else { tab.is_visible(question) }
  })
}

// After a few Escapes in a row, Chromium sends the next to every open dialog, which the simulated
// browser doesn't. test/real_browser.sh runs this.
test "each Escape either asks or goes back to the form, in a real browser" {
  test_tabs.browser_only()
  play(() => {
    (dana, _, id) = draft_of_sample()
    tab = dana.open_tab("/drafts/{id}")
    tab.click("Title and summary")
    tab.type("Summary", "Swords hit softer")
    for _ in 0..4 {
      tab.press("escape")
      expect tab.is_visible(question)
      tab.press("escape")
      expect not tab.is_visible(question) and tab.value("Summary") == "Swords hit softer"
    }

    tab.click("Save")
    expect tab.texts(css(".prose")) == ["Swords hit softer"]
  })
}

// ## Retiring

test "a weapon can be retired after its damage has been cleared" {
  play(() => {
    (dana, _, id) = draft_of_sample()
    tab = dana.open_tab("/drafts/{id}")
    tab.click("Edit Sword")
    tab.type("Damage", "")
    tab.click(retire_box)
    tab.type(reason, "Too plain")
    tab.click("Save to draft")
    expect is_closed(tab) and tab.texts(css(".reason")) == ["Too plain"]
    tab.click("Show Sword's 6 matchups")
    expect note_on(tab, "Sword") == [
      "Retired", "Damage 12",
      "vs Cave Rat", "took 1 hit",
      "vs Dire Wolf", "took 2 hits",
      "vs Ember Drake", "took 18 hits",
      "vs Goblin", "took 2 hits",
      "vs Stone Golem", "took 12 hits",
      "vs Troll", "took 3 hits",
    ]
  })
}

// Each entry and field, with something that can't be saved there.
const mistakes: List<(Str, Str, Str)> = [
  ("Sword", "Name", ""),
  ("Sword", "Name", "The longest sword that anyone has ever made"),
  ("Sword", "Name", "Dagger"),
  ("Sword", "Name", "\u{200e}"),
  ("Sword", "Name", "\u{202e}Sword"),
  ("Sword", "Damage", "-1"),
  ("Sword", "Damage", "1.5"),
  ("Troll", "Health", ""),
  ("Troll", "Health", "0"),
  ("Troll", "Armor", ""),
  ("Troll", "Armor", "10000000"),
]

test "whatever is wrong with a name or a number stops a save just while Retire is unticked" {
  set_time_limit(5m)
  (name, field, typed) = each(mistakes)
  play(() => {
    (dana, _, id) = draft_of_sample()
    (shown, tab) = (entry_named(dana, id, name), dana.open_tab("/drafts/{id}"))
    tab.click("Edit {name}")
    tab.type(field, typed)
    for _ in 0..2 { tab.click(retire_box) }
    tab.click("Save to draft")
    expect tab.count(css(".fields .field-error")) == 1 and tab.value(field) == typed

    tab.click(retire_box)
    tab.type(reason, "Too plain")
    tab.click("Save to draft")
    expect is_closed(tab)
    expect entry_named(dana, id, name).plan
      == Plan { ..shown.plan, is_retired: true, reason: "Too plain" }
  })
}

test "a retirement that another's change stops keeps the typing that fits, and then goes through" {
  play(() => {
    (dana, _, id) = draft_of_sample()
    tab = dana.open_tab("/drafts/{id}")
    tab.click("Edit Troll")
    tab.type("Name", "Ogre")
    tab.type("Health", "44")
    tab.type("Armor", "")
    tab.click(retire_box)
    publish("Hotfix", [creature("Troll", 30, 3)])
    scenarios.wait(2s)
    tab.click("Save to draft")
    expect tab.value("Name") == "Ogre" and tab.value("Health") == "44"

    scenarios.wait(1s)
    tab.click("Save to draft")
    expect is_closed(tab) and note_on(tab, "Troll") == ["Retired", "Health 30", "Armor 3"]
  })
}

test "retiring an entry again with another name and number isn't an edit" {
  play(() => {
    (dana, _, id) = draft_of_sample()
    retire(dana, id, "Sword")
    publish("Hotfix", [weapon("Dagger", 7)])
    version = version_of(dana, id)
    set_plan(dana, id, "Sword", Plan { entry: weapon("Saber", 1), is_retired: true })
    expect version_of(dana, id) == version
  })
}
