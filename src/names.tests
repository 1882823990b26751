// What becomes of the name that a designer types for a weapon or a creature.
import test_tabs { css }
import server/scenarios
import ../share/notes { weapon }
import ./drafts { version_of }
import ./edits { Plan, set_plan }
import ./main { play }
import ./patches { note_on }
import ./releases { previewed, publish }
import ./sample { draft_of_sample }

with scenarios

// ## Renames

test "a stray space is neither a rename nor an edit" with test_tabs {
  play(() => {
    (dana, pat, id) = draft_of_sample()
    tab = dana.open_tab("/drafts/{id}")
    tab.click("Edit Sword")
    tab.type("Name", "Sword ")
    tab.type("Damage", "11")
    tab.click("Save to draft")
    expect tab.texts(css(".note :is(.badge, .numbers li, .opponent, .hits)")) == [
      "Weaker", "Damage 12 → 11 (−1)",
      "vs Dire Wolf", "2 hits → 3 hits",
      "vs Ember Drake", "18 hits → 20 hits",
      "vs Stone Golem", "12 hits → 16 hits",
      "vs Troll", "3 hits → 4 hits",
    ]

    releasing = previewed(pat, id)
    tab.click("Edit Battle Axe")
    tab.type("Name", "Battle  Axe")
    tab.click("Save to draft")
    expect tab.count(css("dialog")) == 0 and pat.send(releasing) == 2
  })
}

test "a change of case, or a space that's taken out, is a rename" with test_tabs {
  play(() => {
    (dana, _, id) = draft_of_sample()
    set_plan(dana, id, "Sword", Plan { entry: weapon("SWORD", 12) })
    set_plan(dana, id, "Battle Axe", Plan { entry: weapon("BattleAxe", 15) })
    tab = dana.open_tab("/drafts/{id}")
    expect note_on(tab, "SWORD") == ["Renamed", "Name Sword → SWORD"]
    expect note_on(tab, "BattleAxe") == ["Renamed", "Name Battle Axe → BattleAxe"]
  })
}
