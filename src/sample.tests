import test_tabs { BrowserTab, css }
import server/scenarios { anonymous }
import ./main { play }
import ./patches
import ./scene_helpers { designer, draft_of_sample, previewed, producer }

with scenarios

test "a designer can start from the sample game, but only before the first patch" {
  play(() => {
    (dana, pat) = (designer("dana"), producer("pat"))
    expect pat.send(Server.sample.start()) fails e and e.kind is :forbidden
    id = dana.send(Server.sample.start())
    expect anonymous().send(Server.patches.latest()) is none

    _ = pat.send(previewed(pat, id))
    expect anonymous().send(Server.patches.one(1)).patch.notes.size == 11
    expect dana.send(Server.sample.start()) fails e and e.message.contains("its own numbers")
  })
}

// ## Through the page

fn open_draft_of_sample() -> BrowserTab {
  (dana, _, id) = draft_of_sample()
  dana.open_tab("/drafts/{id}")
}

fn what_if(tab: BrowserTab) -> List<Text> { tab.texts(css(".what-if :is(p, .opponent, .hits)")) }

test "a new weapon starts with no name and 10 damage, and shows its matchups" with test_tabs {
  play(() => {
    tab = open_draft_of_sample()
    tab.click("Add a weapon")
    expect tab.value("Name") == "" and tab.value("Damage") == "10"
    expect what_if(tab) == [
      "This adds 6 matchups",
      "vs Cave Rat", "1 hit",
      "vs Dire Wolf", "3 hits",
      "vs Ember Drake", "24 hits",
      "vs Goblin", "2 hits",
      "vs Stone Golem", "24 hits",
      "vs Troll", "4 hits",
    ]
  })
}

test "a new creature starts with no name, 20 health and no armor, and shows its matchups"
    with test_tabs {
  play(() => {
    tab = open_draft_of_sample()
    tab.click("Add a creature")
    expect tab.value("Name") == "" and tab.value("Health") == "20" and tab.value("Armor") == "0"
    expect what_if(tab) == [
      "This adds 5 matchups",
      "vs Battle Axe", "2 hits",
      "vs Dagger", "4 hits",
      "vs Longbow", "3 hits",
      "vs Sword", "2 hits",
      "vs Warhammer", "1 hit",
    ]
  })
}

test "a point off the sample's sword changes four matchups" with test_tabs {
  play(() => {
    tab = open_draft_of_sample()
    tab.click("Edit Sword")
    expect tab.value("Damage") == "12"
    tab.type("Damage", "11")
    expect what_if(tab) == [
      "This changes 4 matchups",
      "vs Dire Wolf", "2 hits → 3 hits",
      "vs Stone Golem", "12 hits → 16 hits",
      "vs Troll", "3 hits → 4 hits",
      "vs Ember Drake", "18 hits → 20 hits",
    ]
  })
}
