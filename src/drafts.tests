import test_tabs { css, open_tab }
import server/scenarios { anonymous }
import ../share/game_helpers { weapon }
import ../share/plans { Plan }
import ./main { play }
import ./people
import ./scene_helpers {
  designer, draft_of_weaker_sword, drafted, invited, joined, note_on, previewed, producer, publish,
  retitle, set_plan, signed_in,
}

with scenarios

test "the studio sees every draft, with the one that was edited last first" {
  play(() => {
    (dana, eli, pat) = (designer("dana"), designer("eli"), producer("pat"))
    spring = dana.send(Server.drafts.start("Spring"))
    _ = dana.send(Server.drafts.start("Summer"))
    scenarios.wait(1s)
    retitle(eli, spring, "Thaw")
    expect pat.send(Server.drafts.list()).map(it => "{it.title} by {it.editor}")
      == ["Thaw by eli", "Summer by dana"]
  })
}

test "a player gets the same refusal for a real draft as for one that doesn't exist" {
  play(() => {
    (real, ann) = (designer("dana").send(Server.drafts.start("Spring")), joined("ann"))
    for id in [real, "made-up"] {
      expect ann.send(Server.drafts.one(id)) fails e
        and e.message == "Only the studio can see drafts."
      expect anonymous().send(Server.drafts.one(id)) fails e and e.kind is :signed_out
    }

    expect ann.send(Server.drafts.list()) fails e and e.kind is :forbidden
  })
}

test "a producer can't start, retitle or discard a draft" {
  play(() => {
    (id, pat) = (designer("dana").send(Server.drafts.start("Spring")), producer("pat"))
    seen = Seen.of(pat.send(Server.drafts.one(id)).version)
    expect pat.send(Server.drafts.start("Mine")) fails e and e.kind is :forbidden
    expect retitle(pat, id, "Mine") fails e and e.kind is :forbidden
    expect pat.send(Server.drafts.discard(seen)) fails e
      and e.message == "Only a designer can change a draft."
  })
}

test "a draft isn't discarded if someone has worked on it since it was seen" {
  play(() => {
    (dana, eli) = (designer("dana"), designer("eli"))
    id = dana.send(Server.drafts.start("Spring"))
    seen = Seen.of(dana.send(Server.drafts.one(id)).version)
    retitle(eli, id, "Thaw")
    expect dana.send(Server.drafts.discard(seen)) fails e and e.message.contains("has been edited")
    dana.send(Server.drafts.discard(Seen.of(dana.send(Server.drafts.one(id)).version)))
    expect eli.send(Server.drafts.one(id)) fails e and e.message == "That draft has been discarded."
  })
}

test "a designer who is made a player can no longer see drafts" {
  play(() => {
    (dana, dana_id) = invited("dana", :designer)
    id = dana.send(Server.drafts.start("Spring"))
    signed_in("admin").send(Server.people.set_role(dana_id, :player))
    expect dana.send(Server.drafts.one(id)) fails e and e.kind is :forbidden
  })
}

// ## Through the page

test "a designer starts a draft, describes it, and discards it" with test_tabs {
  play(() => {
    tab = designer("dana").open_tab("/")
    tab.click("Draft the first patch")
    tab.type("New draft's title", "Spring")
    tab.click("Start a draft")
    tab.click("Title and summary")
    tab.type("Title", " ")
    tab.click("Save")
    expect tab.is_visible("Enter a title of up to 80 characters.")
    tab.type("Title", "Thaw")
    tab.type("Summary", "The snow melts.")
    tab.click("Save")
    expect tab.texts(css("h1, .prose")) == ["Thaw", "The snow melts."]

    tab.click("Discard draft")
    tab.click("Discard")
    expect tab.address() == "/drafts" and tab.is_visible("Nobody is working on a patch right now.")
  })
}

test "the list says what each draft edits" with test_tabs {
  play(() => {
    dana = designer("dana")
    tab = dana.open_tab("/drafts")
    tab.click("Start from a sample game")
    scenarios.wait(1s)
    _ = drafted(dana, "Arms", [weapon("Pike", 9), weapon("Mace", 8)])
    scenarios.wait(1s)
    _ = dana.send(Server.drafts.start("Blank"))
    tab.visit("/drafts")
    expect tab.texts(css(".draft p"))
      == ["No edits yet", "Mace, Pike", "Battle Axe, Dagger, Longbow, Sword and 7 more"]
  })
}

test "a draft's notes start from whatever has been released meanwhile" with test_tabs {
  play(() => {
    (dana, pat, id) = draft_of_weaker_sword()
    tab = pat.open_tab("/drafts/{id}")
    expect note_on(tab, "Sword") == ["Weaker", "Damage 12 → 11 (−1)", "vs Troll", "3 hits → 4 hits"]
    expect not tab.is_visible("Discard draft") and tab.count(css(".alert")) == 0

    publish("Hotfix", [weapon("Sword", 8)])
    scenarios.wait(1s)
    expect note_on(tab, "Sword")
      == ["Stronger", "Damage 8 → 11 (+3)", "vs Troll", "5 hits → 4 hits"]
    expect tab.has_text(css(".alert"), "Another patch has changed Sword")

    set_plan(dana, id, "Sword", Plan { entry: weapon("Sword", 11) })
    scenarios.wait(1s)
    expect tab.count(css(".alert")) == 0
  })
}

test "a link to a draft shows a player a refusal, and a visitor the sign-in form" with test_tabs {
  play(() => {
    (_, _, id) = draft_of_weaker_sword()
    tab = joined("ann").open_tab("/drafts/{id}")
    expect tab.is_visible("Only the studio can see drafts.") and not tab.is_visible("Drafts")
    expect not tab.received_text().contains("Dull blades")
    expect open_tab("/drafts/{id}").is_visible("Forgot your password?")
  })
}

test "an open draft stops getting edits once its reader is made a player" with test_tabs {
  play(() => {
    (dana, _, id) = draft_of_weaker_sword()
    (eli, eli_id) = invited("eli", :designer)
    tab = eli.open_tab("/drafts/{id}")
    signed_in("admin").send(Server.people.set_role(eli_id, :player))
    retitle(dana, id, "A new secret")
    scenarios.wait(1m)
    expect not tab.received_text().contains("A new secret")
    expect tab.is_visible("Only the studio can see drafts.")
  })
}

test "a designer who is still typing when their draft is released is told so" with test_tabs {
  play(() => {
    (dana, pat, id) = draft_of_weaker_sword()
    tab = dana.open_tab("/drafts/{id}")
    tab.click("Edit Troll")
    tab.type("Health", "99")
    _ = pat.send(previewed(pat, id))
    scenarios.wait(2s)
    expect tab.has_text(css("body"), "That draft was released as patch 2.")
  })
}
