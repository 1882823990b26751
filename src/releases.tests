import tasks
import test_tabs { css }
import server/scenarios { anonymous, kill, start, wait }
import ../share/game_helpers { creature, weapon }
import ../share/plans { Plan }
import ./drafts
import ./edits
import ./main { play }
import ./patches
import ./people
import ./scene_helpers {
  Delay, draft_of_weaker_sword, drafted, invited, joined, note_on, previewed, producer, publish,
  retitle, set_plan, signed_in,
}

with scenarios

fn released_titles() -> List<Text> { anonymous().send(Server.patches.list()).map(it => it.title) }

test "a release publishes the patch, and closes its draft" {
  play(() => {
    (dana, pat, id) = draft_of_weaker_sword()
    releasing = previewed(pat, id)
    expect released_titles() == ["Launch"]
    expect pat.send(releasing) == 2
    expect released_titles() == ["Dull blades", "Launch"]
    expect dana.send(Server.drafts.list()).is_empty()
    expect retitle(dana, id, "Late") fails e and e.message == "That draft was released as patch 2."
    expect pat.send(releasing) fails e and e.message == "That draft was released as patch 2."
  })
}

test "a release is refused after any edit since the preview, even one that was undone" {
  play(() => {
    (dana, pat, id) = draft_of_weaker_sword()
    releasing = previewed(pat, id)
    match each("number", "reason", "title", "undone") {
      "number" => set_plan(dana, id, "Troll", Plan { entry: creature("Troll", 31, 2) })
      "reason" => set_plan(dana, id, "Sword", Plan { entry: weapon("Sword", 11), reason: "Why" })
      "title" => retitle(dana, id, "Sharp blades")
      else => for damage in [1, 11] {
        set_plan(dana, id, "Sword", Plan { entry: weapon("Sword", damage) })
      }
    }

    expect pat.send(releasing) fails e
      and e.message.starts_with("dana has edited this draft since your preview.")
    expect released_titles() == ["Launch"]
    expect pat.send(previewed(pat, id)) == 2
  })
}

test "saving a form as it was doesn't spoil a preview" {
  play(() => {
    (dana, pat, id) = draft_of_weaker_sword()
    releasing = previewed(pat, id)
    set_plan(dana, id, "Sword", Plan { entry: weapon("Sword", 11) })
    retitle(dana, id, "Dull blades")
    expect pat.send(releasing) == 2
  })
}

// Until it's dropped, that edit would take effect again if a third patch put the number back.
test "saving a form drops an edit that another patch has made too, which spoils a preview" {
  play(() => {
    (dana, pat, id) = draft_of_weaker_sword()
    set_plan(dana, id, "Troll", Plan { entry: creature("Troll", 31, 2) })
    publish("Hotfix", [weapon("Sword", 11)])
    releasing = previewed(pat, id)
    set_plan(dana, id, "Sword", Plan { entry: weapon("Sword", 11) })
    expect pat.send(releasing) fails e and e.message.starts_with("dana has edited this draft")

    publish("Second thoughts", [weapon("Sword", 12)])
    expect dana.send(Server.drafts.list())[0].edited_names == ["Troll"]
  })
}

test "a newer preview in another tab doesn't let the older one through" {
  play(() => {
    (dana, pat, id) = draft_of_weaker_sword()
    older = previewed(pat, id)
    retitle(dana, id, "Sharp blades")
    _ = previewed(pat, id)
    expect pat.send(older) fails e and e.message.contains("Read the newer one first.")
  })
}

test "only a producer can release, and only from their own preview" {
  play(() => {
    (dana, pat, id) = draft_of_weaker_sword()
    releasing = previewed(pat, id)
    for outsider in [dana, joined("ann")] {
      expect outsider.send(Server.releases.take_preview(id)) fails e and e.kind is :forbidden
      expect outsider.send(Server.releases.my_preview(id)) fails e and e.kind is :forbidden
      expect outsider.send(releasing) fails e
        and e.message == "Only a producer can preview or release a patch."
    }

    expect producer("quin").send(releasing) fails e
      and e.message == "Preview this draft before you release it."
  })
}

// Any other designer has no preview, so they'd be refused even if their role weren't checked.
test "a producer who is made a designer can't release what they had previewed" {
  play(() => {
    ((_, _, id), (quin, quin_id)) = (draft_of_weaker_sword(), invited("quin", :producer))
    releasing = previewed(quin, id)
    signed_in("admin").send(Server.people.set_role(quin_id, :designer))
    expect quin.send(releasing) fails e and e.kind is :forbidden
    expect released_titles() == ["Launch"]
  })
}

test "a designer who is made a producer can release a draft that they edited" {
  play(() => {
    (eli, eli_id) = invited("eli", :designer)
    id = drafted(eli, "Launch", [weapon("Sword", 12)])
    signed_in("admin").send(Server.people.set_role(eli_id, :producer))
    expect eli.send(previewed(eli, id)) == 1
  })
}

test "a release is refused if another patch has changed what its notes would say" {
  play(() => {
    (_, pat, id) = draft_of_weaker_sword()
    releasing = previewed(pat, id)
    publish("Hotfix", [creature("Troll", 27, 2)])
    expect pat.send(releasing) fails e and e.message.starts_with("Another patch has come out")
    expect pat.send(Server.releases.my_preview(id)) is some(stale)
      and stale.patch.notes[0].matchups.size == 1

    // Against the weaker troll, the sword takes three hits either way.
    again = previewed(pat, id)
    expect pat.send(Server.releases.my_preview(id)) is some(fresh)
      and fresh.patch.notes[0].matchups.is_empty()
    expect pat.send(again) == 3
  })
}

test "a draft that changes nothing, or would repeat a name, isn't released" {
  play(() => {
    (dana, pat, id) = draft_of_weaker_sword()
    set_plan(dana, id, "Sword", Plan { entry: weapon("Sword", 12) })
    expect pat.send(previewed(pat, id)) fails e and e.message.contains("changes nothing")
    expect set_plan(dana, id, "Sword", Plan { entry: weapon("Sword", 12), reason: "Why" }) fails e
      and e.message.contains("nothing to explain")

    dana.send(Server.edits.add(id, Plan { entry: weapon("Axe", 9) }))
    publish("Axes", [weapon("Axe", 14)])
    expect pat.send(previewed(pat, id)) fails e and e.message.contains("would be named Axe")
  })
}

test "when an edit races a release, just one of them goes through" (delays: [Delay; 2]) {
  play(() => {
    (dana, pat, id) = draft_of_weaker_sword()
    releasing = previewed(pat, id)
    adding = Server.edits.add(id, Plan { entry: weapon("Axe", 9) })
    simulate(only: [], () => {
      replies = tasks.map_index(2, i => {
        wait(1ms * delays[i])
        if i == 0 { pat.post_call(releasing) } else { dana.post_call(adding) }
      })

      expect replies.count(reply => reply.status() < 300) == 1
      expect released_titles().size == if replies[0].status() < 300 { 2 } else { 1 }
    })
  })
}

test "of two producers who release different drafts at once, one has to preview again" (
  delays: [Delay; 2],
) {
  play(() => {
    (dana, pat, id) = draft_of_weaker_sword()
    (quin, other_id) = (producer("quin"), drafted(dana, "Hotfix", [creature("Troll", 27, 2)]))
    attempts = [(copy pat, previewed(pat, id)), (copy quin, previewed(quin, other_id))]
    simulate(only: [], () => {
      replies = tasks.map_index(2, i => {
        wait(1ms * delays[i])
        attempts[i].0.post_call(attempts[i].1)
      })

      expect replies.count(reply => reply.contains("Another patch has come out")) == 1
      expect released_titles().size == 2
    })
  })
}

test "a preview lasts through a restart, and so does an edit that spoils it" {
  play(() => {
    (dana, pat, id) = draft_of_weaker_sword()
    (releasing, is_edited) = (previewed(pat, id), each(false, true))
    if is_edited { retitle(dana, id, "Sharp blades") }
    kill()
    start([])
    expect (pat.send(releasing) fails _) == is_edited
  })
}

test "a patch is released once, even if the server crashes or its disk fails" {
  play(() => {
    (_, pat, id) = draft_of_weaker_sword()
    (same_call, releasing) = (pat.with_header("idempotency-key", "k1"), previewed(pat, id))
    _ = simulate(() => same_call.post_call(releasing))
    expect same_call.send(releasing) == 2
    expect released_titles() == ["Dull blades", "Launch"]
  })
}

// ## Through the page

test "a producer previews and releases, and players read the same notes" with test_tabs {
  play(() => {
    (dana, pat, id) = draft_of_weaker_sword()
    expect not dana.open_tab("/drafts/{id}").is_visible("Preview for release")

    tab = pat.open_tab("/drafts/{id}")
    tab.click("Preview for release")
    previewed_notes = tab.texts(css("h1, .totals, .note"))
    expect note_on(tab, "Sword") == ["Weaker", "Damage 12 → 11 (−1)", "vs Troll", "3 hits → 4 hits"]
    tab.click("Release patch 2")
    tab.click("Release")
    expect tab.address() == "/patches/2" and tab.is_visible("Patch 2 is out.")
    expect joined("ann").open_tab("/").texts(css("h1, .totals, .note")) == previewed_notes
  })
}

test "an open preview stays as it was, and says what has been edited since" with test_tabs {
  play(() => {
    (dana, pat, id) = draft_of_weaker_sword()
    tab = pat.open_tab("/drafts/{id}/preview")
    tab.click("Preview for release")
    set_plan(dana, id, "Sword", Plan { entry: weapon("Sword", 7) })
    wait(2s)
    expect tab.has_text(css(".release"), "dana has edited this draft since your preview.")
    expect tab.texts(css(".since > b, .since li")) == ["Sword", "Damage 11 → 7 (−4)"]
    expect tab.texts(css(".hits")) == ["3 hits → 4 hits"] and not tab.is_visible("Release patch 2")

    tab.click("Preview again")
    expect tab.texts(css(".hits")) == ["3 hits → 6 hits"]
    wait(1s)
    tab.click("Release patch 2")
    tab.click("Release")
    expect note_on(tab, "Sword") == ["Weaker", "Damage 12 → 7 (−5)", "vs Troll", "3 hits → 6 hits"]
    expect tab.address() == "/patches/2"
  })
}

test "a release that an edit overtakes on its way to the server is refused" with test_tabs {
  play(() => {
    (dana, pat, id) = draft_of_weaker_sword()
    tab = pat.open_tab("/drafts/{id}")
    tab.click("Preview for release")
    tab.click("Release patch 2")
    tab.set_network(:late_request(2s), only: "releases/release")
    tab.click("Release")
    retitle(dana, id, "Sharp blades")
    wait(5s)
    expect tab.has_text(css("#notices"), "dana has edited this draft since your preview.")
    expect released_titles() == ["Launch"]
  })
}

test "a producer whose reply is lost still ends up at the one new patch" with test_tabs {
  play(() => {
    (_, pat, id) = draft_of_weaker_sword()
    tab = pat.open_tab("/drafts/{id}")
    tab.click("Preview for release")
    tab.click("Release patch 2")
    tab.set_network(:lost_reply(1), only: "releases/release")
    tab.click("Release")
    wait(45s)
    expect tab.address() == "/patches/2" and released_titles() == ["Dull blades", "Launch"]
  })
}

test "a preview warns of an overtaken edit, and offers nothing for a draft with no changes"
    with test_tabs {
  play(() => {
    (dana, pat, id) = draft_of_weaker_sword()
    publish("Hotfix", [weapon("Sword", 8)])
    tab = pat.open_tab("/drafts/{id}")
    tab.click("Preview for release")
    expect tab.has_text(css(".alert"), "Another patch has changed Sword")

    tab.visit("/drafts/{dana.send(Server.drafts.start("Blank"))}")
    tab.click("Preview for release")
    expect tab.is_visible("This draft changes nothing, so there's nothing to release.")
    expect tab.count(css(".release button")) == 0
  })
}
