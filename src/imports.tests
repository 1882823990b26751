// Reviewing and confirming sheets, through the exports. overtaking.tests has what an import does
// to the warning about another patch.
import tasks
import server/scenarios { anonymous }
import ../share/game_helpers { creature, weapon }
import ../share/plans { Plan }
import ./drafts
import ./edits
import ./main { play }
import ./patches
import ./scene_helpers {
  Delay, designer, draft_of_sample, drafted, entries, entry_named, joined, notes_of, previewed,
  producer, publish, retire, retitle, set_plan, version_of,
}
import ./sheet_helpers {
  Grid, confirmed, downloaded, flawed_sheet, imported, places, review_lines, reviewed, spring_sheet,
}

with scenarios

const header = "kind,name,damage,health,armor,retire"

// ## Who may import

test "only whoever may edit a draft can review a sheet or import one" {
  play(() => {
    (dana, pat, id) = draft_of_sample()
    text = "kind,name,damage\nweapon,Sword,11"
    shown = reviewed(dana, id, text)
    for member in [copy pat, joined("ann"), anonymous()] {
      expect reviewed(member, id, text) fails e and e.kind is :forbidden | :signed_out
      expect confirmed(member, shown, text) fails e and e.kind is :forbidden | :signed_out
    }

    expect notes_of(dana, id).is_empty()
  })
}

// ## Rows without refs

test "a sheet without refs adds, changes and retires in one edit, and does nothing a second time" {
  text = spring_sheet.replace("|", each(",", ";", "\t"))
  play(() => {
    (dana, _, id) = draft_of_sample()
    (version, shown) = (version_of(dana, id), reviewed(dana, id, text))
    expect review_lines(shown) == [
      "Sword damage 12>11", "Sword reason >Too safe, too cheap",
      "Imp health >10", "Imp armor >3",
      "Dagger retire no>yes",
    ]
    expect shown.ignored == ["Owner"] and version_of(dana, id) == version

    confirmed(dana, shown, text)
    expect entry_named(dana, id, "Sword").plan
      == Plan { entry: weapon("Sword", 11), reason: "Too safe, too cheap" }
    expect notes_of(dana, id)[1..] == [
      "Sword: Dire Wolf 2>3, Stone Golem 12>16, Troll 3>4, Ember Drake 18>20",
      "Imp: Battle Axe ->1, Longbow ->2, Sword ->2, Warhammer ->1",
    ]
    expect imported(dana, id, text).is_empty()
    expect version_of(dana, id).revision == version.revision + 1
  })
}

test "a row without a ref goes to the draft's name, and to a retired entry only failing that" {
  play(() => {
    (dana, _, id) = draft_of_sample()
    set_plan(dana, id, "Sword", Plan { entry: weapon("Saber", 12) })
    for name in ["Dagger", "Longbow"] { retire(dana, id, name) }
    dana.send(Server.edits.add(id, Plan { entry: weapon("dagger", 3) }))
    rows = "weapon,SABER,1\nweapon,Sword,2\nweapon,Dagger,4\nweapon,Long\u{ad}bow,,,,no"
    expect imported(dana, id, "{header}\n{rows}\ncreature,Saber,,5,6") == [
      "Saber damage 12>1", "Sword damage >2", "dagger damage 3>4", "Longbow retire yes>no",
      "Saber health >5", "Saber armor >6",
    ]

    expect places(reviewed(dana, id, "{header}\nweapon,Pike,1\nweapon,PIKE ,1\n,,1"))
      == ["3 -", "4 kind", "4 name"]
  })
}

test "a typed apostrophe comes off only where a download would have added it" {
  play(() => {
    (dana, _, id) = draft_of_sample()
    publish("Guns", [weapon("'45 Colt", 10), weapon("007", 3)])
    sheet_of_patch = dana.send(Server.patches.sheet(2))
    expect sheet_of_patch.contains("''45 Colt") and imported(dana, id, sheet_of_patch).is_empty()
    rows = "weapon,'45 Colt,11,'90s feel\nweapon,'007,4,\nweapon,'Tis 14,8,"
    expect imported(dana, id, "kind,name,damage,reason\n{rows}") == [
      "'45 Colt damage 10>11",
      "'45 Colt reason >'90s feel",
      "007 damage 3>4",
      "'Tis 14 damage >8",
    ]
  })
}

// ## Downloaded sheets

test "an old sheet keeps a hotfix and a colleague's work, and warns where it overwrites that" {
  play(() => {
    ((dana, _, id), eli) = (draft_of_sample(), designer("eli"))
    var grid = downloaded(dana, id)
    publish("Hotfix", [creature("Troll", 30, 3)])
    set_plan(eli, id, "Longbow", Plan { entry: weapon("Longbow", 10) })
    set_plan(eli, id, "Sword", Plan { entry: weapon("Sword", 13) })
    grid.set("Troll", :health, "36")
    grid.set("Sword", :damage, "11")
    grid.rows[1..].reverse()
    expect imported(dana, id, grid.text()) == [
      "Troll health 30>36",
      "Troll armor 3 kept",
      "Sword damage 13>11!",
      "Longbow damage 10 kept",
    ]
    expect ["Troll", "Longbow", "Sword"].map(name => entry_named(dana, id, name).plan.entry)
      == [creature("Troll", 36, 3), weapon("Longbow", 10), weapon("Sword", 11)]
    expect notes_of(dana, id)[1]
      == "Sword: Dire Wolf 2>3, Stone Golem 12>16, Troll 4>5*, Ember Drake 18>20"
  })
}

test "awkward names go out and come back untouched, and leave a preview up to date" {
  play(() => {
    (dana, pat, id) = draft_of_sample()
    epee = `Épée, "the Thin"`
    for name in ["=1+1", "007", "'Tis", epee] {
      reason = if name == "007" { "One line,\n=another" } else { "" }
      dana.send(Server.edits.add(id, Plan { entry: weapon(name, 5), reason }))
    }

    retire(dana, id, "Goblin")
    (releasing, text) = (previewed(pat, id), pat.send(Server.drafts.sheet(id)))
    expect Grid(text).rows.all(row => not row.any(it => it.starts_with("=")))
    expect imported(dana, id, text).is_empty()
    expect imported(dana, id, text.replace(",\n", ",\r\n")).is_empty()
    expect imported(dana, id, Grid { rows: Grid(text).rows.map(row => row[..7]) }.text()).is_empty()
    expect imported(dana, id, dana.send(Server.patches.sheet(1))) == ["Goblin retire yes kept"]
    expect pat.send(releasing) == 2

    next_id = dana.send(Server.drafts.start("Later"))
    set_plan(dana, next_id, epee, Plan { entry: weapon("E\u{301}pe\u{301}e, \"the Thin\"", 5) })
    expect version_of(dana, next_id).revision == 1
  })
}

test "two rows can swap names, and a copied row is an add once its ref is emptied" {
  play(() => {
    (dana, _, id) = draft_of_sample()
    var grid = downloaded(dana, id)
    dagger = grid.place("Dagger")
    grid.set("Sword", :name, "Dagger")
    expect places(reviewed(dana, id, grid.text())) == ["5 name"]
    grid.rows[dagger][1] = "Sword"
    expect imported(dana, id, grid.text())
      == ["Dagger name Dagger>Sword", "Sword name Sword>Dagger"]
    expect notes_of(dana, id) == ["Dagger:", "Sword:"]

    grid = downloaded(dana, id)
    grid.rows.push(copy grid.rows[grid.place("Longbow")])
    grid.rows[12][1] = "Crossbow"
    expect reviewed(dana, id, grid.text()).problems
      == [Problem { row: 13, message: "This is a second row for the entry in row 4." }]
    grid.set("Crossbow", :ref, "")
    expect imported(dana, id, grid.text()) == ["Crossbow damage >9"]
    expect entries(dana, id).size == 12
  })
}

test "a row whose entry has gone is skipped if it's untouched, and is otherwise a problem" {
  play(() => {
    (dana, pat, id) = draft_of_sample()
    other_id = drafted(dana, "Other", [weapon("Pike", 8)])
    var grid = downloaded(dana, other_id)
    retire(dana, id, "Dagger")
    _ = pat.send(previewed(pat, id))

    next_id = dana.send(Server.drafts.start("Later"))
    expect imported(dana, next_id, grid.text()).is_empty()
    grid.set("Dagger", :damage, "7")
    grid.set("Pike", :reason, "Long")
    expect places(reviewed(dana, next_id, grid.text())) == ["3 ref", "5 ref"]
  })
}

// ## Pastes

test "a pasted download keeps the quotes of each name and reason that's untouched" {
  play(() => {
    (dana, _, id) = draft_of_sample()
    publish("Luck", [weapon(`"Lucky"`, 5)])
    set_plan(dana, id, "Sword", Plan { entry: weapon("Sword", 11), reason: `"Too safe."` })
    var grid = downloaded(dana, id)
    expect imported(dana, id, grid.pasted()).is_empty()
    expect imported(dana, id, dana.send(Server.drafts.sheet(id))).is_empty()
    grid.set(`"Lucky"`, :damage, "6")
    expect imported(dana, id, grid.pasted()) == [`"Lucky" damage 5>6`]
  })
}

test "unmatched quotes in two pasted reasons don't run their rows together" {
  play(() => {
    (dana, _, id) = draft_of_sample()
    retiring = Plan { entry: weapon("Dagger", 6), is_retired: true, reason: `"Too weak` }
    set_plan(dana, id, "Dagger", retiring)
    set_plan(dana, id, "Longbow", Plan { entry: weapon("Longbow", 11), reason: `Draw is now 28"` })
    expect imported(dana, id, downloaded(dana, id).pasted()).is_empty()
    expect imported(dana, id, dana.send(Server.drafts.sheet(id))).is_empty()
  })
}

test "without its ref, a pasted name's quotes are taken for CSV's" {
  play(() => {
    (dana, _, id) = draft_of_sample()
    publish("Luck", [weapon(`"Lucky"`, 5)])
    without_refs = Grid { rows: downloaded(dana, id).rows.map(row => row[..7]) }
    expect review_lines(reviewed(dana, id, without_refs.pasted())) == ["Lucky damage >5"]
    expect review_lines(reviewed(dana, id, "kind\tname\tdamage\nweapon\t\"\"\"Lucky\"\"\"\t6"))
      == [`"Lucky" damage 5>6`]
  })
}

test "only with tabs between the cells is a tab with a line break refused, or any advice given" {
  separator = each(",", ";", "\t")
  advice = " If it was pasted, save it as CSV and choose the file instead."
  play(() => {
    (dana, _, id) = draft_of_sample()
    start = "kind|name|damage|reason\nweapon|Sword|11|".replace("|", separator)
    shown = reviewed(dana, id, "{start}\"Too\tsafe\nby far\"")
    if separator == "\t" {
      message = "An unmatched quote may have run this row into the next.{advice}"
      expect shown.problems == [Problem { row: 2, message }] and shown.effects.is_empty()
    } else {
      expect shown.problems.is_empty()
      expect review_lines(shown) == ["Sword damage 12>11", "Sword reason >Too\tsafe\nby far"]
    }

    too_wide =
      "This row has more cells than the header. Put quotes around one that has a separator."
    due = if separator == "\t" { "{too_wide}{advice}" } else { too_wide }
    expect reviewed(dana, id, "{start}Too{separator}safe").problems
      == [Problem { row: 2, message: due }]
  })
}

// ## Problems

test "a sheet's problems are shown together, and none of it is imported" {
  play(() => {
    (dana, _, id) = draft_of_sample()
    shown = reviewed(dana, id, flawed_sheet)
    expect places(shown) == ["3 damage", "4 health", "5 armor", "6 -", "7 kind"]
    expect confirmed(dana, shown, flawed_sheet) fails e and e.message.contains("has problems")
    expect notes_of(dana, id).is_empty()
  })
}

test "a name that another patch has repeated only stops the rows that change its entries" {
  play(() => {
    (dana, _, id) = draft_of_sample()
    dana.send(Server.edits.add(id, Plan { entry: weapon("pike", 8) }))
    publish("Hotfix", [weapon("Pike", 9)])
    expect places(reviewed(dana, id, "{header}\nweapon,Pike,7")) == ["2 name"]

    var grid = downloaded(dana, id)
    grid.set("Sword", :damage, "11")
    expect imported(dana, id, grid.text()) == ["Sword damage 12>11"]
    grid.set("pike", :damage, "7")
    expect reviewed(dana, id, grid.text()).problems.map(it => it.message) == [edits.name_is_taken]
    grid.set("pike", :name, "Spear")
    expect imported(dana, id, grid.text()) == ["pike name pike>Spear", "pike damage 8>7"]
  })
}

test "a limit is judged on the result, and only for a kind that the import adds" {
  set_time_limit(5m)
  play(() => {
    (dana, pat) = (designer("dana"), producer("pat"))
    launch = dana.send(Server.drafts.start("Launch"))
    blades = List.filled_by(200, n => "weapon,Blade {n},12")
    _ = imported(dana, launch, "{header}\n{blades.join("\n")}")
    _ = pat.send(previewed(pat, launch))

    id = dana.send(Server.drafts.start("Pikes"))
    expect reviewed(dana, id, "{header}\nweapon,Pike,8").problems
      == [Problem { message: "This game can have at most 200 weapons, not counting retired ones." }]
    _ = imported(dana, id, "{header}\nweapon,Pike,8\nweapon,Blade 0,,,,yes")
    _ = imported(dana, id, "{header}\nweapon,Blade 0,,,,no\nweapon,Pike,9\ncreature,Imp,,5,0")
    expect dana.send(Server.drafts.one(id)).over_limits is not none
    expect imported(dana, id, dana.send(Server.drafts.sheet(id))).is_empty()
    expect places(reviewed(dana, id, "{header}\nweapon,Bow,8\nweapon,Blade 1,,,,yes")) == ["- -"]
  })
}

// ## Confirming

test "a review is only good for its own sheet, until the draft is edited or a patch comes out" {
  happening = each("edit", "title", "patch", "sheet")
  play(() => {
    (dana, _, id) = draft_of_sample()
    var text = "kind,name,damage\nweapon,Sword,11"
    shown = reviewed(dana, id, text)
    match happening {
      "edit" => for damage in [7, 6] {
        set_plan(dana, id, "Dagger", Plan { entry: weapon("Dagger", damage) })
      }
      "title" => retitle(dana, id, "Thaw")
      "patch" => publish("Hotfix", [creature("Troll", 30, 3)])
      else => text.add("0")
    }

    expect confirmed(dana, shown, text) fails e and e.code == "changed_elsewhere"
    expect notes_of(dana, id).is_empty()
  })
}

test "of designers who confirm at once, one gets all of their sheet in and the others none" (
  delays: [Delay; 3],
) {
  play(() => {
    team = ["dana", "eli", "fay"].map(name => designer(name))
    texts = List.filled_by(3, i => "{header}\nweapon,Blade {i},1\ncreature,Orc {i},,1,0")
    simulate(only: [], () => {
      id = team[0].send(Server.drafts.start("Launch"))
      reviews = List.filled_by(3, i => reviewed(team[i], id, texts[i]))
      went_through = tasks.map_index(3, i => {
        scenarios.wait(1ms * delays[i])
        confirmed(team[i], reviews[i], texts[i]) catch e {
          expect e.code == "changed_elsewhere"
          return false
        }

        true
      })

      [winner] = [0, 1, 2].filter(i => went_through[i]) else panic("just one goes through")
      expect entries(team[0], id).map(it => Text(it.plan.entry.name))
        == ["Blade {winner}", "Orc {winner}"]
    })
  })
}
