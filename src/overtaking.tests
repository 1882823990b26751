import server/scenarios { TestClient }
import ../share/game_helpers { creature, game, weapon }
import ../share/plans { Plan }
import ../share/roster { Stat }
import ../share/sheet { Problem }
import ./drafts
import ./main { play }
import ./releases
import ./scene_helpers {
  draft_of_sample, draft_of_weaker_sword, drafted, entry_named, notes_of, previewed, publish,
  set_plan, signed_in, version_of,
}
import ./sheet_effects
import ./sheet_helpers { imported }
import ./sheet_reader
import ./state_helpers { draft_of, state_after }

// ## Which edits are overtaken

test "only the patches up to a draft's base overtake it, even for an edit that has no number" {
  var draft = draft_of("Troll", creature("Troll", 30, 2), creature("Troll", 30, 5))
  if each(false, true) { draft.edits["Troll"].made_on = none }
  db = state_after([game([creature("Troll", 30, 2)]), game([creature("Troll", 44, 3)])])
  expect overtaken_names(db, draft, 2) == ["Troll"]
  expect overtaken_names(db, draft, 1).is_empty()
}

test "there's no warning if another patch has made the edit too, or retired its entry" {
  draft = draft_of("Sword", weapon("Sword", 12), weapon("Sword", 11))
  db = state_after([game([weapon("Sword", 12)]), each(game([]), game([weapon("Sword", 11)]))])
  expect overtaken_names(db, draft, 2).is_empty()
}

test "a draft warns if it would retire a creature that another patch has since reworked"
    with scenarios {
  play(() => {
    (dana, _, id) = draft_of_weaker_sword()
    set_plan(dana, id, "Troll", Plan { entry: creature("Troll", 30, 2), is_retired: true })
    publish("Trolls are fun now", [creature("Troll", 50, 1)])
    expect dana.send(Server.drafts.one(id)).overtaken == ["Troll"]
  })
}

test "a draft warns if it would repeat an edit that other patches have made and taken back"
    with scenarios {
  play(() => {
    (dana, _, id) = draft_of_weaker_sword()
    publish("Hotfix", [weapon("Sword", 11)])
    publish("Second thoughts", [weapon("Sword", 12)])
    expect dana.send(Server.drafts.one(id)).overtaken == ["Sword"]
  })
}

// ## Through an import

// The names that the draft warns of, which a new preview has to warn of too.
fn warned(dana: TestClient, pat: TestClient, id: Str) -> List<Text> {
  names = dana.send(Server.drafts.one(id)).overtaken
  pat.send(Server.releases.take_preview(id))
  expect pat.send(Server.releases.my_preview(id))?.overtaken == names
  names
}

test "the warning about a hotfix outlasts imports, until the form is saved or there's no edit"
    with scenarios {
  damage = each(13, 20)
  play(() => {
    (dana, pat, id) = draft_of_sample()
    set_plan(dana, id, "Sword", Plan { entry: weapon("Sword", 11) })
    publish("Hotfix", [weapon("Sword", 20)])
    _ = imported(dana, id, "kind,name,reason\nweapon,Sword,Too safe")
    expect warned(dana, pat, id) == ["Sword"]
    sword = entry_named(dana, id, "Sword")
    expect sword.current == weapon("Sword", 20)
      and sword.plan == Plan { entry: weapon("Sword", 11), reason: "Too safe" }

    _ = imported(dana, id, "kind,name,damage\nweapon,Sword,{damage}")
    if damage == 13 {
      expect warned(dana, pat, id) == ["Sword"]
      set_plan(dana, id, "Sword", entry_named(dana, id, "Sword").plan)
    }

    expect warned(dana, pat, id).is_empty() and notes_of(dana, id).is_empty() == (damage == 20)
  })
}

test "only a row that leaves no edit clears the warning about another patch" with scenarios {
  play(() => {
    (dana, _, id) = draft_of_sample()
    _ = imported(dana, id, "kind,name,damage\nweapon,Sword,11\nweapon,Dagger,5")
    publish("Hotfix", [weapon("Sword", 13), weapon("Dagger", 7)])
    _ = imported(dana, id, "kind,name,damage\nweapon,Sword,11\nweapon,Dagger,4")
    expect dana.send(Server.drafts.one(id)).overtaken == ["Sword", "Dagger"]
    _ = imported(dana, id, "kind,name,damage\nweapon,Sword,11\nweapon,Dagger,7")
    expect dana.send(Server.drafts.one(id)).overtaken == ["Sword"]
  })
}

test "an import keeps the warning about a renamed entry, and gives none to one with its old name"
    with scenarios {
  play(() => {
    (dana, pat, id) = draft_of_sample()
    set_plan(dana, id, "Sword", Plan { entry: weapon("Sword", 11) })
    other_id = drafted(dana, "Sabers", [])
    set_plan(dana, other_id, "Sword", Plan { entry: weapon("Saber", 12) })
    _ = pat.send(previewed(pat, other_id))
    expect warned(dana, pat, id) == ["Saber"]
    expect imported(dana, id, "kind,name,damage\nweapon,Saber,10\nweapon,Sword,7")
      == ["Saber damage 11>10", "Sword damage >7"]
    expect warned(dana, pat, id) == ["Saber"]
  })
}

test "an import keeps the warning of an edit that an older build saved, and doesn't make one up" {
  var draft = draft_of("Sword", weapon("Sword", 12), weapon("Sword", 11))
  draft.edits["Sword"].made_on = none
  (damage, is_warned) = each((20, true), (12, false), (11, false))
  db = state_after([game([weapon("Sword", 12)]), game([weapon("Sword", damage)])])
  rows = sheet_reader.read("kind,name,damage\nweapon,Sword,13").rows
  var problems = List<Problem>()
  effects = sheet_effects.of_rows(rows, draft, db.live_roster(), "seed", edit problems)
  edited = sheet_effects.applied(effects, draft, db)
  expect edited.edits != draft.edits and is_overtaken(db, edited, "Sword", 2) == is_warned
}

// ## Generated runs

// There are only four trolls, so patches often repeat each other, or go back.
data Build { is_large: Bool, is_armored: Bool }

fn troll(build: Build) -> Entry {
  creature("Troll", if build.is_large { 40 } else { 30 }, if build.is_armored { 5 } else { 2 })
}

// What a sheet's row has for the troll. With no build, it leaves the numbers empty.
data Cells { build: Build?, is_retired: Bool }

fn sheet_of(cells: Cells, reason: Str) -> Text {
  entry = cells.build.map(build => troll(build))
  numbers = [Stat.health, Stat.armor].map(stat => entry?.number(stat).map(n => "{n}") else "")
  retire_cell = if cells.is_retired { "yes" } else { "no" }
  "kind,name,health,armor,retire,reason\ncreature,Troll,{numbers.join(",")},{retire_cell},{reason}"
}

type Event =
  | edited(Build)
  | retired
  | saved_as_it_was
  | imported(Cells)
  | patched(Build)
  | sword_patched

test "a draft and its preview warn of just the edits that a patch has overtaken" (
  events: [Event; 7],
  endings: [(Build, Cells); 3],
) with scenarios {
  set_time_limit(5m)

  // Left to chance, an import would seldom meet a warning.
  ending = endings.flat_map(((build, cells)) => [Event.patched(build), Event.imported(cells)])
  play(() => {
    var live_troll = creature("Troll", 30, 2), is_behind = false
    publish("Launch", [weapon("Sword", 12), copy live_troll])
    admin = signed_in("admin")
    id = drafted(admin, "Spring", [])
    for turn, event in events + ending {
      (shown, version) = (entry_named(admin, id, "Troll").plan, version_of(admin, id))
      match event {
        :edited(build) => set_plan(admin, id, "Troll", Plan { entry: troll(build) })
        :retired => set_plan(admin, id, "Troll", Plan { entry: live_troll, is_retired: true })
        :saved_as_it_was => {
          set_plan(admin, id, "Troll", shown)
          expect is_behind or version_of(admin, id) == version
        }
        :imported(cells) => {
          // Only a warning that's showing carries over to what the import makes.
          was_warned = not admin.send(Server.drafts.one(id)).overtaken.is_empty()
          wanted = cells.build.map(build => troll(build)) else shown.entry
          is_edit = cells.is_retired or wanted != live_troll
          _ = imported(admin, id, sheet_of(cells, if is_edit { "Turn {turn}" } else { "" }))
          if version_of(admin, id) != version { is_behind = was_warned }
        }
        :patched(build) => if troll(build) != live_troll {
          (live_troll, is_behind) = (troll(build), true)
          publish("Hotfix", [copy live_troll])
        }
        :sword_patched => publish("Swords", [weapon("Sword", turn)])
      }

      if event is :edited(_) | :retired | :saved_as_it_was { is_behind = false }
      draft = admin.send(Server.drafts.one(id))
      due: List<Text> = if is_behind and draft.patch.notes.size > 0 { ["Troll"] } else { [] }
      expect draft.overtaken == due
      admin.send(Server.releases.take_preview(id))
      expect admin.send(Server.releases.my_preview(id))?.overtaken == due
    }
  })
}
