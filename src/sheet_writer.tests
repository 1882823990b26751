import csv
import test_tabs { open_tab }
import server/scenarios { anonymous }
import ../share/game_helpers { weapon }
import ./drafts
import ./main { play }
import ./patches
import ./scene_helpers { draft_of_sample, joined, previewed, publish, retire, set_plan }

with scenarios

// Each row's cells as a spreadsheet has them, apart from the ref.
fn without_refs(text: Str) -> List<Text> { csv.rows(text, ',').map(row => row[..7].join(",")) }

test "a visitor downloads a patch's numbers as they were released" with test_tabs {
  play(() => {
    (dana, _, id) = draft_of_sample()
    set_plan(dana, id, "Sword", Plan { entry: weapon("Sword", 11) })
    publish("Hotfix", [weapon("Dagger", 7)])
    tab = open_tab("/patches/1")
    tab.click("Download CSV")
    [file] = tab.downloads() else panic("there's one download")
    expect file.name == "patch-1.csv"
    expect file.body.starts_with("\u{feff}kind,name,damage,health,armor,retire,reason,ref\r\n")
    expect without_refs(file.text())[1..] == [
      "weapon,Battle Axe,15,,,no,",
      "weapon,Dagger,6,,,no,",
      "weapon,Longbow,9,,,no,",
      "weapon,Sword,12,,,no,",
      "weapon,Warhammer,21,,,no,",
      "creature,Cave Rat,,6,0,no,",
      "creature,Dire Wolf,,24,0,no,",
      "creature,Ember Drake,,120,5,no,",
      "creature,Goblin,,16,1,no,",
      "creature,Stone Golem,,48,8,no,",
      "creature,Troll,,30,2,no,",
    ]
    expect anonymous().send(Server.patches.sheet(3)) fails e and e.kind is :not_found
  })
}

test "only the studio gets a draft's sheet, which has retirements and reasons that its patch's doesn't"
    with test_tabs {
  play(() => {
    (dana, pat, id) = draft_of_sample()
    set_plan(dana, id, "Sword", Plan { entry: weapon("Blade", 11), reason: "Too safe" })
    retire(dana, id, "Dagger")
    expect anonymous().send(Server.drafts.sheet(id)) fails e and e.kind is :signed_out
    expect joined("ann").send(Server.drafts.sheet(id)) fails e and e.kind is :forbidden

    tab = pat.open_tab("/drafts/{id}")
    tab.click("Download CSV")
    [file] = tab.downloads() else panic("there's one download")
    expect file.name == "draft-Next.csv"
    expect without_refs(file.text())[2..5]
      == ["weapon,Blade,11,,,no,Too safe", "weapon,Dagger,6,,,yes,", "weapon,Longbow,9,,,no,"]

    _ = pat.send(previewed(pat, id))
    expect without_refs(pat.send(Server.patches.sheet(2)))[2..4]
      == ["weapon,Blade,11,,,no,", "weapon,Longbow,9,,,no,"]
  })
}

test "no name or reason is written as a formula" (plan: Plan) {
  sign = each("", "=", "+", "-", "@")
  name = "{sign}A1"
  signed = Plan { ..plan, entry: weapon(name, 1), reason: name }
  for row in csv.rows(written([("1", plan), ("2", signed)]), ',') {
    expect not row.any(it => it.starts_with("=") or it.starts_with("@") or it is "+A1" | "-A1")
  }
}
