// Importing a sheet, through the page.
import test_tabs { BrowserTab, css }
import server/scenarios { TestClient, wait }
import ../share/game_helpers { creature, weapon }
import ../share/plans { Plan }
import ./main { play }
import ./releases
import ./scene_helpers {
  designer, draft_of_sample, entry_named, is_closed, notes_of, previewed, publish, retire, set_plan,
  version_of,
}
import ./sheet_helpers { downloaded, flawed_sheet, spring_sheet }

with scenarios, test_tabs

fn open_import(member: TestClient, id: Str) -> BrowserTab {
  tab = member.open_tab("/drafts/{id}")
  tab.click("Import a sheet")
  tab
}

fn paste(tab: BrowserTab, text: Str) {
  tab.type("Or paste cells", text)
  tab.click("Review")
}

fn choose(tab: BrowserTab, bytes: [u8]) {
  tab.add_file("sheet.csv", "text/csv", bytes)
  tab.type(css("input[type=file]"), "sheet.csv")
}

fn changes(tab: BrowserTab) -> List<Text> { tab.texts(css(".changes :is(h4, .badge, p)")) }
fn alerts(tab: BrowserTab) -> List<Text> { tab.texts(css("dialog .alert")) }

const confirm = "Import to draft"

test "a designer pastes cells, reads the review, and confirms it" {
  play(() => {
    (dana, pat, id) = draft_of_sample()
    expect not pat.open_tab("/drafts/{id}").is_visible("Import a sheet")
    (tab, text) = (open_import(dana, id), spring_sheet.replace("|", "\t"))
    paste(tab, text)
    expect tab.texts(css(".review .stats :is(dt, dd)"))
      == ["Added", "1", "Changed", "1", "Retired", "1"]
    expect changes(tab) == [
      "Sword", "Changed", "Damage 12 → 11", "Reason (none) → Too safe, too cheap",
      "Imp", "Added", "Health 10", "Armor 3",
      "Dagger", "Retired", "Retire no → yes",
    ]
    expect tab.is_visible("Ignored columns: Owner") and alerts(tab).is_empty()
    expect notes_of(dana, id).is_empty()

    tab.click(confirm)
    expect is_closed(tab) and tab.texts(css(".note h3")) == ["Dagger", "Sword", "Imp"]

    tab.click("Import a sheet")
    paste(tab, text)
    expect alerts(tab) == ["This sheet changes nothing, so there's nothing to import."]
    expect not tab.is_visible(confirm)
  })
}

test "the review of an old file warns of what it overwrites, and lists what it keeps" {
  play(() => {
    ((dana, _, id), eli) = (draft_of_sample(), designer("eli"))
    retire(dana, id, "Goblin")
    var grid = downloaded(dana, id)
    publish("Hotfix", [creature("Troll", 30, 3)])
    set_plan(eli, id, "Longbow", Plan { entry: weapon("Longbow", 10) })
    set_plan(eli, id, "Sword", Plan { entry: weapon("Sword", 13) })
    grid.set("Troll", :health, "3600")
    grid.set("Goblin", :retire, "no")
    grid.set("Sword", :damage, "11")
    grid.set("Sword", :name, "Saber")
    tab = open_import(dana, id)
    choose(tab, "\u{feff}{grid.text()}")
    expect tab.texts(css(".review .stats dd")) == ["0", "3", "0"]
    expect alerts(tab) == ["This overwrites 1 change made in the app since the download."]
    expect changes(tab) == [
      "Sword",
      "Changed",
      "Name Sword → Saber",
      "Damage 13 → 11",
      "This has also changed in the app since the download. Importing takes the sheet's value.",
      "Goblin",
      "Changed",
      "Retire yes → no",
      "Troll",
      "Changed",
      "Health 30 → 3,600",
    ]
    expect tab.texts(css(".kept li")) == ["Longbow, damage: 10", "Troll, armor: 3"]
  })
}

test "a review puts commas in a large number, and the download doesn't" {
  play(() => {
    (dana, _, id) = draft_of_sample()
    tab = open_import(dana, id)
    paste(tab, "kind,name,health\ncreature,Troll,1234567")
    expect changes(tab) == ["Troll", "Changed", "Health 30 → 1,234,567"]
    tab.click(confirm)
    grid = downloaded(dana, id)
    expect grid.rows[grid.place("Troll")][..5] == ["creature", "Troll", "", "1234567", "2"]
  })
}

test "a sheet with problems can't be confirmed, and Back has the cells to mend" {
  set_time_limit(120s)
  play(() => {
    (dana, _, id) = draft_of_sample()
    tab = open_import(dana, id)
    paste(tab, flawed_sheet)
    expect alerts(tab) == ["This sheet has 5 problems, so nothing can be imported."]
    expect tab.texts(css(".problems li")) == [
      "Row 3, damage: Enter a whole number in plain digits, such as 1200.",
      "Row 4, health: A weapon has no health, so leave this empty.",
      "Row 5, armor: No creature in this draft has this name, and a new one needs its armor.",
      "Row 6: This is a second row for the entry in row 2.",
      "Row 7, kind: Enter weapon or creature.",
    ]
    expect not tab.is_visible(confirm)

    tab.click("Back")
    expect tab.value("Or paste cells") == flawed_sheet
    paste(tab, "kind,name\n{"shield,Buckler\n".repeat(103)}")
    expect tab.texts(css(".problems li"))[99..]
      == ["Row 101, kind: Enter weapon or creature.", "And 3 more."]
  })
}

test "a file that's too large or isn't UTF-8 is refused" {
  play(() => {
    (dana, _, id) = draft_of_sample()
    tab = open_import(dana, id)
    choose(tab, concat(["kind,name,damage\nweapon,", [u8(0xc9)], "p,5"]))
    expect alerts(tab)[0].starts_with("That file can't be read as a sheet.")
    choose(tab, List.filled(5_000_001, u8('x')))
    expect alerts(tab) == ["A sheet can be at most 5 MB."]
  })
}

const sword_sheet = "kind,name,damage\nweapon,Sword,11"

test "a review that's out of date is refused and replaced, and only an import spoils a preview" {
  play(() => {
    ((dana, pat, id), eli) = (draft_of_sample(), designer("eli"))
    set_plan(dana, id, "Longbow", Plan { entry: weapon("Longbow", 10) })
    _ = previewed(pat, id)
    tab = open_import(dana, id)
    paste(tab, sword_sheet)
    tab.click("Cancel")
    expect is_closed(tab) and pat.send(Server.releases.my_preview(id))?.is_stale == false

    tab.click("Import a sheet")
    choose(tab, sword_sheet)
    set_plan(eli, id, "Sword", Plan { entry: weapon("Sword", 14) })
    wait(2s)
    expect changes(tab) == ["Sword", "Changed", "Damage 12 → 11"]
    tab.click(confirm)
    expect alerts(tab) == [
      "This draft was edited or a patch came out after your review, so nothing was imported. Here is a new review.",
    ]
    expect changes(tab) == ["Sword", "Changed", "Damage 14 → 11"]
    expect entry_named(dana, id, "Sword").plan.entry == weapon("Sword", 14)

    releasing = previewed(pat, id)
    wait(1s)
    tab.click(confirm)
    expect is_closed(tab) and entry_named(dana, id, "Sword").plan.entry == weapon("Sword", 11)
    expect pat.send(releasing) fails e and e.message.contains("has edited this draft")
  })
}

test "Escape asks before it drops a sheet, however that was given" {
  stage = each("pasted", "paste reviewed", "file reviewed")
  play(() => {
    (dana, _, id) = draft_of_sample()
    tab = open_import(dana, id)
    tab.press("escape")
    expect is_closed(tab)

    tab.click("Import a sheet")
    match stage {
      "pasted" => tab.type("Or paste cells", sword_sheet)
      "paste reviewed" => paste(tab, sword_sheet)
      else => choose(tab, sword_sheet)
    }

    tab.press("escape")
    expect tab.is_visible("Discard your sheet?")
    tab.click("Keep editing")
    if stage == "pasted" { tab.click("Review") }
    expect changes(tab) == ["Sword", "Changed", "Damage 12 → 11"]
    tab.press("escape")
    tab.click("Discard")
    expect is_closed(tab) and notes_of(dana, id).is_empty()
  })
}

test "a sheet is imported once, whatever the network does" {
  play(() => {
    (dana, _, id) = draft_of_sample()
    (version, tab) = (version_of(dana, id), open_import(dana, id))
    paste(tab, spring_sheet.replace("|", ","))
    tab.set_network(each(:lost_request(1), :lost_reply(1), :repeat(5s)), only: "imports/confirm")
    tab.click(confirm)
    wait(45s)
    expect is_closed(tab) and version_of(dana, id).revision == version.revision + 1
  })
}

// The simulated browser has no layout. test/real_browser.sh runs this.
test "a long review fits a phone, and a new one starts at its top, in a real browser" {
  test_tabs.browser_only()
  play(() => {
    (dana, _, id) = draft_of_sample()
    rows = List.filled_by(20, n => "weapon,{"W".repeat(38)}{n},9999999,{"W".repeat(500)}")
    text = "kind,name,damage,reason,{"W".repeat(100)}\n{rows.join("\n")}"
    tab = open_import(dana, id)
    tab.resize(320, 640)
    for _ in 0..2 {
      choose(tab, text)
      expect not tab.overflows_horizontally(css("dialog"))
      expect not tab.overflows_horizontally(css(".review"))
      tab.click("Back")
    }

    choose(tab, text)
    publish("Hotfix", [creature("Troll", 30, 3)])
    tab.click(confirm)
    expect alerts(tab).size == 1 and tab.is_focused(css("dialog h2"))
  })
}
