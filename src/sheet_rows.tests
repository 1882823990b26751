import ../share/game_helpers { weapon }
import ./sheet_cells { Ref }
import ./sheet_reader

const sword: Plan = Plan { entry: weapon("Sword", 12) }
const weaker: Plan = Plan { entry: weapon("Sword", 11), reason: "Too safe" }
const retired: Plan = Plan { ..sword, is_retired: true, reason: "Too plain" }

// `cells` go from the kind to the reason. The row has a ref if it was `downloaded`.
fn row_of(cells: Str, downloaded: Plan?) -> Row {
  ref = downloaded.map(plan => Ref("1", plan).text()) else ""
  sheet_reader.read("kind,name,damage,health,armor,retire,reason,ref\n{cells},{ref}").rows[0]
}

// Says what the row does: the cells afterward and their marks, or else its problems.
fn outcome(effect: Effect?, problems: [Problem]) -> Text {
  if not problems.is_empty() {
    return problems.map(it => "{it.column?.name else ""}: {it.message}").join(" ")
  }

  done = effect else panic("there's no problem")
  parts
    .map(column => {
      sign = if done.clashes.has(column) {
        "!"
      } else if done.kept.has(column) {
        " kept"
      } else {
        ""
      }

      "{cell(done.after, column)}{sign}"
    })
    .join(",")
}

// The sword is live with 12 damage, and `drafted` is what the draft has.
fn changed(cells: Str, drafted: Plan = sword, downloaded: Plan? = none) -> Text {
  var problems = List<Problem>()
  shown = DraftEntry { id: "1", current: sword.entry, plan: drafted }
  effect = change(row_of(cells, downloaded), shown, edit problems)
  outcome(effect, problems)
}

fn added(kind: Kind, cells: Str) -> Text {
  var problems = List<Problem>()
  effect = add(row_of("{kind.name},{cells}", none), kind, edit problems)
  outcome(effect, problems)
}

test "a row without a ref sets the cells that it fills, apart from the name" {
  expect changed("Weapon,SWORD, 011 ,,,No,") == "weapon,Sword,11,,,no,"
  expect changed("weapon,sword,,,,,", drafted: weaker) == "weapon,Sword,11,,,no,Too safe"
  expect changed("weapon,Sword,,,,,Why", drafted: weaker) == "weapon,Sword,11,,,no,Why"
}

test "a row with a ref sets just the cells that were changed, and marks the app's changes" {
  expect changed("weapon,Saber,12,,,no,", drafted: weaker, downloaded: sword)
    == "weapon,Saber,11 kept,,,no,Too safe kept"
  expect changed("weapon,Sword,9,,,no,Why", drafted: weaker, downloaded: sword)
    == "weapon,Sword,9!,,,no,Why!"
  expect changed("weapon,Sword,11,,,no,Too safe", drafted: weaker, downloaded: sword)
    == "weapon,Sword,11,,,no,Too safe"
  expect changed(",,,,,,", drafted: weaker, downloaded: weaker) == "weapon,Sword,11,,,no,Too safe"
  expect changed("weapon,Sword,9,,,no,", drafted: retired, downloaded: sword)
    == "weapon,Sword,12,,,yes kept,Too plain kept"
}

test "a stray space in an old sheet is no rename, and doesn't undo one" {
  (saber, stray) = (Plan { entry: weapon("Saber", 12) }, each("\u{a0}", "\u{200b}".repeat(50)))
  expect changed("weapon,Sword{stray},12,,,no,", drafted: saber, downloaded: sword)
    == "weapon,Saber kept,12,,,no,"
  expect changed("weapon,Sword{stray},12,,,no,", drafted: saber, downloaded: saber)
    == "weapon,Sword,12,,,no,"
  expect changed("weapon,SWORD,12,,,no,", downloaded: sword) == "weapon,SWORD,12,,,no,"
}

test "a retirement ignores the name and numbers, and a reason goes when its edit does" {
  expect changed("weapon,\u{202e}Axe,99999999,,,YES,", drafted: weaker, downloaded: sword)
    == "weapon,Sword,12!,,,yes,Too safe kept"
  expect changed("weapon,Sword,,,,no,", drafted: retired) == "weapon,Sword,12,,,no,"
  expect changed("weapon,Sword,7,,,no,", drafted: retired) == "weapon,Sword,7,,,no,Too plain"
  expect changed("weapon,Sword,12,,,,Too safe", drafted: weaker) == "weapon,Sword,12,,,no,"
}

test "a number has to be plain digits, in its own kind's column, even in a retirement" {
  (number, retire_cell) =
    (each("6.5", "+6", "-1", "1e3", `"1,000"`, "1 000", "６"), each("", "yes"))
  expect changed("weapon,Sword,{number},,,{retire_cell},Why")
    == "damage: Enter a whole number in plain digits, such as 1200."
  expect changed("weapon,Sword,,,0,{retire_cell},")
    == "armor: A weapon has no armor, so leave this empty."
}

test "a row is refused what its form would be" {
  for number in ["10000000", "99999999999999999999999"] {
    expect changed("weapon,Sword,{number},,,,")
      == "damage: Enter a whole number from 0 to 9,999,999."
  }

  expect changed("weapon,Sword,,,,maybe,") == "retire: Enter yes or no."
  expect changed("weapon,Sword,12,,,,Why").starts_with("reason: Change a number or the name too")
  expect changed("weapon,Sword,1,,,,{"é".repeat(501)}")
    == "reason: Keep the reason to 500 characters."
  expect changed("creature,Sword,12,,,no,", downloaded: sword) == "kind: {edits.kind_is_fixed}"
  expect changed("weapon,S\u{202e}word,12,,,no,", downloaded: sword).starts_with("name: Retype")
  expect changed("weapon,{"W".repeat(41)},12,,,no,", downloaded: sword)
    == "name: Enter a name of up to 40 characters."

  var problems = List<Problem>()
  unreleased = DraftEntry { id: "1", current: none, plan: sword }
  effect = change(row_of("weapon,Sword,,,,yes,", none), unreleased, edit problems)
  expect outcome(effect, problems) == "retire: That hasn't been released, so undo it instead."
}

test "an add needs all of its numbers, and can't be retired" {
  expect added(:creature, " Imp ,,10,0,no,\"New\r\nhere\"") == "creature,Imp,,10,0,no,New\nhere"
  expect added(:creature, "Imp,,0,,,")
    == "health: Enter a whole number from 1 to 9,999,999. armor: No creature in this draft has this name, and a new one needs its armor."
  expect added(:weapon, "Pike,,,,yes,")
    == "retire: No weapon in this draft has this name, and something new can't be retired."
  expect added(:weapon, "\u{2800},1,,,,") == "name: Enter a name that players can see."
}

test "a row that changes something drops a stray rename that an older build saved" {
  stray = Plan { entry: weapon("Sword ", 12) }
  expect changed("weapon,Sword,12,,,no,", drafted: stray) == "weapon,Sword ,12,,,no,"
  expect changed("weapon,Sword,11,,,no,", drafted: stray) == "weapon,Sword,11,,,no,"
}
