import ./game_helpers { Gap, Unseen, creature, game, weapon }
import ./roster { has_namesake }

// ## Names that players can't tell apart
// A name is drawn as what a player would read, and then typed in any way that a page draws alike.

type Letter = a | b | a_acute

// One way to type a letter, and the gap before it if it has one.
data Habit { gap: Gap, unseen: Unseen, is_capital: Bool, is_accent_apart: Bool }

// Each letter says whether a gap comes before it.
type Reading = [(Bool, Letter); 2]

fn typed(reading: Reading, habits: [Habit; 2], ending: Gap?) -> Text {
  var name = ""
  for i, (has_gap, letter) in reading {
    habit = habits[i]
    if has_gap { name.add(habit.gap.text) }
    plain = if letter is :b { "b" } else { "a" }
    spelled: Text = match (letter, habit.is_accent_apart) {
      (:a_acute, false) => "á{habit.unseen.text}"
      (:a_acute, true) => "a{habit.unseen.text}\u{301}"
      else => "{plain}{habit.unseen.text}"
    }

    name.add(if habit.is_capital { unicode.upper(spelled) } else { spelled })
  }

  "{name}{ending?.text else ""}"
}

// Nobody sees a gap before the first letter.
fn read_alike(one: Reading, other: Reading) -> Bool {
  one[0].1 == other[0].1 and one[1] == other[1]
}

test "two names clash just if a player would read them alike, however they were typed" (
  one: Reading,
  other: Reading,
  habits: [[Habit; 2]; 2],
  ending: Gap?,
) {
  for second in [one, other] {
    (name, second_name) = (typed(one, habits[0], none), typed(second, habits[1], ending))
    var roster = game([creature(second_name, 1, 0)])
    roster["first"] = weapon(name, 1)
    expect not has_namesake(roster, "first")
    roster["second"] = weapon(second_name, 2)
    expect has_namesake(roster, "first") == read_alike(one, second)
  }
}

test "two names look alike just if they read alike and have the same capitals" (
  one: Reading,
  other: Reading,
  habits: [[Habit; 2]; 2],
  ending: Gap?,
) {
  same_capitals = [0, 1].all(i => habits[0][i].is_capital == habits[1][i].is_capital)
  for second in [one, other] {
    expect look_alike(typed(one, habits[0], none), typed(second, habits[1], ending))
      == (read_alike(one, second) and same_capitals)
  }
}
