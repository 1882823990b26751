fn hits(damage: Points, health: Health, armor: Points) -> Outcome {
  fight(Weapon { damage }, Creature { health, armor })
}

test "one point off a sword makes a troll take four hits instead of three" {
  expect hits(12, 30, 2) == :hits(3)
  expect hits(11, 30, 2) == :hits(4)
}

test "a weapon that can't get through the armor can't win" {
  expect hits(5, 1, 5) == :cannot_win and hits(0, 1, 0) == :cannot_win
  expect hits(4, 1, 5) == :cannot_win
  expect hits(6, 9_999_999, 5) == :hits(9_999_999)
}

test "the hits match a fight that's played out" (damage: u8, health: u8, armor: u8) {
  var left = Int(health) + 1, swings = 0
  while left > 0 and swings <= 256 {
    left -= Int(damage) - armor
    swings += 1
  }

  played: Outcome = if left > 0 { :cannot_win } else { :hits(swings) }
  expect hits(damage, Int(health) + 1, armor) == played
}

test "more hits are harder, and not winning at all is hardest" {
  expect shift(:hits(3), :hits(4)) == :harder and shift(:hits(4), :hits(3)) == :easier
  expect shift(:hits(9_999_999), :cannot_win) == :harder
  expect shift(:cannot_win, :hits(9_999_999)) == :easier
  expect shift(:no_fight, :cannot_win) == :begins and shift(:hits(1), :no_fight) == :ends
}
