// How a fight between a weapon and a creature goes.
import ./roster { Creature, Entry, Health, Points, Weapon }
import ./rulebook

pub type Outcome =
  | hits(Health)  // At worst each hit does 1 damage, so there are no more hits than health.
  | cannot_win
  | no_fight  // One of the two isn't in the game, or they're both of one kind.

pub fn damage_per_hit(weapon: Weapon, creature: Creature) -> Points {
  max(0, weapon.damage - creature.armor)
}

pub fn fight(weapon: Weapon, creature: Creature) -> Outcome {
  // That many hits use up the creature's health, and one fewer doesn't.
  spec dealt = weapon.damage - creature.armor
  claim match result {
    :hits(count) => (count - 1) * dealt < creature.health <= count * dealt
    :cannot_win => dealt <= 0
    :no_fight => false
  }

  per_hit = damage_per_hit(weapon, creature)
  if per_hit == 0 { :cannot_win } else { :hits(creature.health.ceil_div(per_hit)) }
}

// Returns none unless one of the two is a weapon and the other is a creature.
pub fn sides(one: Entry, other: Entry) -> (Weapon, Creature)? {
  match (one.stats, other.stats) {
    (:weapon(weapon), :creature(creature)) | (:creature(creature), :weapon(weapon)) =>
      (weapon, creature)
    else => none
  }
}

// The fight between two entries, whichever of them is the weapon.
pub fn outcome(one: Entry?, other: Entry?) -> Outcome {
  claim result == rulebook.result_of(one, other)

  (some(first), some(second)) = (one, other) else return :no_fight
  (weapon, creature) = sides(first, second) else return :no_fight
  fight(weapon, creature)
}

// Which way a matchup has moved, from the player's side.
pub type Shift = same | easier | harder | begins | ends

pub table shift(before: Outcome, after: Outcome) -> Shift {
  :no_fight   | :no_fight   => :same
  :no_fight   | _           => :begins
  _           | :no_fight   => :ends
  :cannot_win | :cannot_win => :same
  :cannot_win | _           => :easier
  _           | :cannot_win => :harder
  :hits(was)  | :hits(now)  => if now > was { :harder } else if now < was { :easier } else { :same }
}

claim every before: Outcome {
  every after: Outcome { (shift(before, after) is :same) == (before == after) }
}

// The claims about the notes rest on `outcome`, so this says what it is for every pair.
pub proof fn outcome_is_the_fight(one: Entry?, other: Entry?) {
  claim outcome(one, other) == outcome(other, one)
  claim match (one?.stats, other?.stats) {
    (some(:weapon(weapon)), some(:creature(creature))) =>
      outcome(one, other) == fight(weapon, creature)
    (some(:creature(_)), some(:weapon(_))) => true
    else => outcome(one, other) is :no_fight
  }
}

pub proof fn more_damage_never_hurts(weaker: Weapon, stronger: Weapon, creature: Creature) {
  require weaker.damage <= stronger.damage
  claim shift(fight(weaker, creature), fight(stronger, creature)) is :same | :easier
}

// Whether going from `was` to `now` takes nothing from a player: a weapon does no less damage, or a
// creature has no more health and no more armor.
pub spec fn favors_players(was: Entry?, now: Entry?) -> Bool {
  match (was?.stats, now?.stats) {
    (some(:weapon(weaker)), some(:weapon(stronger))) => weaker.damage <= stronger.damage
    (some(:creature(tougher)), some(:creature(softer))) =>
      softer.health <= tougher.health and softer.armor <= tougher.armor
    else => false
  }
}

proof fn a_softer_creature_never_hurts(weapon: Weapon, tougher: Creature, softer: Creature) {
  require softer.health <= tougher.health, softer.armor <= tougher.armor
  claim shift(fight(weapon, tougher), fight(weapon, softer)) is :same | :easier
}

pub proof fn a_favor_never_hurts(was: Entry?, now: Entry?, opponent: Entry?) {
  require favors_players(was, now)
  claim shift(outcome(was, opponent), outcome(now, opponent)) is :same | :easier

  match (was?.stats, now?.stats, opponent?.stats) {
    (some(:weapon(weaker)), some(:weapon(stronger)), some(:creature(creature))) =>
      more_damage_never_hurts(weaker, stronger, creature)
    (some(:creature(tougher)), some(:creature(softer)), some(:weapon(weapon))) =>
      a_softer_creature_never_hurts(weapon, tougher, softer)
    else => {}
  }
}
