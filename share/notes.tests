import codec
import sha256
import ./game_helpers { brief, creature, game, weapon, written_out }
import ./roster { Entry }

fn notes_for(before: [Entry], after: [Entry]) -> List<Text> {
  between(game(before), game(after)).map(written_out)
}

// The notes for an edit to the duel between a sword of 12 damage and a troll with 2 armor.
fn duel(damage: Int, health: Int, new_health: Int) -> List<Text> {
  notes_for(
    [weapon("Sword", 12), creature("Troll", health, 2)],
    [weapon("Sword", damage), creature("Troll", new_health, 2)],
  )
}

test "a weaker sword changes the troll's matchup, and not the rat's" {
  creatures = [creature("Troll", 30, 2), creature("Rat", 5, 0), creature("Golem", 3, 11)]
  expect notes_for([weapon("Sword", 12)] + creatures, [weapon("Sword", 11)] + creatures)
    == ["Sword: Golem 3>never, Troll 3>4"]
}

test "a number is in the notes even if it changes no matchup" {
  expect duel(13, 30, 30) == ["Sword:"]
}

test "edits that cancel out are both in the notes, but their matchup isn't" {
  expect duel(11, 30, 27) == ["Sword:", "Troll:"]
}

test "a matchup that takes both edits to change is under both" {
  expect duel(11, 27, 28) == ["Sword: Troll 3>4*", "Troll: Sword 3>4*"]
}

test "a matchup that either edit would change is under both" {
  expect duel(11, 30, 31) == ["Sword: Troll 3>4*", "Troll: Sword 3>4*"]
}

test "an edit that makes no difference, or pulls the other way, isn't a cause" {
  expect duel(11, 29, 30) == ["Sword: Troll 3>4", "Troll:"]
  expect duel(17, 30, 60) == ["Sword:", "Troll: Sword 3>4"]
}

test "matchups that begin or end are under what was added or retired" {
  expect notes_for(
    [weapon("Sword", 12), weapon("Club", 5), creature("Troll", 30, 2)],
    [weapon("Sword", 11), creature("Troll", 27, 2), creature("Rat", 5, 0)],
  ) == ["Club: Troll 10>-", "Sword:", "Rat: Sword ->1", "Troll:"]
}

test "there are no notes if nothing has changed" {
  expect notes_for([], []).is_empty() and duel(12, 30, 30).is_empty()
}

// ## The biggest change first

// The notes for an edit to a pin's damage.
fn pin(damage: Int, new_damage: Int, creatures: [Entry]) -> List<Text> {
  notes_for([weapon("Pin", damage)] + creatures, [weapon("Pin", new_damage)] + creatures)
}

test "sizes aren't rounded, however close they are" {
  expect pin(2, 1, [creature("Alpha", 9_999_999, 0), creature("Beta", 2, 0)])
    == ["Pin: Beta 1>2, Alpha 5000000>9999999"]
  expect pin(2, 1, [creature("Alpha", 9_999_997, 0), creature("Beta", 9_999_999, 0)])
    == ["Pin: Beta 5000000>9999999, Alpha 4999999>9999997"]
}

test "no number of hits is as big a change as one to or from can't win" {
  creatures = [creature("Alpha", 9_999_999, 0), creature("Beta", 1, 1)]
  expect pin(9_999_999, 1, creatures) == ["Pin: Beta 1>never, Alpha 1>9999999"]
  expect pin(1, 9_999_999, creatures) == ["Pin: Beta never>1, Alpha 9999999>1"]
}

test "fights that begin or end come last and by name, even those that can't be won" {
  before = game([weapon("Pin", 2), creature("bat", 1, 9), creature("Yak", 99, 0)])
  after = game([
    weapon("Pin", 2),
    creature("Yak", 101, 0),
    creature("Cat", 1, 0),
    creature("Ant", 1, 9),
  ])

  change = Change.between(before, after, "Pin")
  matchups = changed_matchups(change, changes.lineup(before, after))
  expect written_out(Note { change, matchups })
    == "Pin: Yak 50>51, Ant ->never, bat never>-, Cat ->1"
}

// ## What released patches say
// Notes aren't saved, so if one of these fails, patches that are already out would read
// differently. Don't change the answer to match. The top of rulebook.stet says what to do.

test "a released patch keeps its notes, in their order" {
  before = [
    ("axe", weapon("Axe", 8)),
    ("troll", creature("Troll", 27, 2)),
    ("sword", weapon("Sword", 12)),
    ("bat", creature("bat", 8, 0)),
    ("golem", creature("Golem", 20, 11)),
  ]

  // Another axe takes the old one's name, and the bat is renamed.
  after = [
    ("troll", creature("Troll", 28, 2)),
    ("sword", weapon("Sword", 11)),
    ("bat", creature("imp", 8, 0)),
    ("golem", creature("Golem", 20, 11)),
    ("new axe", weapon("Axe", 14)),
  ]

  expect between(Map.of(before, it => it), Map.of(after, it => it)).map(written_out) == [
    "Axe: Golem ->7, imp ->1, Troll ->3",
    "Axe: Golem never>-, imp 1>-, Troll 5>-",
    "Sword: Golem 20>never, Troll 3>4*",
    "imp:",
    "Troll: Sword 3>4*",
  ]
}

// The fingerprint was worked out from NOTES.md by a separate program. Unlike a proof, it also fails
// if the code and the rulebook are changed together.
test "every edit to a small duel keeps its notes" {
  var swords: List<List<Entry>> = [[]], trolls: List<List<Entry>> = [[]]
  for damage in 0..=4 { swords.push([weapon("Sword", damage)]) }
  for health in 1..=5 {
    for armor in 0..=2 { trolls.push([creature("Troll", health, armor)]) }
  }

  var everything = ""
  for (old_sword, new_sword) in pairs(swords) {
    for (old_troll, new_troll) in pairs(trolls) {
      everything.add("{notes_for(old_sword + old_troll, new_sword + new_troll).join("; ")}\n")
    }
  }

  expect codec.hex(sha256.sha256(everything))
    == "da72247bbb4cde74bda0513a713ff53f0a05986837cd20581475f4e5123f1359"
}

fn pairs<T: Copy>(choices: [T]) -> List<(T, T)> {
  choices.flat_map(first => choices.map(second => (copy first, copy second)))
}

// ## Against a plain model
// The numbers are small, so that ties and fights that can't be won are common.

type Small = Int where 0 <= it <= 7
data Slot { damage: Small?, body: (Small, Small)? }

fn game_in(slots: [Slot]) -> Roster {
  var entries = List<Entry>()
  for i, slot in slots {
    if slot.damage is some(damage) { entries.push(weapon("w{i}", damage)) }
    if slot.body is some((health, armor)) { entries.push(creature("c{i}", health + 1, armor)) }
  }

  game(entries)
}

fn played_out(attacker: Slot, defender: Slot) -> Text {
  damage = attacker.damage else return "-"
  (health, armor) = defender.body else return "-"
  var left = Int(health) + 1
  for swing in 1..=8 {
    left -= damage - armor
    if left <= 0 { return "{swing}" }
  }

  "never"
}

test "the notes list just the fights that play out differently, once for each cause" (
  slots: List<(Slot, Slot)>,
) {
  written = between(game_in(slots.map(pair => pair.0)), game_in(slots.map(pair => pair.1)))
  for w, attacker in slots {
    for c, defender in slots {
      (was, now) = (played_out(attacker.0, defender.0), played_out(attacker.1, defender.1))
      found = matchups_under(written, "w{w}", "c{c}") + matchups_under(written, "c{c}", "w{w}")
      expect found.is_empty() == (was == now)
      for it in found {
        expect (brief(it.before), brief(it.after)) == (was, now)
        expect found.size == if it.cause is :both_edits { 2 } else { 1 }
      }
    }
  }
}

fn matchups_under(written: [Note], id: Str, opponent_id: Str) -> List<Matchup> {
  under = written.filter(note => note.change.id == id).flat_map(note => note.matchups)
  under.filter(it => it.opponent_id == opponent_id)
}

// Sorts from the biggest change down. Every number of hits here divides 840, so no size is rounded.
fn place(was: Text, now: Text) -> (Int, Int) {
  if was == "-" or now == "-" { return (3, 0) }
  (some(one), some(other)) = (was.to_int(), now.to_int()) else return (1, 0)
  (2, -840 * max(one, other) / min(one, other))
}

test "every list goes from the biggest change down, and then by name" (slots: List<(Slot, Slot)>) {
  (before, after) = (game_in(slots.map(pair => pair.0)), game_in(slots.map(pair => pair.1)))
  everything = changes.lineup(before, after)
  whoever_was_edited = everything.map(change => changed_matchups(change, everything))
  for matchups in between(before, after).map(note => note.matchups) + whoever_was_edited {
    places = matchups.map(it => (place(brief(it.before), brief(it.after)), it.opponent_name))
    expect places == places.sorted()
  }
}
