import ./roster { Creature, Entry, Weapon }

pub fn weapon(name: Str, damage: Int) -> Entry { Entry { name, stats: :weapon(Weapon { damage }) } }

pub fn creature(name: Str, health: Int, armor: Int) -> Entry {
  Entry { name, stats: :creature(Creature { health, armor }) }
}

// Each entry's id is its name.
pub fn game(entries: [Entry]) -> Roster { Map.of(entries, entry => (Text(entry.name), entry)) }

fn brief(result: Outcome) -> Text {
  match result {
    :hits(count) => "{count}"
    :cannot_win => "never"
    :no_fight => "-"
  }
}

// Writes each note as in "Sword: Troll 3>4", with a * if both edits caused that.
fn told(before: [Entry], after: [Entry]) -> List<Text> {
  between(game(before), game(after)).map(note => {
    lines = note.matchups.map(it => {
      star = if it.cause is :both_edits { "*" } else { "" }
      " {it.opponent_name} {brief(it.before)}>{brief(it.after)}{star}"
    })

    "{note.change.name()}:{lines.join(",")}"
  })
}

// The notes for an edit to the duel between a sword of 12 damage and a troll with 2 armor.
fn duel(damage: Int, health: Int, new_health: Int) -> List<Text> {
  told(
    [weapon("Sword", 12), creature("Troll", health, 2)],
    [weapon("Sword", damage), creature("Troll", new_health, 2)],
  )
}

test "a weaker sword changes the troll's matchup, and not the rat's" {
  creatures = [creature("Troll", 30, 2), creature("Rat", 5, 0), creature("Golem", 3, 11)]
  expect told([weapon("Sword", 12)] + creatures, [weapon("Sword", 11)] + creatures)
    == ["Sword: Golem 3>never, Troll 3>4"]
}

test "a number is in the notes even if it changes no matchup" {
  expect duel(13, 30, 30) == ["Sword:"]
}

test "edits that cancel out are both in the notes, but their matchup isn't" {
  expect duel(11, 30, 27) == ["Sword:", "Troll:"]
}

test "a matchup that takes both edits to change is under both" {
  expect duel(11, 27, 28) == ["Sword: Troll 3>4*", "Troll: Sword 3>4*"]
}

test "a matchup that either edit would change is under both" {
  expect duel(11, 30, 31) == ["Sword: Troll 3>4*", "Troll: Sword 3>4*"]
}

test "an edit that makes no difference, or pulls the other way, isn't a cause" {
  expect duel(11, 29, 30) == ["Sword: Troll 3>4", "Troll:"]
  expect duel(17, 30, 60) == ["Sword:", "Troll: Sword 3>4"]
}

test "matchups that begin or end are under what was added or retired" {
  expect told(
    [weapon("Sword", 12), weapon("Club", 5), creature("Troll", 30, 2)],
    [weapon("Sword", 11), creature("Troll", 27, 2), creature("Rat", 5, 0)],
  ) == ["Club: Troll 10>-", "Sword:", "Rat: Sword ->1", "Troll:"]
}

test "there are no notes if nothing has changed" {
  expect told([], []).is_empty() and duel(12, 30, 30).is_empty()
}

// ## Against a plain model
// The numbers are small, so that ties and fights that can't be won are common.

type Small = Int where 0 <= it <= 7
data Slot { damage: Small?, body: (Small, Small)? }

fn game_of(slots: [Slot]) -> Roster {
  var entries = List<Entry>()
  for i, slot in slots {
    if slot.damage is some(damage) { entries.push(weapon("w{i}", damage)) }
    if slot.body is some((health, armor)) { entries.push(creature("c{i}", health + 1, armor)) }
  }

  game(entries)
}

fn played_out(attacker: Slot, defender: Slot) -> Text {
  damage = attacker.damage else return "-"
  (health, armor) = defender.body else return "-"
  var left = Int(health) + 1
  for swing in 1..=8 {
    left -= damage - armor
    if left <= 0 { return "{swing}" }
  }

  "never"
}

test "the notes list just the fights that play out differently, once for each cause" (
  slots: List<(Slot, Slot)>,
) {
  written = between(game_of(slots.map(pair => pair.0)), game_of(slots.map(pair => pair.1)))
  for w, attacker in slots {
    for c, defender in slots {
      (was, now) = (played_out(attacker.0, defender.0), played_out(attacker.1, defender.1))
      found = listed(written, "w{w}", "c{c}") + listed(written, "c{c}", "w{w}")
      expect found.is_empty() == (was == now)
      for it in found {
        expect (brief(it.before), brief(it.after)) == (was, now)
        expect found.size == if it.cause is :both_edits { 2 } else { 1 }
      }
    }
  }
}

fn listed(written: [Note], id: Str, opponent_id: Str) -> List<Matchup> {
  under = written.filter(note => note.change.id == id).flat_map(note => note.matchups)
  under.filter(it => it.opponent_id == opponent_id)
}
