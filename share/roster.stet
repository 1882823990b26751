// The game's numbers: its weapons and its creatures.
import ./naming { Name }

// A form shows the message that follows each `where`.
pub type Points = Int where 0 <= it <= 9_999_999, "Enter a whole number from 0 to 9,999,999."
pub type Health = Int where 1 <= it <= 9_999_999, "Enter a whole number from 1 to 9,999,999."

pub data Weapon { damage: Points }
pub data Creature { health: Health, armor: Points }
pub type Stats = weapon(Weapon) | creature(Creature)

// A weapon or a creature.
pub data Entry { name: Name, stats: Stats }

// Everything in the game at one time, by id. An entry keeps its id when it's renamed.
pub type Roster = Map<Text, Entry>

pub table Kind | title: Str | plural: Str {
  weapon       | "Weapon"   | "Weapons"
  creature     | "Creature" | "Creatures"
}

pub fn Entry.kind(self) -> Kind {
  if @stats is :weapon(_) { :weapon } else { :creature }
}

pub table Stat | title: Str {
  damage       | "Damage"
  health       | "Health"
  armor        | "Armor"
}

pub fn Kind.stats(self) -> List<Stat> {
  if self is :weapon { [:damage] } else { [:health, :armor] }
}

// Returns none for a number that this kind of entry doesn't have.
pub fn Entry.number(self, stat: Stat) -> Int? {
  match (@stats, stat) {
    (:weapon(weapon), :damage) => weapon.damage
    (:creature(creature), :health) => creature.health
    (:creature(creature), :armor) => creature.armor
    else => none
  }
}

// Whether another entry of the same kind has this one's name, so that a player couldn't tell them
// apart in the notes.
pub fn has_namesake(roster: Roster, id: Str) -> Bool {
  entry = roster.get(id) else return false
  name = naming.clash_key(entry.name)
  roster.any((other_id, other) => {
    other_id != id and other.kind() == entry.kind() and naming.clash_key(other.name) == name
  })
}
