// The game's numbers: its weapons and its creatures.
import unicode

// A form shows the message that follows each `where`.
pub type Name = Text
  where not it.is_blank() and it.char_count() <= 40, "Enter a name of up to 40 characters."

pub type Points = Int where 0 <= it <= 9_999_999, "Enter a whole number from 0 to 9,999,999."
pub type Health = Int where 1 <= it <= 9_999_999, "Enter a whole number from 1 to 9,999,999."

pub data Weapon { damage: Points }
pub data Creature { health: Health, armor: Points }
pub type Stats = weapon(Weapon) | creature(Creature)

// A weapon or a creature.
pub data Entry { name: Name, stats: Stats }

// Everything in the game at one time, by id. An entry keeps its id when it's renamed.
pub type Roster = Map<Text, Entry>

pub table Kind | title: Str | plural: Str {
  weapon       | "Weapon"   | "Weapons"
  creature     | "Creature" | "Creatures"
}

pub fn Entry.kind(self) -> Kind {
  if @stats is :weapon(_) { :weapon } else { :creature }
}

pub table Stat | title: Str {
  damage       | "Damage"
  health       | "Health"
  armor        | "Armor"
}

pub fn Kind.stats(self) -> List<Stat> {
  if self is :weapon { [:damage] } else { [:health, :armor] }
}

// Returns none for a number that this kind of entry doesn't have.
pub fn Entry.number(self, stat: Stat) -> Int? {
  match (@stats, stat) {
    (:weapon(weapon), :damage) => weapon.damage
    (:creature(creature), :health) => creature.health
    (:creature(creature), :armor) => creature.armor
    else => none
  }
}

// Whether another entry of the same kind has this one's name, so that a player couldn't tell them
// apart in the notes.
pub fn has_namesake(roster: Roster, id: Str) -> Bool {
  entry = roster.get(id) else return false
  name = as_read(entry.name)
  roster.any((other_id, other) => {
    other_id != id and other.kind() == entry.kind() and as_read(other.name) == name
  })
}

pub fn as_read(name: Str) -> Text { unicode.name_key(tidied(name)) }

// Whether two names differ only by extra spaces, the kind of space, invisible characters or how an
// accent is typed.
pub fn look_alike(one: Str, other: Str) -> Bool { as_drawn(one) == as_drawn(other) }

// A name with its spaces, tabs and line breaks as a page draws them. Unlike `as_drawn`, this keeps
// invisible characters, which can join letters or make one emoji of two.
pub fn on_one_line(name: Str) -> Text { name.words().list().join(" ") }

// Says why players couldn't read a name, or returns none if they could. This isn't in Name's
// `where`, since a name that's already saved has to stay as it is.
pub fn name_problem(name: Str) -> Text? {
  if as_drawn(name).is_empty() { return "Enter a name that players can see." }
  for char in name.chars {
    if char is '\u{202a}'..='\u{202e}' | '\u{2066}'..='\u{2069}' {
      return "Retype this name. It has a hidden character that changes its direction."
    }
  }

  none
}

// Unicode doesn't list the Braille blank or the stand-in for a pasted object as invisible, but they
// draw nothing. `as_read` counts them, so that two names which are already saved don't come to
// clash.
pub fn as_drawn(name: Str) -> Text {
  unicode.nfc(tidied(name.replace("\u{2800}", " ").replace("\u{fffc}", "")))
}

// A page leaves out invisible characters, and draws any run of spaces as one.
fn tidied(name: Str) -> Text {
  var visible = ""
  for char in name.chars {
    if not unicode.is_default_ignorable(char) { visible.push_char(char) }
  }

  unicode.words(visible).join(" ")
}
