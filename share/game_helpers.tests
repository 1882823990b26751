// What any test can use to write down a game, and to read back its notes.
import ./combat { Outcome }
import ./notes { Note }
import ./roster { Creature, Entry, Roster, Weapon }

pub fn weapon(name: Str, damage: Int) -> Entry { Entry { name, stats: :weapon(Weapon { damage }) } }

pub fn creature(name: Str, health: Int, armor: Int) -> Entry {
  Entry { name, stats: :creature(Creature { health, armor }) }
}

// Each entry's id is its name.
pub fn game(entries: [Entry]) -> Roster { Map.of(entries, entry => (Text(entry.name), entry)) }

pub fn blades_and_orcs(weapons: Int, creatures: Int) -> List<Entry> {
  List.filled_by(weapons, n => weapon("Blade {n}", 12))
    + List.filled_by(creatures, n => creature("Orc {n}", 30, 2))
}

pub fn brief(result: Outcome) -> Text {
  match result {
    :hits(count) => "{count}"
    :cannot_win => "never"
    :no_fight => "-"
  }
}

// Writes a note as in "Sword: Troll 3>4", with a * if both edits caused that.
pub fn written_out(note: Note) -> Text {
  lines = note.matchups.map(it => {
    star = if it.cause is :both_edits { "*" } else { "" }
    " {it.opponent_name} {brief(it.before)}>{brief(it.after)}{star}"
  })

  "{note.change.name()}:{lines.join(",")}"
}

// ## The strays that a name can be typed with

pub table Gap  | text: Str {
  space        | " "
  two_spaces   | "  "
  no_break     | "\u{a0}"
  tab          | "\t"
  line_break   | "\n"
  hidden_split | " \u{200b} "
}

pub table Unseen | text: Str {
  nothing        | ""
  zero_width     | "\u{200b}"
  soft_hyphen    | "\u{ad}"
  direction      | "\u{200e}"
  order_mark     | "\u{feff}"
}
