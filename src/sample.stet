// A small game, so that a studio can try the notebook before it enters its own numbers.
import calls
import server/backend { Tx, User }
import ../share/naming { Name }
import ../share/roster { Creature, Entry, Health, Points, Weapon }
import ./access
import ./edits
import ./patch_draft { Heading, PatchDraft }
import ./state { State }

fn weapon(name: Name, damage: Points) -> Entry { Entry { name, stats: :weapon(Weapon { damage }) } }

fn creature(name: Name, health: Health, armor: Points) -> Entry {
  Entry { name, stats: :creature(Creature { health, armor }) }
}

const sample_entries: List<Entry> = [
  weapon("Dagger", 6),
  weapon("Longbow", 9),
  weapon("Sword", 12),
  weapon("Battle Axe", 15),
  weapon("Warhammer", 21),
  creature("Cave Rat", 6, 0),
  creature("Goblin", 16, 1),
  creature("Dire Wolf", 24, 0),
  creature("Troll", 30, 2),
  creature("Stone Golem", 48, 8),
  creature("Ember Drake", 120, 5),
]

// This is an ordinary draft, which a producer has to release. Returns its id.
export mutation start(_: User, edit db: State, edit tx: Tx) -> Text {
  access.permit(tx, :edit_drafts)
  if db.patches.size() > 0 {
    fail calls.invalid("The game already has its own numbers, so the sample would get mixed in.")
  }

  heading = Heading {
    title: "The gates open",
    summary: "Welcome to Emberfall. These are the weapons and creatures that you'll find at launch.",
  }

  var draft = PatchDraft { heading, editor_id: tx.user_id, edited_at: tx.now }
  for entry in sample_entries {
    draft.propose(edits.new_entry_id(edit tx), none, entry, "", db.patches.size())
  }

  id = tx.new_id()
  db.drafts.insert(id, state.for_studio(draft))
  id
}
