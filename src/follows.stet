// The weapons and creatures that a player wants to hear about first.
import calls
import server/backend { Tx, User }
import ./state { Follow, State }

// Returns their ids, or none for a visitor.
export query mine(user: User?, db: State) -> List<Text>? by anyone {
  player = try user
  db.follows.all().under(player.id).keys().map(key => key.1)
}

export mutation set(_: User, edit db: State, edit tx: Tx, id: Text, is_followed: Bool) {
  key = (tx.user_id, id)
  if not is_followed {
    db.follows.remove(key)
  } else if db.live_roster().has(id) {
    db.follows.put(key, Follow {})
  } else {
    fail calls.not_found("That isn't in the game.")
  }
}
