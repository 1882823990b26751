// Each account has one role, which is saved as its rank (`user.role`). A higher role doesn't
// include a lower one, so `Role.may` says what each can do.

pub type Role = player | designer | producer | admin

// The gap is for roles that are added later, since a saved rank can't change its meaning.
pub table Role.rank(self) -> Int {
  :player   => 0
  :designer => 1
  :producer => 2
  :admin    => 5
}

pub table with_rank(rank: Int) -> Role {
  1    => :designer
  2    => :producer
  5    => :admin
  else => :player
}

claim every role: Role { with_rank(role.rank()) == role }

pub type Action = see_drafts | edit_drafts | release | manage_people

pub table Role.may(self, action: Action) -> Bool {
  :admin    | _                           => true
  :designer | :see_drafts or :edit_drafts => true
  :producer | :see_drafts or :release     => true
  _         | _                           => false
}

// A player has no part in the studio's work, and only an admin may both edit and release.
claim every action: Action { not Role.player.may(action) }

claim every role: Role {
  if role.may(:edit_drafts) and role.may(:release) { role is :admin }
}

// NOTES.md's table, by column. The rules on saved data call `may` too, so they rest on this.
claim every role: Role {
  role.may(:see_drafts) == (role is not :player)
    and role.may(:edit_drafts) == (role is :designer | :admin)
    and role.may(:release) == (role is :producer | :admin)
    and role.may(:manage_people) == (role is :admin)
}
