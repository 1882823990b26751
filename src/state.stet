// What the server saves, and the rules that it follows. Rows are held in memory, and each change is
// synced to a log on disk before the reply is sent.
import server/members
import server/private_rows { Private }
import server/saved_state
import server/store
import ../share/roster { Roster }
import ./patch_draft { Contents, PatchDraft }
import ./roles { Role }
import ./rules

// A form shows the message that follows each `where`.
pub type UserName = Text
  where not it.is_blank() and it.char_count() <= 100, "Enter a name of up to 100 characters."

pub data Patch { contents: Contents, draft_id: Text, released_at: Moment }

pub data PatchIndexes { draft: store.Index<Text> }

pub PatchIndexes is store.Indexes<Int, Patch> {
  fn add_keys(edit self, _number: Int, patch: Patch) { @draft.add_unique(patch.draft_id) }
}

// A draft as it was when a producer previewed it, and the number that it would have had then.
pub data Preview { draft: PatchDraft, number: Int, taken_at: Moment }

pub data Follow {}

pub type State {
  // By user id. Show these to others, and not email addresses.
  pub names: store.Table<Text, UserName> = store.Table(),

  // By number, from 1.
  pub patches: store.Table<Int, Patch, store.InMemory, PatchIndexes> = store.Table(),
  pub drafts: store.Table<Text, Private<PatchDraft>> = store.Table(),  // by id

  // By the draft's id, and then the producer's.
  pub previews: store.Table<(Text, Text), Private<Preview>> = store.Table(),

  // By the player's id, and then the entry's.
  pub follows: store.Table<(Text, Text), Follow> = store.Table(),
}

pub State is store.Tables

pub const database = saved_state.Database<State>.new()

// Users sign in with an email address that they've shown is theirs. Their session is in a cookie.
pub const store_options: saved_state.Options = saved_state.Options {
  members: members.Options {
    token_transport: :cookie,
    names: :confirmed_emails,
    // So that an admin who leaves can be removed by another. Any admin can then demote or disable
    // the rest.
    top_role: Role.admin.rank(),
  },
}

pub State is saved_state.Stored {
  keeps_members = true
  keeps_jobs = true
  staff_role = Role.admin.rank()  // The lowest rank for an export that takes `Staff`.

  // This runs after every change, whichever mutation, job or sign-up made it. If a rule is broken,
  // nothing is saved. `stet prove` shows that no mutation breaks one that has a `proved require`.
  fn rules(before: State, after: State, edit tx: saved_state.Tx) {
    // A new table won't compile until it's listed here, as a reminder to give it a rule.
    State { names: _, patches: _, drafts: _, previews: _, follows: _ } = after
    reader = private_rows.read_as(studio)

    tx.guard_rule(
      "only an admin can set someone else's name",
      rules.names_are_own(before, after, tx),
    )

    kept_designers =
      tx.keeps_rule("only a designer can change a draft", rules.designers_draft(before, after, tx))
    proved require kept_designers

    kept_revisions = tx.keeps_rule(
      "each edit to a draft raises its revision",
      rules.revisions_rise(before, after, reader),
    )
    proved require kept_revisions

    kept_previews = tx.keeps_rule(
      "only a producer can take their own preview",
      rules.previews_are_own(before, after, tx),
    )
    proved require kept_previews

    kept_producers = tx.keeps_rule(
      "only a producer can release a patch",
      rules.producers_release(before, after, tx),
    )
    proved require kept_producers

    kept_as_previewed = tx.keeps_rule(
      "a patch is what its producer previewed, with no edit since",
      rules.released_as_previewed(before, after, tx, reader),
    )
    proved require kept_as_previewed

    kept_limits = tx.keeps_rule(
      "no release takes the game over its limits",
      rules.released_within_limits(before, after),
    )
    proved require kept_limits

    kept_patches = tx.keeps_rule(
      "a released patch is never changed or removed",
      rules.patches_stay(before, after),
    )
    proved require kept_patches

    kept_follows =
      tx.keeps_rule("only its owner can change a follow", rules.follows_are_own(before, after, tx))
    proved require kept_follows
  }

  fn invariants(before: State, after: State, edit checks: saved_state.Checks) {
    kept_numbers = checks.keeps_rule(
      "patches are numbered from 1, with no gaps",
      rules.has_no_gaps(before, after),
    )
    proved require kept_numbers
  }
}

// The owner of every private row.
pub const studio = "studio"

pub fn for_studio<T>(take row: T) -> Private<T> { Private(studio, row) }

pub fn State.next_number(self) -> Int { @patches.size() + 1 }

// The game's numbers as that patch left them. There are none before the first.
pub fn State.roster_at(self, number: Int) -> Roster {
  claim if @patches.row(number) is some(patch) {
    result == patch.contents.roster
  } else {
    result.is_empty()
  }

  @patches.get(number)?.contents.roster else Map()
}

pub fn State.live_roster(self) -> Roster {
  claim if @patches.row(@patches.size()) is some(newest) {
    result == newest.contents.roster
  } else {
    result.is_empty()
  }

  @roster_at(@patches.size())
}

// These two let a claim say what's in a private row. No code can call them.
pub spec fn State.saved_draft(self, id: Str) -> PatchDraft? {
  @drafts.row(id)?.read(private_rows.read_as(studio))
}

pub spec fn State.saved_preview(self, draft_id: Str, producer_id: Str) -> Preview? {
  @previews.row((draft_id, producer_id))?.read(private_rows.read_as(studio))
}

pub spec fn State.keeps_other_drafts(self, before: State, id: Str) -> Bool {
  every other: Text {
    other == id or @saved_draft(other) == before.saved_draft(other)
  }
}

// Saves `edited` as the draft's next revision. Saving it as it was isn't an edit.
pub fn State.revise_draft(
  edit self,
  tx: saved_state.Tx,
  id: Str,
  saved: PatchDraft,
  edited: PatchDraft,
) {
  claim if (old self).saved_draft(id) == saved {
    @saved_draft(id)?.edits == edited.edits and @saved_draft(id)?.heading == edited.heading
  }

  claim @keeps_other_drafts(old self, id) and identical(@patches, old @patches)
  claim if edited == saved {
    identical(self, old self)
  } else {
    @saved_draft(id) is some(now)
      and identical(now.edits, edited.edits)
      and now.heading == edited.heading
      and now.revision == saved.revision + 1
  }

  if edited == saved { return }
  revised = PatchDraft {
    ..edited,
    revision: saved.revision + 1,
    editor_id: tx.user_id,
    edited_at: tx.now,
  }

  @drafts.put(id, for_studio(revised))
}

pub fn State.remove_draft(edit self, id: Str) {
  @drafts.remove(id)
  _ = @previews.remove_range(:under(id))
}
