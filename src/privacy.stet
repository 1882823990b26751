// Proves rule 5: whatever drafts and previews there are, a player or a visitor gets the same
// answers, refusals included. Nothing runs this code. A new export has to be added here.
import calls { Edit, Seen }
import server/backend { Tx, User }
import ../share/plans { Plan }
import ./account
import ./drafts
import ./edits { DraftEntry }
import ./entries
import ./follows
import ./imports
import ./patch_draft { Heading, Title }
import ./patches
import ./releases
import ./roles
import ./sample
import ./state { State }

// ## The exports

// A value for each argument that an export takes. The proofs are for all values.
pub data Arguments {
  id: Text,
  entry_id: Text,
  number: Int,
  is_followed: Bool,
  title: Title,
  sheet: Text,
  plan: Plan,
  heading_edit: Edit<Heading>,
  entry_edit: Edit<DraftEntry>,
  version: Seen<drafts.Version>,
  entry: Seen<DraftEntry>,
  stamp: Seen<releases.Stamp>,
  basis: Seen<imports.Basis>,
}

// Every mutation of drafts and previews, apart from a release.
pub type Work =
  | start
  | start_sample
  | set_heading
  | discard
  | add
  | change
  | undo
  | import_sheet
  | take_preview

fn do_work(work: Work, user: User, edit db: State, edit tx: Tx, given: Arguments) {
  match work {
    :start => _ = drafts.start(user, edit db, edit tx, given.title)
    :start_sample => _ = sample.start(user, edit db, edit tx)
    :set_heading => _ = drafts.set_heading(user, edit db, edit tx, given.id, given.heading_edit)
    :discard => drafts.discard(user, edit db, edit tx, given.version)
    :add => edits.add(user, edit db, edit tx, given.id, given.plan)
    :change => _ = edits.change(user, edit db, edit tx, given.id, given.entry_id, given.entry_edit)
    :undo => edits.undo(user, edit db, edit tx, given.id, given.entry)
    :import_sheet => imports.confirm(user, edit db, edit tx, given.basis, given.sheet)
    :take_preview => releases.take_preview(user, edit db, edit tx, given.id)
  }
}

// ## The proofs

// Nothing that's public depends on a draft, whoever asks.
pub fn public_queries_ignore_drafts(
  db: State,
  other: State,
  user: User?,
  given: Arguments,
) -> ProofOnly<Bool> fails nothing {
  claim result

  list = reads_alike(db, other, it => patches.list(it))
  one = reads_alike(db, other, it => patches.one(it, given.number))
  latest = reads_alike(db, other, it => patches.latest(it))
  since = reads_alike(db, other, it => patches.since(it, given.number))
  sheet = reads_alike(db, other, it => patches.sheet(it, given.number))
  profile = reads_alike(db, other, it => entries.profile(it, given.id))
  followed = reads_alike(db, other, it => follows.mine(user, it))
  me = reads_alike(db, other, it => account.me(user, it))
  proof_only(list and one and latest and since and sheet and profile and followed and me)
}

pub fn players_queries_ignore_drafts(
  db: State,
  other: State,
  user: User,
  given: Arguments,
) -> ProofOnly<Bool> fails nothing {
  claim result

  if roles.with_rank(user.role) is not :player { return proof_only(true) }
  name = reads_alike(db, other, it => account.my_name(user, it))
  list = reads_alike(db, other, it => drafts.list(user, it))
  one = reads_alike(db, other, it => drafts.one(user, it, given.id))
  sheet = reads_alike(db, other, it => drafts.sheet(user, it, given.id))
  review = reads_alike(db, other, it => imports.review(user, it, given.id, given.sheet))
  preview = reads_alike(db, other, it => releases.my_preview(user, it, given.id))
  proof_only(name and list and one and sheet and review and preview)
}

pub fn players_mutations_ignore_drafts(
  db: State,
  other: State,
  user: User,
  tx: Tx,
  work: Work,
  given: Arguments,
) -> ProofOnly<Bool> fails nothing {
  claim result

  if roles.with_rank(tx.role) is not :player { return proof_only(true) }
  following = writes_alike(db, other, tx, (edit it, edit own_tx) => {
    follows.set(user, edit it, edit own_tx, given.id, given.is_followed)
  })

  working = writes_alike(db, other, tx, (edit it, edit own_tx) => {
    do_work(work, user, edit it, edit own_tx, given)
  })

  releasing = writes_alike(db, other, tx, (edit it, edit own_tx) => {
    releases.release(user, edit it, edit own_tx, given.stamp)
  })

  proof_only(following and working and releasing)
}

// The proofs above would miss a draft that left a trace in another table.
pub fn work_leaves_no_trace(
  edit db: State,
  user: User,
  edit tx: Tx,
  work: Work,
  given: Arguments,
) -> ProofOnly<Bool> fails nothing {
  claim result

  before = copy db
  do_work(work, user, edit db, edit tx, given) catch _ {}
  same_apart_from_drafts(before, db)
}

pub fn a_refused_release_leaves_no_trace(
  edit db: State,
  user: User,
  edit tx: Tx,
  given: Arguments,
) -> ProofOnly<Bool> fails nothing {
  claim result

  before = copy db
  _ = releases.release(user, edit db, edit tx, given.stamp) catch _ {
    return same_apart_from_drafts(before, db)
  }

  proof_only(true)
}

// ## Comparing two worlds

type Reply<T, E> = replied(T) | refused(E)

fn reply_to<T, E>(call: fn() -> T fails E) -> Reply<T, E> {
  :replied(call() catch refusal { return :refused(refusal) })
}

// `db` as it would be with `other`'s drafts and previews, which may be any at all.
fn with_drafts_of(db: State, other: State) -> State {
  var changed = copy db
  changed.drafts = copy other.drafts
  changed.previews = copy other.previews
  changed
}

fn same_apart_from_drafts(one: State, other: State) -> ProofOnly<Bool> {
  with_same_drafts = with_drafts_of(one, other)
  proof_only(identical(with_same_drafts, other))
}

fn reads_alike<T, E>(db: State, other: State, query: fn(State) -> T fails E) -> ProofOnly<Bool>
    fails nothing {
  changed = with_drafts_of(db, other)
  (first, second) = (reply_to(() => query(db)), reply_to(() => query(changed)))
  proof_only(identical(first, second))
}

fn writes_alike<T, E>(
  db: State,
  other: State,
  tx: Tx,
  mutation: fn(edit State, edit Tx) -> T fails E,
) -> ProofOnly<Bool> fails nothing {
  (first, first_db, _) = after_call(copy db, copy tx, mutation)
  (second, second_db, _) = after_call(with_drafts_of(db, other), copy tx, mutation)
  leaves_same = same_apart_from_drafts(first_db, second_db)
  proof_only(identical(first, second) and leaves_same)
}

fn after_call<T, E>(
  take db: State,
  take tx: Tx,
  mutation: fn(edit State, edit Tx) -> T fails E,
) -> (Reply<T, E>, State, Tx) fails nothing {
  var own_db = db, own_tx = tx
  reply = reply_to(() => mutation(edit own_db, edit own_tx))
  (reply, own_db, own_tx)
}
