// These tests break each rule in `State.rules` on purpose. The mutations never do, so nothing else
// would notice if a rule were weakened or removed.
import ../share/changes
import ../share/game_helpers { blades_and_orcs, game, weapon }
import ./patch_draft { Heading, Title }

fn patch_titled(title: Title) -> Patch {
  contents = Contents { heading: Heading { title }, roster: Map() }
  Patch { contents, draft_id: title.lower_ascii(), released_at: Moment.epoch() }
}

fn draft_titled(title: Title, revision: Int) -> PatchDraft {
  PatchDraft { heading: Heading { title }, revision, editor_id: "dana", edited_at: Moment.epoch() }
}

fn preview_of(revision: Int, number: Int) -> Private<Preview> {
  for_studio(Preview { draft: draft_titled("Spring", revision), number, taken_at: Moment.epoch() })
}

// Patch 1 is out, and Spring is a draft. Of three producers, only Pat has an up-to-date preview.
fn sample_state() -> State {
  var sample = State {}
  sample.patches.insert(1, patch_titled("Launch"))
  sample.drafts.insert("spring", for_studio(draft_titled("Spring", 2)))
  sample.previews.insert(("spring", "pat"), preview_of(2, 2))
  sample.previews.insert(("spring", "before-the-edit"), preview_of(1, 2))
  sample.previews.insert(("spring", "before-the-launch"), preview_of(2, 1))
  sample.follows.insert(("cy", "sword"), Follow {})
  sample
}

// Returns the name of the rule that this edit breaks, or "" if it's allowed.
fn broken_rule(user_id: Str, role: Role, make_edit: fn(edit State)) -> Text {
  broken_from(sample_state(), user_id, role, make_edit)
}

fn broken_from(before: State, user_id: Str, role: Role, make_edit: fn(edit State)) -> Text {
  var after = copy before, tx = saved_state.fake_tx(user_id, Moment.epoch(), role.rank())
  make_edit(edit after)
  saved_state.run_rules(before, after, edit tx)
  if tx.broken_rule is some(rule) { "{rule.text()}" } else { "" }
}

test "only an admin can set someone else's name" {
  expect broken_rule("ann", :player, db => db.names.put("ann", "Ann")) == ""
  expect broken_rule("bo", :admin, db => db.names.put("ann", "Ann")) == ""
  expect broken_rule("bo", :producer, db => db.names.put("ann", "Ann")).contains("only an admin")
}

test "a released patch is never changed or removed" {
  rule = "a released patch is never changed or removed"
  expect broken_rule("ann", :admin, db => db.patches.remove(1)) == rule
  expect broken_rule("ann", :admin, db => db.patches.put(1, patch_titled("Oops"))) == rule
}

// A start applies this rule to every saved patch, as if they were all new.
test "patches are numbered from 1, with no gaps" {
  (second, is_allowed) = each((2, true), (3, false), (0, false))
  var saved = sample_state()
  saved.patches.insert(second, patch_titled("Spring"))
  expect rules.has_no_gaps(State {}, saved) == is_allowed
}

test "only a designer can change a draft" {
  (rule, role) = ("only a designer can change a draft", each(Role.player, Role.producer))
  (id, edited) = (each("spring", "new"), for_studio(draft_titled("Thaw", 3)))
  expect broken_rule("dana", :designer, db => db.drafts.put(id, edited)) == ""
  expect broken_rule("pat", role, db => db.drafts.put(id, edited)) == rule
  expect broken_rule("pat", role, db => db.drafts.remove("spring")) == rule
}

test "each edit to a draft raises its revision" {
  edited = for_studio(draft_titled("Thaw", each(1, 2)))
  expect broken_rule("dana", :designer, db => db.drafts.put("spring", edited))
    == "each edit to a draft raises its revision"
}

test "only a producer can take their own preview" {
  (rule, taken) = ("only a producer can take their own preview", preview_of(2, 2))
  expect broken_rule("quin", :producer, db => db.previews.put(("spring", "quin"), taken)) == ""
  expect broken_rule("quin", :designer, db => db.previews.put(("spring", "quin"), taken)) == rule
  expect broken_rule("pat", :producer, db => db.previews.put(("spring", "quin"), taken)) == rule
}

fn force_release(edit db: State, number: Int, patch: Patch) {
  db.patches.put(number, patch)
  db.remove_draft("spring")
}

test "only a producer can release a patch" {
  spring = patch_titled("Spring")
  expect broken_rule("pat", :producer, db => force_release(edit db, 2, spring)) == ""
  expect broken_rule(
    "pat",
    each(Role.player, Role.designer),
    db => force_release(edit db, 2, spring),
  ) == "only a producer can release a patch"
}

test "a patch is what its producer previewed, with no edit since" {
  rule = "a patch is what its producer previewed, with no edit since"
  spring = patch_titled("Spring")
  for producer_id in ["before-the-edit", "before-the-launch", "no-preview"] {
    expect broken_rule(producer_id, :admin, db => force_release(edit db, 2, spring)) == rule
  }

  var doctored = copy spring
  doctored.contents.roster["axe"] = weapon("Axe", 9)
  expect broken_rule("pat", :admin, db => force_release(edit db, 2, doctored)) == rule
  expect broken_rule("pat", :admin, db => force_release(edit db, 3, spring)) == rule
  expect broken_rule("pat", :admin, db => db.patches.put(2, spring)) == rule
}

test "no release takes the game over its limits, or further over them" {
  (live_size, next_size, is_allowed) = each(
    ((0, 0), (200, 400), true),
    ((0, 0), (201, 0), false),
    ((0, 0), (0, 401), false),
    ((203, 1), (203, 400), true),
    ((203, 1), (204, 1), false),
    ((203, 1), (1, 401), false),
    ((1, 403), (200, 402), true),
    ((1, 403), (1, 404), false),
  )

  var launch = patch_titled("Launch"), draft = draft_titled("Spring", 2), before = sample_state()
  launch.contents.roster = game(blades_and_orcs(live_size.0, live_size.1))
  next = game(blades_and_orcs(next_size.0, next_size.1))
  for change in changes.lineup(launch.contents.roster, next) {
    draft.propose(change.id, change.before, change.after, "", 1)
  }

  spring = Patch { ..patch_titled("Spring"), contents: draft.contents(launch.contents.roster) }
  taken = Preview { draft, number: 2, taken_at: Moment.epoch() }
  before.patches.put(1, launch)
  before.drafts.put("spring", for_studio(draft))
  before.previews.put(("spring", "pat"), for_studio(taken))
  expect broken_from(before, "pat", :producer, db => force_release(edit db, 2, spring))
    == if is_allowed { "" } else { "no release takes the game over its limits" }
}

test "only its owner can change a follow" {
  expect broken_rule("ann", :player, db => db.follows.put(("ann", "sword"), Follow {})) == ""
  expect broken_rule("bo", :admin, db => db.follows.put(("ann", "sword"), Follow {}))
    == "only its owner can change a follow"
  expect broken_rule("cy", :player, db => db.follows.remove(("cy", "sword"))) == ""
  expect broken_rule("bo", :admin, db => db.follows.remove(("cy", "sword")))
    == "only its owner can change a follow"
}

test "a draft's previews go with it, and no others do" {
  var db = sample_state()
  db.previews.insert(("springtime", "pat"), preview_of(1, 2))
  db.remove_draft("spring")
  expect db.previews.all().keys() == [("springtime", "pat")]
}
