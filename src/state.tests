// These tests break each rule in `State.rules` on purpose. The mutations never do, so nothing else
// would notice if a rule were weakened or removed.
import ./patch_draft { Heading, Title }

fn patch_titled(title: Title) -> Patch {
  contents = Contents { heading: Heading { title }, roster: Map() }
  Patch { contents, released_at: Moment.epoch() }
}

fn draft_titled(title: Title, revision: Int) -> Private<PatchDraft> {
  heading = Heading { title }
  for_studio(PatchDraft { heading, revision, editor_id: "dana", edited_at: Moment.epoch() })
}

fn sample_state() -> State {
  var sample = State {}
  sample.patches.insert(1, patch_titled("Launch"))
  sample.drafts.insert("spring", draft_titled("Spring", 2))
  sample
}

// Returns the name of the rule that this edit breaks, or "" if it's allowed.
fn broken_rule(user_id: Str, role: Role, make_edit: fn(edit State)) -> Text {
  before = sample_state()
  var after = copy before, tx = saved_state.fake_tx(user_id, Moment.epoch(), role.rank())
  make_edit(edit after)
  saved_state.run_rules(before, after, edit tx)
  if tx.broken_rule is some(rule) { "{rule.text()}" } else { "" }
}

test "only an admin can set someone else's name" {
  expect broken_rule("ann", :player, db => db.names.put("ann", "Ann")) == ""
  expect broken_rule("bo", :admin, db => db.names.put("ann", "Ann")) == ""
  expect broken_rule("bo", :producer, db => db.names.put("ann", "Ann")).contains("only an admin")
}

test "a released patch is never changed or removed" {
  rule = "a released patch is never changed or removed"
  expect broken_rule("ann", :admin, db => db.patches.remove(1)) == rule
  expect broken_rule("ann", :admin, db => db.patches.put(1, patch_titled("Oops"))) == rule
}

test "only a designer can change a draft" {
  (rule, role) = ("only a designer can change a draft", each(Role.player, Role.producer))
  (id, edited) = (each("spring", "new"), draft_titled("Thaw", 3))
  expect broken_rule("dana", :designer, db => db.drafts.put(id, edited)) == ""
  expect broken_rule("pat", role, db => db.drafts.put(id, edited)) == rule
  expect broken_rule("pat", role, db => db.drafts.remove("spring")) == rule
}

test "each edit to a draft raises its revision" {
  edited = draft_titled("Thaw", each(1, 2))
  expect broken_rule("dana", :designer, db => db.drafts.put("spring", edited))
    == "each edit to a draft raises its revision"
}
