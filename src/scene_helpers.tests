// What the scenes share: who acts, what they do, where they start and what they see.
import calls { Edit, ExportCall, Seen }
import test_tabs { BrowserTab, css }
import server/scenarios {
  Checkpoint, Reply, TestClient, anonymous, as_user, becomes_true, checkpoint, last_as_reply,
}
import ../share/game_helpers { creature, weapon, written_out }
import ../share/joining { anyone_may_join }
import ../share/plans { Plan }
import ../share/roster { Entry }
import ./account
import ./drafts { Version }
import ./edits { DraftEntry }
import ./patch_draft { Heading, Title }
import ./people
import ./releases
import ./reset
import ./roles { Role }
import ./sample

// ## People

// `Server.FILE.NAME(…)` makes the call that the page would. A client's `send` sends it and returns
// the result, or fails as it would on the page. `post_call` returns the whole reply.
pub fn joined(name: Str) -> TestClient {
  if not anyone_may_join { return invited(name).0 }
  since = checkpoint()
  _ = post_join(name, none)
  as_user(name).with_login(post_join(name, mailed_code(name, since)))
}

pub fn post_join(name: Str, code: Text?) -> Reply {
  anonymous().post_call(Server.account.join(name, "{name}@example.com", "a-password", code))
}

// Returns the code in the newest mail to them, which starts with that or with a link that ends in
// it.
pub fn mailed_code(name: Str, since: Checkpoint) -> Text {
  to_them: Text = "MAIL {name.lower_ascii()}@example.com"
  expect becomes_true(20s, () => not since.outgoing_calls(to_them).is_empty())
  line = copy last_as_reply(since.outgoing_calls(to_them)).body.lines()[0]
  Text(line.cut('#').1 else line)
}

// The settings in `play` add an admin, who is `signed_in("admin")`.
pub fn signed_in(name: Str) -> TestClient {
  signing_in = Server.account.sign_in("{name}@example.com", "a-password")
  as_user(name).with_login(anonymous().post_call(signing_in))
}

// Returns someone whom the admin has invited, and their account's id.
pub fn invited(name: Str, role: Role = :player) -> (TestClient, Text) {
  (admin, since) = (signed_in("admin"), checkpoint())
  admin.send(Server.people.invite(name, "{name}@example.com", role))
  anonymous().send(Server.reset.set_password(mailed_code(name, since), "a-password"))
  (signed_in(name), id_of(admin, name))
}

pub fn id_of(staff: TestClient, name: Str) -> Text {
  everyone = staff.send(Server.people.list())
  copy (everyone.first_where(it => it.email == "{name}@example.com") else panic("not listed")).id
}

pub fn designer(name: Str) -> TestClient { invited(name, :designer).0 }
pub fn producer(name: Str) -> TestClient { invited(name, :producer).0 }

// How many milliseconds late a caller is. A race that takes these runs in a new order for each.
pub type Delay = Int where 0 <= it <= 15

// ## Reading a draft

pub fn version_of(member: TestClient, id: Str) -> Version {
  member.send(Server.drafts.one(id)).version
}

pub fn entries(member: TestClient, draft_id: Str) -> List<DraftEntry> {
  member.send(Server.drafts.one(draft_id)).entries
}

pub fn entry_named(member: TestClient, draft_id: Str, name: Str) -> DraftEntry {
  found = entries(member, draft_id)
  copy (found.first_where(it => it.plan.entry.name == name) else panic("there's no {name}"))
}

pub fn notes_of(member: TestClient, id: Str) -> List<Text> {
  member.send(Server.drafts.one(id)).patch.notes.map(written_out)
}

// ## Editing and releasing

// Starts a draft that adds each entry, or changes the one that has its name. Returns its id.
pub fn drafted(member: TestClient, title: Title, wanted: [Entry]) -> Text {
  id = member.send(Server.drafts.start(title))
  names = entries(member, id).map(it => Text(it.plan.entry.name))
  for entry in wanted {
    if names.has(entry.name) {
      set_plan(member, id, entry.name, Plan { entry })
    } else {
      member.send(Server.edits.add(id, Plan { entry }))
    }
  }

  id
}

pub fn set_plan(member: TestClient, draft_id: Str, name: Str, plan: Plan) {
  shown = entry_named(member, draft_id, name)
  _ = member.send(Server.edits.change(draft_id, shown.id, Edit.of(shown, DraftEntry {
    ..shown,
    plan,
  })))
}

pub fn retire(member: TestClient, draft_id: Str, name: Str) {
  plan = Plan { ..entry_named(member, draft_id, name).plan, is_retired: true }
  set_plan(member, draft_id, name, plan)
}

pub fn retitle(member: TestClient, id: Str, title: Title) {
  heading = member.send(Server.drafts.one(id)).patch.heading
  _ = member.send(Server.drafts.set_heading(id, Edit.of(heading, Heading { ..heading, title })))
}

// Takes a preview, and returns the call that would release it.
pub fn previewed(member: TestClient, draft_id: Str) -> ExportCall<Int> {
  member.send(Server.releases.take_preview(draft_id))
  shown = member.send(Server.releases.my_preview(draft_id)) else panic("it was just taken")
  Server.releases.release(Seen.of(shown.stamp))
}

// Has the admin draft and release a patch.
pub fn publish(title: Title, wanted: [Entry]) {
  admin = signed_in("admin")
  _ = admin.send(previewed(admin, drafted(admin, title, wanted)))
}

// ## Where a scene starts

// The sample game is patch 1, and Dana has started an empty draft. Pat is a producer.
pub fn draft_of_sample() -> (TestClient, TestClient, Text) {
  (dana, pat) = (designer("dana"), producer("pat"))
  _ = pat.send(previewed(pat, dana.send(Server.sample.start())))
  id = dana.send(Server.drafts.start("Next"))
  (dana, pat, id)
}

// Patch 1 has a sword and a troll, and Dana has drafted a weaker sword. Pat is a producer.
pub fn draft_of_weaker_sword() -> (TestClient, TestClient, Text) {
  publish("Launch", [weapon("Sword", 12), creature("Troll", 30, 2)])
  dana = designer("dana")
  id = drafted(dana, "Dull blades", [weapon("Sword", 11)])
  (dana, producer("pat"), id)
}

// Releases two patches. The hits before and after the second are:
//
//                    Golem        Rat          Troll
//   health, armor    20, 11       5 → 9, 0     27 → 28, 2
//   Axe 8 → 9        never        1            5 → 4
//   Bow 6            never        1 → 2        7
//   Sword 12 → 11    20 → never   1            3 → 4
pub fn two_patches() {
  weapons = [weapon("Axe", 8), weapon("Bow", 6), weapon("Sword", 12)]
  publish(
    "Launch",
    weapons + [creature("Golem", 20, 11), creature("Rat", 5, 0), creature("Troll", 27, 2)],
  )

  admin = signed_in("admin")
  id = drafted(admin, "Spring", [weapon("Axe", 9), creature("Rat", 9, 0), creature("Troll", 28, 2)])
  set_plan(admin, id, "Sword", Plan { entry: weapon("Sword", 11), reason: "It was too good." })
  _ = admin.send(previewed(admin, id))
}

// ## The page

pub fn sign_in_by_form(tab: BrowserTab, name: Str, password: Str) {
  tab.type("Email", "{name}@example.com")
  tab.type("Password", password)
  tab.click("Sign in")
}

// Reads back a note's badge, numbers and matchups.
pub fn note_on(tab: BrowserTab, name: Str) -> List<Text> {
  tab.texts(css("article[aria-label='{name}'] :is(.badge, .numbers li, .opponent, .cause, .hits)"))
}

// Whether no form or question is open.
pub fn is_closed(tab: BrowserTab) -> Bool { tab.count(css("dialog")) == 0 }
