import calls { Seen }
import server/access_test { Customer }
import server/scenarios { Reply, TestClient, anonymous, checkpoint }
import server/two_worlds
import ../share/game_helpers { creature, weapon }
import ../share/plans { Plan }
import ./drafts
import ./follows
import ./main { play }
import ./patches
import ./people
import ./releases
import ./reset
import ./sample
import ./scene_helpers {
  drafted, entry_named, invited, joined, mailed_code, previewed, publish, retitle, set_plan,
  signed_in,
}

// This fails if a player can see or change what's another's, or if anyone can use what isn't for
// their role. It finds each export by itself.
test "each route keeps users apart" with scenarios {
  set_time_limit(5m)
  access_test.run(play, set_up_users, [
    :shared("/_calls/account/join"),
    :shared("/_calls/reset/*"),
    :shared("/_calls/patches/*"),
    :shared("/_calls/entries/*"),
    :shared_input("POST /_calls/follows/set", "id"),  // Anyone may follow what's released.
  ])
}

// The test above lets a `:shared` route send anything. This one plays a scene twice, changing only
// a secret, and fails if any route then sends an outsider something different.
test "only an admin can tell what a player's email address is" with scenarios {
  set_time_limit(5m)
  two_worlds.run(play, worlds => {
    (admin, (bo, _)) = (signed_in("admin"), invited("bo"))
    _ = worlds.secretly_either(
      owner: admin,
      outsiders: [bo, anonymous()],
      () => admin.post_call(Server.people.invite("Ann", "ann@example.com", :player)),
      () => admin.post_call(Server.people.invite("Ann", "amy@example.com", :player)),
    )
  })
}

// How far the studio gets with a draft that is never released.
type Ending = previewed | discarded | release_refused

test "a player can't tell that there's a draft, or what's in it" with scenarios {
  set_time_limit(5m)
  ending = each(Ending.all)
  two_worlds.run(play, worlds => {
    publish("Launch", [weapon("Sword", 12), creature("Troll", 30, 2)])
    (admin, ann) = (signed_in("admin"), joined("ann"))
    outsiders = [copy ann, anonymous()]
    _ = worlds.secretly(owner: admin, outsiders: outsiders, () => work_in_secret(admin, ending))
    expect ann.send(Server.sample.start()) fails e and e.kind is :forbidden
    set_passwords(outsiders)

    // The next patch mustn't tell either, by its number, its new entry's id or a name that's taken.
    publish("Dragons", [creature("Dragon", 50, 1), creature("Troll", 31, 2)])
  })
}

fn work_in_secret(admin: TestClient, ending: Ending) -> Reply {
  id = drafted(admin, "Dull blades", [weapon("Sword", 11), creature("Dragon", 900, 9)])
  releasing = previewed(admin, id)
  match ending {
    :previewed => admin.post_call(Server.releases.take_preview(id))
    :discarded => {
      admin.send(Server.drafts.discard(Seen.of(admin.send(Server.drafts.one(id)).version)))

      // two_worlds wants the owner to be able to tell, and a discarded draft leaves nothing.
      admin.post_call(Server.drafts.start("Start over"))
    }
    :release_refused => {
      retitle(admin, id, "Duller blades")
      refusal = admin.post_call(releasing)
      expect refusal.contains("has edited this draft since your preview")
      refusal
    }
  }
}

// Setting a password takes a mailed code, so two_worlds can't make up that call by itself.
fn set_passwords(outsiders: [TestClient]) {
  admin = signed_in("admin")
  for i, outsider in outsiders {
    since = checkpoint()
    admin.send(Server.people.invite("guest{i}", "guest{i}@example.com", :player))
    outsider.send(Server.reset.set_password(mailed_code("guest{i}", since), "a-password"))
  }
}

// The two worlds above share a clock, so they wouldn't notice an id that tells the time.
test "a released entry's id doesn't tell when it was drafted" with scenarios {
  play(() => {
    publish("Launch", [1, 2, 3, 4, 5, 6, 7, 8, 9].map(n => weapon("Blade {n}", n)))
    as_drafted = anonymous().send(Server.patches.one(1)).patch.lineup.map(change => change.id)
    expect as_drafted.size == 9 and as_drafted != as_drafted.sorted()
  })
}

test "a player can't tell what another follows" with scenarios {
  set_time_limit(5m)
  two_worlds.run(play, worlds => {
    publish("Launch", [weapon("Sword", 12)])
    (ann, bo) = (joined("ann"), joined("bo"))
    sword_id = ann.send(Server.patches.one(1)).patch.lineup[0].id
    following = Server.follows.set(sword_id, true)
    outsiders = [copy bo, anonymous()]
    _ = worlds.secretly(owner: ann, outsiders: outsiders, () => ann.post_call(following))
    set_passwords(outsiders)
  })
}

// This is called for each of two users, on one server. If the test can't make an export work, it
// prints a line to add here, and a release waits for that.
fn set_up_users(name: Str) -> Customer {
  (user, signed_out, admin) = (joined(name), joined("old-{name}"), signed_in("admin"))
  expect signed_out.post("/_calls/sign_out", "").status() == 204
  (designer, _) = invited("designer-{name}", :designer)
  (producer, _) = invited("producer-{name}", :producer)
  (leaver, leaver_id) = invited("left-{name}", :designer)
  wanted = [weapon("Axe of {name}", 9), creature("Imp of {name}", 9, 1)]
  draft_id = drafted(leaver, "Draft of {name}", wanted)
  _ = previewed(producer, draft_id)

  // An edit and a release each work once, so the other roles try them just before they're sent.
  // That only happens if the set-up has nothing more for those roles to do.
  set_plan(designer, draft_id, "Imp of {name}", Plan { entry: creature("Imp of {name}", 8, 1) })
  publish("Patch of {name}", [weapon("Bow of {name}", 7)])
  set_plan(admin, draft_id, "Axe of {name}", Plan { entry: weapon("Axe of {name}", 8) })
  _ = previewed(admin, draft_id)
  user.send(Server.follows.set(entry_named(admin, draft_id, "Bow of {name}").id, true))
  Customer {
    people: [user],
    staff: [copy admin, copy designer, copy producer, copy leaver],
    staff_only: [
      "/_calls/people/*", "/_calls/drafts/*", "/_calls/edits/*", "/_calls/releases/*",
      "/_calls/sample/*", "/_calls/imports/*",
    ],
    refused: [
      (signed_out, "/_calls/account/my_name"),
      (designer, "/_calls/people/* /_calls/releases/*"),
      (
        producer,
        "/_calls/people/* /_calls/drafts/* /_calls/edits/* /_calls/imports/* /_calls/sample/* except /_calls/drafts/list /_calls/drafts/one /_calls/drafts/sheet",
      ),
    ],
    leavers: [(leaver, admin.new_call(Server.people.set_disabled(leaver_id, true)))],
  }
}
