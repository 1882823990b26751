import server/scenarios { TestClient, anonymous }
import ./account { joined }
import ./main { play }
import ./people { invited }

with scenarios

pub fn designer(name: Str) -> TestClient { invited(name, :designer).0 }
pub fn producer(name: Str) -> TestClient { invited(name, :producer).0 }

pub fn retitle(member: TestClient, id: Str, title: Title) {
  heading = member.send(Server.drafts.one(id)).patch.heading
  _ = member.send(Server.drafts.set_heading(id, Edit.of(heading, Heading { ..heading, title })))
}

test "the studio sees every draft, with the one that was edited last first" {
  play(() => {
    (dana, eli, pat) = (designer("dana"), designer("eli"), producer("pat"))
    spring = dana.send(Server.drafts.start("Spring"))
    _ = dana.send(Server.drafts.start("Summer"))
    scenarios.wait(1s)
    retitle(eli, spring, "Thaw")
    expect pat.send(Server.drafts.list()).map(it => "{it.title} by {it.editor}")
      == ["Thaw by eli", "Summer by dana"]
  })
}

test "a player gets the same refusal for a real draft as for one that doesn't exist" {
  play(() => {
    (real, ann) = (designer("dana").send(Server.drafts.start("Spring")), joined("ann"))
    for id in [real, "made-up"] {
      expect ann.send(Server.drafts.one(id)) fails e
        and e.message == "Only the studio can see drafts."
      expect anonymous().send(Server.drafts.one(id)) fails e and e.kind is :signed_out
    }

    expect ann.send(Server.drafts.list()) fails e and e.kind is :forbidden
  })
}

test "a producer can't start, retitle or discard a draft" {
  play(() => {
    (id, pat) = (designer("dana").send(Server.drafts.start("Spring")), producer("pat"))
    seen = Seen.of(pat.send(Server.drafts.one(id)).version)
    expect pat.send(Server.drafts.start("Mine")) fails e and e.kind is :forbidden
    expect retitle(pat, id, "Mine") fails e and e.kind is :forbidden
    expect pat.send(Server.drafts.discard(seen)) fails e
      and e.message == "Only a designer can change a draft."
  })
}

test "a draft isn't discarded if someone has worked on it since it was seen" {
  play(() => {
    (dana, eli) = (designer("dana"), designer("eli"))
    id = dana.send(Server.drafts.start("Spring"))
    seen = Seen.of(dana.send(Server.drafts.one(id)).version)
    retitle(eli, id, "Thaw")
    expect dana.send(Server.drafts.discard(seen)) fails e and e.message.contains("has been edited")
    dana.send(Server.drafts.discard(Seen.of(dana.send(Server.drafts.one(id)).version)))
    expect eli.send(Server.drafts.one(id)) fails e and e.message == "That draft has been discarded."
  })
}

test "a designer who is made a player can no longer see drafts" {
  play(() => {
    (dana, dana_id) = invited("dana", :designer)
    id = dana.send(Server.drafts.start("Spring"))
    account.signed_in("admin").send(Server.people.set_role(dana_id, :player))
    expect dana.send(Server.drafts.one(id)) fails e and e.kind is :forbidden
  })
}
