import test_tabs
import server/scenarios { anonymous, checkpoint, wait }
import ./account
import ./main { play }
import ./people
import ./reset
import ./roles { Role }
import ./scene_helpers { id_of, invited, mailed_code, signed_in }

test "an admin invites a designer, demotes them, and disables them" with scenarios, test_tabs {
  play(() => {
    (office, since) = (signed_in("admin").open_tab("/"), checkpoint())
    office.click("People")
    office.type("Their name", "ann")
    office.type("Their email", "ann@example.com")
    office.type("Their role", "designer")
    office.click("Invite")
    anonymous().send(Server.reset.set_password(mailed_code("ann", since), "a-password"))

    ann = signed_in("ann")
    expect ann.send(Server.account.me())?.role == :designer
    wait(1s)
    office.click("Change ann@example.com")
    office.click("Make player")
    expect ann.send(Server.account.me())?.role == :player
    office.click("Change ann@example.com")
    office.click("Disable")
    expect ann.send(Server.account.my_name()) fails e and e.kind is :signed_out
  })
}

test "nobody but an admin can see the accounts, or give a role" with scenarios {
  play(() => {
    (ann, ann_id) = invited("ann", each(Role.player, Role.designer, Role.producer))
    expect ann.send(Server.people.list()) fails e and e.kind is :forbidden
    expect ann.send(Server.people.set_role(ann_id, :admin)) fails e and e.kind is :forbidden
    inviting = Server.people.invite("cy", "cy@example.com", :player)
    expect ann.send(inviting) fails e and e.kind is :forbidden
  })
}

test "an admin can disable another, even the first, but not themselves" with scenarios {
  play(() => {
    ((ann, ann_id), first) = (invited("ann", :admin), signed_in("admin"))
    ann.send(Server.people.set_disabled(id_of(ann, "admin"), true))
    expect first.send(Server.people.list()) fails e and e.kind is :signed_out
    expect ann.send(Server.people.set_disabled(ann_id, true)) fails e and e.kind is :forbidden
  })
}
