import test_tabs { open_tab }
import server/scenarios { anonymous, checkpoint }
import ./main { play }
import ./office { invited, mailed_code, person_id, signed_in }
import ./people
import ./reset
import ./roles { Role }

test "an admin invites someone as a controller, demotes them, and disables them"
    with scenarios, test_tabs {
  play(() => {
    (office, since) = (signed_in("admin").open_tab("/profile"), checkpoint())
    office.click("People")
    office.type("Their name", "ann")
    office.type("Their email", "ann@example.com")
    office.type("Their role", "controller")
    office.click("Invite")
    anonymous().send(Server.reset.set_password(mailed_code("ann", since), "a-password"))

    ann = signed_in("ann")
    expect ann.send(Server.people.list()).size == 2
    office.click("Change ann@example.com")
    office.click("Make accountant")
    expect ann.send(Server.people.list()) fails e and e.kind is :forbidden
    office.click("Change ann@example.com")
    office.click("Disable")
    expect ann.send(Server.people.list()) fails e and e.kind is :signed_out
  })
}

test "a controller can't give a role, or change their equals or an admin" with scenarios {
  play(() => {
    ((ann, _), _) = (invited("ann", :controller), invited("bo", :controller))
    inviting = Server.people.invite("cy", "cy@example.com", :controller)
    expect ann.send(inviting) fails e and e.kind is :forbidden
    for person in ann.send(Server.people.list()) {
      expect ann.send(Server.people.set_disabled(person.id, true)) fails e and e.kind is :forbidden
    }
  })
}

test "an admin can disable another, even the first, but not themselves" with scenarios {
  play(() => {
    ((ann, ann_id), first) = (invited("ann", :admin), signed_in("admin"))
    ann.send(Server.people.set_disabled(person_id(ann, "admin"), true))
    expect first.send(Server.people.list()) fails e and e.kind is :signed_out
    expect ann.send(Server.people.set_disabled(ann_id, true)) fails e and e.kind is :forbidden
  })
}

test "a controller can't make an invited auditor an accountant by inviting them again"
    with scenarios {
  play(() => {
    ((cora, _), admin) = (invited("cora", :controller), signed_in("admin"))
    admin.send(Server.people.invite("aldo", "aldo@example.com", :auditor))
    expect cora.send(Server.people.invite("Al", "aldo@example.com", :accountant)) fails e
      and e.kind is :forbidden
    aldo = admin.send(Server.people.list()).first_where(it => it.email == "aldo@example.com")
    expect aldo?.role == :auditor and aldo?.name == "aldo"
  })
}

test "a controller can invite an accountant again, and an admin can change an invitation's role"
    with scenarios {
  play(() => {
    ((cora, _), admin) = (invited("cora", :controller), signed_in("admin"))
    for _ in 0..2 {
      cora.send(Server.people.invite("bo", "bo@example.com", :accountant))
    }

    for role in [Role.auditor, Role.accountant] {
      admin.send(Server.people.invite("bo", "bo@example.com", role))
      expect admin.send(Server.people.list()).first_where(it => it.name == "bo")?.role == role
    }
  })
}
