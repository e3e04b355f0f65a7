import test_tabs { open_tab, wait }
import server/scenarios { TestClient, anonymous, checkpoint }
import ../share/role { Role }
import ./account { joined, mailed_code, signed_in }
import ./crew { technician }
import ./main { play }
import ./people
import ./reset

// Returns someone whom the admin has invited, and their account's id.
pub fn invited(name: Str, role: Role = :newcomer) -> (TestClient, Text) {
  (admin, since) = (signed_in("admin"), checkpoint())
  admin.send(Server.people.invite(name, "{name.lower_ascii()}@example.com", role))
  anonymous().send(Server.reset.set_password(mailed_code(name, since), "a-password"))
  (signed_in(name), id_of(admin, name))
}

pub fn id_of(staff: TestClient, name: Str) -> Text {
  (everyone, email) = (staff.send(Server.people.list()), "{name.lower_ascii()}@example.com")
  copy (everyone.first_where(it => it.email == email) else panic("not listed")).id
}

test "an admin invites another, demotes them, and disables them" with scenarios, test_tabs {
  play(() => {
    (office, since) = (signed_in("admin").open_tab("/account"), checkpoint())
    office.click("People")
    office.type("Their name", "ann")
    office.type("Their email", "ann@example.com")
    office.type("Their role", "Admin")
    office.click("Invite")
    anonymous().send(Server.reset.set_password(mailed_code("ann", since), "a-password"))

    ann = signed_in("ann")
    expect ann.send(Server.people.list()).size == 2
    wait(3s)
    office.click("Set the role of ann@example.com")
    office.type("Works as", "Control room")
    office.click("Save")
    expect ann.send(Server.people.list()) fails e and e.kind is :forbidden
    office.click("Disable ann@example.com")
    expect ann.send(Server.people.list()) fails e and e.kind is :signed_out
  })
}

test "an admin makes a newcomer a technician, and names her supervisor" with scenarios, test_tabs {
  play(() => {
    (tess, _, admin) = (joined("tess"), invited("sam", :supervisor), signed_in("admin"))
    office = admin.open_tab("/people")
    office.click("Set the role of tess@example.com")
    office.type("Works as", "Leak technician")
    office.type("Supervised by", "sam")
    office.click("Save")
    expect tess.send(Server.account.me()).role is :technician
    expect admin.send(Server.people.list()).any(it => it.name == "tess" and it.supervisor == "sam")
  })
}

test "a technician whose supervisor leaves the post needs another" with scenarios, test_tabs {
  play(() => {
    ((_, sam_id), admin) = (invited("sam", :supervisor), signed_in("admin"))
    _ = technician("tess", sam_id)
    admin.send(
      each(Server.people.set_disabled(sam_id, true), Server.people.assign(sam_id, :fire, none))
    )
    expect admin.open_tab("/people").is_visible("Needs a supervisor")
    expect admin.send(Server.people.assign(id_of(admin, "tess"), :technician, sam_id)) fails e
      and e.message.contains("isn't a supervisor")
  })
}

test "nobody but an admin can invite, give a role or disable" with scenarios {
  play(() => {
    ((ann, _), (_, bo_id)) = (invited("ann", :control), invited("bo"))
    expect ann.send(Server.people.invite("cy", "cy@example.com", :fire)) fails e
      and e.kind is :forbidden
    expect ann.send(Server.people.assign(bo_id, :fire, none)) fails e and e.kind is :forbidden
    expect ann.send(Server.people.set_disabled(bo_id, true)) fails e and e.kind is :forbidden
  })
}

test "an admin can disable another, even the first, but not themselves" with scenarios {
  play(() => {
    ((ann, ann_id), first) = (invited("ann", :admin), signed_in("admin"))
    ann.send(Server.people.set_disabled(id_of(ann, "admin"), true))
    expect first.send(Server.people.list()) fails e and e.kind is :signed_out
    expect ann.send(Server.people.set_disabled(ann_id, true)) fails e and e.kind is :forbidden
  })
}
