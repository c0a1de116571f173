import test_tabs { css }
import server/scenarios { TestClient, anonymous, checkpoint, wait }
import ../share/facts { usual_facts }
import ./account { mailed_code, signed_in }
import ./consent
import ./employees { address }
import ./main { play }
import ./people
import ./reset
import ./roles { Role }

// Returns someone whom the admin has invited, and their account's id.
pub fn invited(name: Str, role: Role = :member) -> (TestClient, Text) {
  (admin, since) = (signed_in("admin"), checkpoint())
  admin.send(Server.people.invite(name, "{name}@example.com", role))
  anonymous().send(Server.reset.set_password(mailed_code(name, since), "a-password"))
  (signed_in(name), id_of(admin, name))
}

pub fn id_of(staff: TestClient, name: Str) -> Text {
  everyone = staff.send(Server.people.list())
  copy (everyone.first_where(it => it.email == "{name}@example.com") else panic("not listed")).id
}

pub fn disable(staff: TestClient, name: Str) {
  staff.send(Server.people.set_disabled(id_of(staff, name), true))
}

// Being disabled signed them out, so this returns a new client.
pub fn enable(staff: TestClient, name: Str) -> TestClient {
  staff.send(Server.people.set_disabled(id_of(staff, name), false))
  signed_in(name)
}

test "an admin invites someone as a clerk, demotes them, and disables them"
    with scenarios, test_tabs {
  play(() => {
    (office, since) = (signed_in("admin").open_tab("/account"), checkpoint())
    office.click("People")
    office.click("Invite someone")
    office.type("Their name", "ann")
    office.type("Their email", "ann@example.com")
    office.type("Their role", "clerk")
    office.click("Invite")
    anonymous().send(Server.reset.set_password(mailed_code("ann", since), "a-password"))

    ann = signed_in("ann")
    expect ann.send(Server.people.list()).size == 2
    office.click("Change ann@example.com")
    office.click("Make member")
    office.click("Change their role")
    expect office.is_visible("Outsider")
    expect ann.send(Server.people.list()) fails e and e.kind is :forbidden
    office.click("Change ann@example.com")
    office.click("Disable")
    expect ann.send(Server.people.list()) fails e and e.kind is :signed_out
  })
}

test "staff can't give a role, or change their equals or an admin" with scenarios {
  play(() => {
    ((ann, _), _) = (invited("ann", :clerk), invited("bo", :clerk))
    inviting = Server.people.invite("cy", "cy@example.com", :clerk)
    expect ann.send(inviting) fails e and e.kind is :forbidden
    for person in ann.send(Server.people.list()) {
      expect ann.send(Server.people.set_disabled(person.id, true)) fails e and e.kind is :forbidden
    }
  })
}

test "an admin can disable another, even the first, but not themselves" with scenarios {
  play(() => {
    ((ann, ann_id), first) = (invited("ann", :admin), signed_in("admin"))
    ann.send(Server.people.set_disabled(id_of(ann, "admin"), true))
    expect first.send(Server.people.list()) fails e and e.kind is :signed_out
    expect ann.send(Server.people.set_disabled(ann_id, true)) fails e and e.kind is :forbidden
  })
}

test "an employee whose invitation has expired is invited again, and keeps their record"
    with scenarios, test_tabs {
  play(() => {
    _ = signed_in("admin").send(Server.employees.add("Eve", address("eve"), usual_facts()))
    wait(200h)
    (office, since) = (signed_in("admin").open_tab("/people"), checkpoint())
    expect office.has_text(css("tbody"), "Employee")
    office.click("Change eve@example.com")
    office.click("Invite again")
    anonymous().send(Server.reset.set_password(mailed_code("eve", since), "a-password"))
    expect signed_in("eve").send(Server.consent.overview()).facts == usual_facts()
  })
}
