import test_tabs { css }
import server/scenarios { TestClient, anonymous, checkpoint }
import ../share/facts { usual_facts }
import ./account { joined, mailed_code, signed_in }
import ./main { play }
import ./people
import ./reset

with scenarios

pub fn address(name: Str) -> Email {
  Email.read("{name}@example.com") else panic("that isn't an address")
}

// Adds a record with the usual facts, and has the employee accept their invitation.
pub fn hired(clerk: TestClient, name: Str) -> TestClient {
  since = checkpoint()
  _ = clerk.send(Server.employees.add(name, address(name), usual_facts()))
  anonymous().send(Server.reset.set_password(mailed_code(name, since), "a-password"))
  signed_in(name)
}

test "a clerk adds an employee, and is told of a mistake" with test_tabs {
  play(() => {
    tab = signed_in("admin").open_tab("/employees")
    tab.click("Add an employee")
    tab.type("Full name", "Eve Marsh")
    tab.type("Email", "Eve@Example.com")
    tab.type("Job title", "Surveyor")
    tab.type("Start date", "2020-02-29")
    tab.type("Pay per year", "61,5")
    tab.click("Add")
    expect tab.has_text(css("dialog"), "Enter an amount above zero")
    tab.type("Pay per year", "61,500")
    tab.click("Add")
    expect tab.texts(css("tbody td"))
      == ["Eve Marsh", "eve@example.com", "Surveyor", "Feb 29, 2020", "Mar 1, 2027"]
  })
}

test "someone who has already joined keeps their account, and gets only one record" {
  play(() => {
    (clerk, eve) = (signed_in("admin"), joined("eve"))
    adding = Server.employees.add("Eve Marsh", address("eve"), usual_facts())
    _ = clerk.send(adding)
    expect eve.send(Server.account.my_name()) == "eve"
    expect clerk.send(adding) fails e and e.message == "There's already a record for that address."
  })
}

test "only a clerk lists or adds records, and they can't add their own" {
  play(() => {
    clerk = signed_in("admin")
    eve = hired(clerk, "eve")
    adding = Server.employees.add("Admin", address("admin"), usual_facts())
    expect eve.send(Server.employees.list()) fails e and e.kind is :forbidden
    expect eve.send(adding) fails e and e.kind is :forbidden
    expect clerk.send(adding) fails e and e.message.contains("another clerk")
  })
}

test "an invitation can't be deleted from under a record" {
  play(() => {
    clerk = signed_in("admin")
    id = clerk.send(Server.employees.add("Eve", address("eve"), usual_facts()))
    expect clerk.send(Server.people.withdraw(id)) fails e and e.message.contains("record")
  })
}
