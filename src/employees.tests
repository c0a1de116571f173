import test_tabs { css }
import server/scenarios
import ../share/facts { Topic, day, ending_on, starting_on, usual_facts }
import ./account
import ./consent
import ./helpers {
  Cast, adding_eves_record, address, allow, asked_about_eve, canceled_topics, change_eves_facts,
  hired, id_of, invited, joined, preview_of, ready_for_release, releasing, remove_eves_record,
  signed_in, with_pay,
}
import ./main { play }
import ./people

with scenarios

test "a clerk adds an employee, and is told of a mistake" with test_tabs {
  play(() => {
    tab = signed_in("admin").open_tab("/employees")
    tab.click("Add an employee")
    tab.type("Full name", "Eve Marsh")
    tab.type("Email", "Eve@Example.com")
    tab.type("Job title", "Surveyor")
    tab.type("Start date", "2020-02-29")
    tab.type("Pay per year", "61,5")
    tab.click("Add")
    expect tab.has_text(css("dialog"), "Enter an amount above zero")
    tab.type("Pay per year", "61,500")
    tab.click("Add")
    expect tab.texts(css("tbody td"))
      == ["Eve Marsh", "eve@example.com", "Surveyor", "Feb 29, 2020", "Mar 1, 2027"]
  })
}

test "someone who has already joined keeps their account, and gets only one record" {
  play(() => {
    (clerk, eve) = (signed_in("admin"), joined("eve"))
    adding = Server.employees.add("Eve Marsh", address("eve"), usual_facts(), is_same_person: true)
    _ = clerk.send(adding)
    expect eve.send(Server.account.my_name()) == "eve"
    expect clerk.send(adding) fails e and e.message == "There's already a record for that address."
  })
}

test "someone who has left doesn't get the record of a new hire who is given their address" {
  play(() => {
    clerk = signed_in("admin")
    leaver = hired(clerk, "eve")
    remove_eves_record(clerk)
    reply = clerk.post_call(Server.employees.add("Eve Stone", address("eve"), with_pay("55,000")))
    expect leaver.send(Server.consent.overview()) fails e and e.kind is :not_found
    expect reply.status() == 400
  })
}

type Holder = outsider | invitee | clerk | leaver

test "no account gets a record on the strength of its address alone, even if its name matches" {
  (holder, is_disabled) = (each(Holder.all), each(false, true))
  name: Name = each("eve", "Eve Stone")
  play(() => {
    clerk = signed_in("admin")
    match holder {
      :outsider => _ = joined("eve")
      :invitee => clerk.send(Server.people.invite("eve", "EVE@example.com", :member))
      :clerk => _ = invited("eve", :clerk)
      :leaver => {
        _ = hired(clerk, "eve")
        remove_eves_record(clerk)
      }
    }

    if is_disabled {
      account = clerk.send(Server.people.list()).first_where(it => it.name == "eve")
      clerk.send(Server.people.set_disabled(account?.id else panic("not listed"), true))
    }

    expect clerk.send(Server.employees.add(name, address("eve"), usual_facts())) fails e
      and e.kind is :invalid
    expect clerk.send(Server.employees.list()).is_empty()
  })
}

test "a clerk vouches for an account, and is asked again if they change the address"
    with test_tabs {
  play(() => {
    (eve, fay, tab) = (joined("eve"), joined("fay"), signed_in("admin").open_tab("/employees"))
    tab.click("Add an employee")
    tab.type("Full name", "Eve Marsh")
    tab.type("Job title", "Site Engineer")
    tab.type("Start date", "2021-06-14")
    tab.type("Pay per year", "84,000")
    for name in ["fay", "eve"] {
      tab.type("Email", "{name}@example.com")
      tab.click("Add")
      expect tab.has_text(css("dialog"), "already has an account, in the name of {name}.")
      tab.click("That account is this employee's")
    }

    tab.click("Add")
    expect eve.send(Server.consent.overview()).facts == usual_facts()
    expect fay.send(Server.consent.overview()) fails e and e.kind is :not_found
  })
}

test "only a clerk lists or adds records, and they can't add their own" {
  play(() => {
    clerk = signed_in("admin")
    eve = hired(clerk, "eve")
    adding = Server.employees.add(
      "Admin",
      address("admin"),
      usual_facts(),
      is_same_person: each(false, true),
    )
    expect eve.send(Server.employees.list()) fails e and e.kind is :forbidden
    expect eve.send(adding) fails e and e.kind is :forbidden
    expect clerk.send(adding) fails e and e.message.contains("another clerk")
  })
}

test "an invitation can't be deleted from under a record" {
  play(() => {
    clerk = signed_in("admin")
    id = clerk.send(Server.employees.add("Eve", address("eve"), usual_facts()))
    expect clerk.send(Server.people.withdraw(id)) fails e and e.message.contains("record")
  })
}

// ## Changing the facts

test "a change cancels the consent for that fact alone, and changing it back doesn't restore it" {
  (topic, facts) = each(
    (Topic.title, Facts { ..usual_facts(), title: "Chief Engineer" }),
    (Topic.start_date, Facts { ..usual_facts(), start_date: day("2021-06-13") }),
    (Topic.pay, with_pay("84,000.01")),
  )

  play(() => {
    Cast { clerk, eve, id, .. } = asked_about_eve()
    allow(eve, id, :title, :exact)
    allow(eve, id, :start_date, :yes_or_no)
    allow(eve, id, :pay, :yes_or_no)
    change_eves_facts(clerk, usual_facts())
    expect canceled_topics(eve, id).is_empty()
    change_eves_facts(clerk, facts)
    change_eves_facts(clerk, usual_facts())
    expect canceled_topics(eve, id) == [topic]
  })
}

test "a choice of silence stands through a change" {
  play(() => {
    Cast { clerk, eve, id, .. } = asked_about_eve()
    allow(eve, id, :pay, :nothing)
    change_eves_facts(clerk, with_pay("90,000"))
    expect canceled_topics(eve, id).is_empty()
  })
}

test "an answer can't be allowed from a preview of the old facts" {
  play(() => {
    Cast { clerk, eve, id, .. } = asked_about_eve()
    stale = Server.consent.choose(Seen.of(preview_of(eve, id, :pay)), :yes_or_no)
    change_eves_facts(clerk, with_pay("60,000"))
    expect eve.send(stale) fails e and e.message.contains("changed since you saw it")
  })
}

test "a clerk can't edit or remove their own record, and neither can anyone from an old screen" {
  play(() => {
    admin = signed_in("admin")
    eve = hired(admin, "eve")
    Folder { id, details, .. } = admin.send(Server.employees.one(id_of(admin, "eve")))
    raising = Server.employees.update(id, Edit.of(details, Details {
      ..details,
      facts: with_pay("99,000"),
    }))

    removing = Server.employees.remove(id, Seen.of(details))

    admin.send(Server.people.set_role(id, :clerk))
    expect eve.send(raising) fails e and e.message.contains("another clerk")
    expect eve.send(removing) fails e and e.message.contains("another clerk")

    change_eves_facts(admin, with_pay("85,000"))
    expect admin.send(raising) fails e and e.code == "changed_elsewhere"
    expect admin.send(removing) fails e and e.code == "changed_elsewhere"
  })
}

test "a record that's removed and added again brings back no consent" {
  play(() => {
    Cast { clerk, eve, id, .. } = asked_about_eve()
    allow(eve, id, :pay, :exact)
    remove_eves_record(clerk)
    expect eve.send(Server.consent.overview()) fails e and e.kind is :not_found
    _ = clerk.send(adding_eves_record(facts: with_pay("90,000")))
    expect preview_of(eve, id, :pay).decision is none
  })
}

test "a clerk is warned of the consent that a change will cancel" with test_tabs {
  play(() => {
    Cast { clerk, eve, id, .. } = ready_for_release()
    tab = clerk.open_tab("/employees")
    tab.click("eve")
    expect tab.value("Pay per year") == "$84,000" and tab.is_visible("Ready to release")
    tab.type("Start date", "2020-01-01")
    expect tab.count(css(".alert")) == 0
    tab.type("Pay per year", "90000")
    expect tab.has_text(css(".alert"), "cancels their consent to 1 answer,")
    tab.click("Save")
    expect tab.is_visible("With the employee") and canceled_topics(eve, id) == [:pay]
  })
}

test "a released answer isn't at stake, and outlasts its record" with test_tabs {
  play(() => {
    Cast { clerk, id, .. } = ready_for_release()
    clerk.send(releasing(clerk, id))
    tab = clerk.open_tab("/employees/{id_of(clerk, "eve")}")
    tab.type("Pay per year", "90000")
    expect tab.count(css(".alert")) == 0
    tab.click("Save")

    tab.click("Remove the record")
    tab.click("Remove")
    expect tab.is_visible("There are no records yet.")
    tab.visit("/desk/{id}")
    expect tab.texts(css(".lines dd")) == ["Site Engineer", "No answer", "Yes"]
  })
}

// ## The start date

const too_early = "The start date can't be before 1900."

// The page stops a year of two digits by itself.
const refused_starts: List<(Text, Text)> = [
  ("0021-06-14", "Enter the year in full."),
  ("1899-12-31", too_early),
]

test "the server refuses a start date before 1900, even if the page doesn't" {
  facts = starting_on(each("0021-06-14", "1899-12-31"))
  play(() => {
    clerk = signed_in("admin")
    expect clerk.send(Server.employees.add("Eve", address("eve"), facts)) fails e
      and e.message == too_early
    _ = hired(clerk, "eve")
    expect change_eves_facts(clerk, facts) fails e and e.message == too_early
  })
}

test "a new record's start date can't be before 1900, and the form says so" with test_tabs {
  play(() => {
    tab = signed_in("admin").open_tab("/employees")
    tab.click("Add an employee")
    tab.type("Full name", "Eve Marsh")
    tab.type("Email", "eve@example.com")
    tab.type("Job title", "Site Engineer")
    tab.type("Pay per year", "84,000")
    for (first_day, reason) in refused_starts {
      tab.type("Start date", first_day)
      tab.click("Add")
      expect tab.texts(css(".field-error")) == [reason]
    }

    tab.type("Start date", "1900-01-01")
    tab.click("Add")
    tab.click("Eve Marsh")
    expect tab.value("Start date") == "1900-01-01"
  })
}

test "a start date can't be changed to one before 1900, and the form says so" with test_tabs {
  play(() => {
    clerk = signed_in("admin")
    eve = hired(clerk, "eve")
    tab = clerk.open_tab("/employees/{id_of(clerk, "eve")}")
    for (first_day, reason) in refused_starts {
      tab.type("Start date", first_day)
      tab.click("Save")
      expect tab.texts(css(".field-error")) == [reason]
      expect eve.send(Server.consent.overview()).facts == usual_facts()
    }

    tab.type("Start date", "1900-01-01")
    tab.click("Save")
    expect eve.send(Server.consent.overview()).facts == starting_on("1900-01-01")
  })
}

// ## The end date

const out_of_order = "The end date can't be before the start date."

test "a clerk sets, changes and clears an end date, which is never before the start"
    with test_tabs {
  play(() => {
    clerk = signed_in("admin")
    eve = hired(clerk, "eve")
    tab = clerk.open_tab("/employees/{id_of(clerk, "eve")}")
    tab.type("End date", "2021-06-13")
    tab.click("Save")
    expect tab.is_visible(out_of_order)
      and eve.send(Server.consent.overview()).facts == usual_facts()

    for last_day in ["2027-06-30", "2021-06-14"] {
      tab.type("End date", last_day)
      tab.click("Save")
      expect eve.send(Server.consent.overview()).facts == ending_on(last_day)
    }

    tab.reload()
    expect tab.value("End date") == "2021-06-14"
    tab.type("Start date", "2021-06-15")
    tab.click("Save")
    expect tab.is_visible(out_of_order)
    expect eve.send(Server.consent.overview()).facts == ending_on("2021-06-14")

    tab.type("Start date", "2021-06-14")
    tab.type("End date", "")
    tab.click("Save")
    expect eve.send(Server.consent.overview()).facts == usual_facts()
  })
}

test "a new record can have an end date, but not one before its start" with test_tabs {
  play(() => {
    tab = signed_in("admin").open_tab("/employees")
    tab.click("Add an employee")
    tab.type("Full name", "Eve Marsh")
    tab.type("Email", "eve@example.com")
    tab.type("Job title", "Site Engineer")
    tab.type("Start date", "2021-06-14")
    tab.type("Pay per year", "84,000")
    tab.type("End date", "2021-06-13")
    tab.click("Add")
    expect tab.has_text(css("dialog"), out_of_order)
    tab.type("End date", "2027-06-30")
    tab.click("Add")
    tab.click("Eve Marsh")
    expect tab.value("End date") == "2027-06-30"
  })
}

test "the server refuses an end date before the start, even if the page doesn't" {
  play(() => {
    clerk = signed_in("admin")
    var call = clerk.new_call(Server.employees.add("Eve", address("eve"), ending_on("2027-06-30")))
    call.body = call.body.replace("2027-06-30", "2021-06-13")
    reply = call.send()
    expect reply.status() == 400 and reply.contains(out_of_order)
    expect clerk.send(Server.employees.list()).is_empty()
  })
}

test "a clerk can't set or clear their own end date" {
  (saved, wanted) =
    each((usual_facts(), ending_on("2027-06-30")), (ending_on("2021-06-14"), usual_facts()))
  play(() => {
    admin = signed_in("admin")
    eve = hired(admin, "eve")
    admin.send(Server.people.set_role(id_of(admin, "eve"), :clerk))
    change_eves_facts(admin, saved)
    expect change_eves_facts(eve, wanted) fails e and e.message.contains("another clerk")
  })
}
