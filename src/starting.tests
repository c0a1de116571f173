// New hires, whose start date is still to come.
import test_tabs { css }
import server/scenarios { checkpoint, wait }
import ../share/facts { starting_on }
import ./asking
import ./desk
import ./helpers {
  Cast, allow, asked_about_eve, change_eves_facts, disable, new_hire_asked, releasing, signed_in,
  title_and_pay, told, turning_down, wait_until, words_told,
}
import ./main { play }
import ./navigation
import ./request { Status }

with scenarios

test "a new hire's pay waits for their first day, and the sender sees no difference" {
  play(() => {
    Cast { id, .. } = new_hire_asked([:pay])
    wait_until("2027-03-09T23:59")
    (clerk, lou) = (signed_in("admin"), signed_in("lou"))
    expect clerk.send(releasing(clerk, id)) fails e and e.message.contains("hasn't started")
    expect clerk.send(Server.desk.one(id)).stage is :with_employee
    expect clerk.send(Server.navigation.waiting()).to_release == 0
    before = (lou.send(Server.asking.list()), lou.send(Server.asking.one(id)))
    expect before.1.status is :open and told(lou, id) is none

    wait_until("2027-03-10T00:00")
    expect clerk.send(Server.navigation.waiting()).to_release == 1
    expect (lou.send(Server.asking.list()), lou.send(Server.asking.one(id))) == before
    clerk.send(releasing(clerk, id))
    expect words_told(lou, id) == ["Yes"]
  })
}

test "a new hire's response goes at once if it gives their exact start date, or says nothing" {
  is_silent = each(false, true)
  play(() => {
    Cast { clerk, eve, lou, id } = new_hire_asked([:start_date, :pay])
    expect clerk.send(releasing(clerk, id)) fails e and e.message.contains("hasn't started")

    allow(eve, id, :start_date, if is_silent { :nothing } else { :exact })
    if is_silent { allow(eve, id, :pay, :nothing) }
    clerk.send(releasing(clerk, id))
    expect words_told(lou, id)
      == if is_silent { ["No answer", "No answer"] } else { ["Yes: March 10, 2027", "Yes"] }
  })
}

test "a release from an old screen is refused once the start date has been put off" {
  play(() => {
    Cast { clerk, id, .. } = new_hire_asked([each(:title, :pay, :end_date)])
    change_eves_facts(clerk, starting_on("2027-03-01"))
    from_old_screen = releasing(clerk, id)
    change_eves_facts(clerk, starting_on("2027-03-02"))
    expect clerk.send(from_old_screen) fails e and e.message.contains("changed since you saw it")
    expect clerk.send(releasing(clerk, id)) fails e and e.message.contains("hasn't started")
  })
}

test "a request that waits for a start date can be turned down or withdrawn, or expire" {
  ending = each<Status>(:released, :withdrawn, :expired)
  play(() => {
    Cast { clerk, lou, id, .. } = new_hire_asked([:pay])
    change_eves_facts(clerk, starting_on("2030-01-01"))
    match ending {
      :released => clerk.send(turning_down(clerk, id))
      :withdrawn => lou.send(Server.asking.withdraw(id))
      else => wait(720h)
    }

    expect signed_in("lou").send(Server.asking.one(id)).status == ending
    expect words_told(signed_in("lou"), id)
      == if ending is :released { some(["No answer"]) } else { none }
  })
}

// ## Through the page

test "the employee's screen and the clerk's say why a response waits, until the first day"
    with test_tabs {
  play(() => {
    Cast { id, .. } = new_hire_asked([:pay])
    wait_until("2027-03-09T23:59")
    (clerk, alert) = (signed_in("admin"), css(".alert"))
    (desk, case) = (clerk.open_tab("/desk"), clerk.open_tab("/desk/{id}"))
    eves = signed_in("eve").open_tab("/about-me/{id}")
    lous = signed_in("lou").open_tab("/requests/{id}")
    expect desk.is_visible("Ready to release (0)") and desk.is_visible("With the employee (1)")
    expect case.texts(alert) == [
      "eve doesn't start until March 10, 2027. Before then, an answer about their job title, pay or end date can be released only with their exact start date, and this response doesn't give it.",
    ]
    expect case.is_disabled("Release the response") and not case.is_disabled("Turn it down")
    expect not case.screen().contains("once they've chosen")
    expect eves.texts(alert) == [
      "You don't start until March 10, 2027. Before then, an answer about your job title, pay or end date can be released only with your exact start date. They didn't ask for that, so this waits until you start.",
    ]
    expect eves.is_visible("Waiting until you start") and lous.is_visible("Waiting")
    shown_to_lou = lous.screen()

    wait_until("2027-03-10T00:01")
    expect desk.is_visible("Ready to release (1)") and lous.screen() == shown_to_lou
    expect case.count(alert) == 0 and not case.is_disabled("Release the response")
    expect eves.is_visible("With the clerk") and eves.has_text(alert, "That's all we need")
  })
}

test "a new hire who was asked for their start date is told that allowing it ends the wait"
    with test_tabs {
  play(() => {
    Cast { eve, id, .. } = new_hire_asked([:start_date, :pay])
    tab = eve.open_tab("/about-me/{id}")
    expect tab.has_text(
      css(".alert"),
      "exact start date. Allow that, or this waits until you start.",
    )
    tab.click("Start date: Allow exact value")
    expect tab.is_visible("With the clerk") and tab.has_text(css(".alert"), "That's all we need")
  })
}

test "a new hire's wait brings them no mail, even after a reminder, and isn't in their count"
    with test_tabs {
  play(() => {
    Cast { id, .. } = new_hire_asked([:pay])
    wait(1m)
    since = checkpoint()
    wait_until("2027-03-05T09:00")
    tab = signed_in("lou").open_tab("/requests/{id}")
    tab.click("Send a reminder")
    expect tab.is_visible("Reminded on Mar 5, 2027")
    expect signed_in("eve").send(Server.navigation.waiting()).to_choose == 0

    wait_until("2027-03-11T23:59")
    expect since.outgoing_calls("MAIL").is_empty()
  })
}

test "a hold comes before a new hire's wait at the desk, and the employee sees only the wait"
    with test_tabs {
  play(() => {
    Cast { clerk, eve, id, .. } = new_hire_asked([:pay])
    disable(clerk, "lou")
    tab = clerk.open_tab("/desk")
    expect tab.texts(css("[role=tab]"))
      == ["Ready to release (0)", "With the employee (0)", "No record (0)", "On hold (1)"]

    tab.visit("/desk/{id}")
    expect tab.texts(css(".alert")).map(alert => Text(alert.cut('.').0))
      == ["lou's account is disabled", "eve doesn't start until March 10, 2027"]
    expect clerk.send(releasing(clerk, id)) fails e
      and e.message == "This request is on hold while an account is disabled."
    expect eve.open_tab("/about-me").texts(css(".tiles .badge")) == ["Waiting until you start"]
  })
}

test "a new hire who has an answer left is told of both that and the wait, and so is the clerk"
    with test_tabs {
  play(() => {
    Cast { clerk, eve, id, .. } =
      asked_about_eve(form: title_and_pay(), facts: starting_on("2027-03-10"))
    allow(eve, id, :pay, :exact)
    (eves, case) = (eve.open_tab("/about-me/{id}"), clerk.open_tab("/desk/{id}"))
    expect eves.is_visible("1 answer to choose") and eves.texts(css("nav .badge")) == ["1"]
    expect eves.has_text(css(".alert"), "You don't start until March 10, 2027.")
    expect case.has_text(css(".alert"), "eve doesn't start until March 10, 2027.")
    expect case.is_visible("You can release this once they've chosen every answer.")
    expect clerk.send(releasing(clerk, id)) fails e
      and e.message == "The employee hasn't chosen every answer yet."
  })
}
