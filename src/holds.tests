import test_tabs { css }
import server/scenarios { becomes_true, wait }
import ./asking
import ./consent
import ./desk
import ./helpers {
  Cast, allow, ask_about, change_eves_facts, disable, enable, hired, id_of, pay_allowed, releasing,
  signed_in, told, turning_down, with_pay, words_told,
}
import ./main { play }
import ./people
import ./racing { each_start }

with scenarios

test "pay isn't released while the employee is disabled, and the sender sees no difference" {
  play(() => {
    Cast { clerk, lou, id, .. } = pay_allowed()
    from_old_screen = releasing(clerk, id)
    before = (lou.send(Server.asking.list()), lou.send(Server.asking.one(id)))
    disable(clerk, "eve")
    expect clerk.send(from_old_screen) fails e and e.message.contains("changed since you saw it")
    expect clerk.send(releasing(clerk, id)) fails e and e.message.contains("on hold")
    expect clerk.send(Server.desk.sent_letter(id)) is none
    expect (lou.send(Server.asking.list()), lou.send(Server.asking.one(id))) == before

    _ = enable(clerk, "eve")
    clerk.send(releasing(clerk, id))
    expect words_told(lou, id) == ["$84,000 a year"]
  })
}

test "pay isn't released while the sender is disabled, and the employee can take it back" {
  play(() => {
    Cast { clerk, eve, id, .. } = pay_allowed()
    disable(clerk, "lou")
    expect clerk.send(releasing(clerk, id)) fails e and e.message.contains("on hold")

    expect eve.send(Server.consent.overview()).requests.map(it => it.id) == [id]
    allow(eve, id, :pay, :nothing)
    expect clerk.send(releasing(clerk, id)) fails e and e.message.contains("on hold")

    lou = enable(clerk, "lou")
    clerk.send(releasing(clerk, id))
    expect words_told(lou, id) == ["No answer"]
  })
}

test "a hold lasts until both accounts are enabled, and a clerk can still turn it down" {
  play(() => {
    Cast { clerk, id, .. } = pay_allowed()
    disable(clerk, "eve")
    disable(clerk, "lou")
    lou = enable(clerk, "lou")
    expect clerk.send(releasing(clerk, id)) fails e and e.message.contains("on hold")
    clerk.send(turning_down(clerk, id))
    expect words_told(lou, id) == ["No answer"]
  })
}

test "a change to a fact cancels consent during a hold" {
  play(() => {
    Cast { clerk, lou, id, .. } = pay_allowed()
    disable(clerk, "eve")
    change_eves_facts(clerk, with_pay("85,000"))
    eve = enable(clerk, "eve")
    expect clerk.send(Server.desk.one(id)).stage is :with_employee
    expect clerk.send(releasing(clerk, id)) fails e and e.message.contains("hasn't chosen")

    allow(eve, id, :pay, :exact)
    clerk.send(releasing(clerk, id))
    expect words_told(lou, id) == ["$85,000 a year"]
  })
}

test "a request that's on hold can be withdrawn, and expires on its date" {
  play(() => {
    Cast { clerk, lou, id, .. } = pay_allowed()
    disable(clerk, "eve")
    lou.send(Server.asking.withdraw(id))
    second = ask_about(lou, "eve")
    wait(719h)
    expect signed_in("admin").send(Server.desk.queue()).map(it => it.id) == [second]
    wait(1h)
    expect signed_in("admin").send(Server.desk.queue()).is_empty()
    expect signed_in("lou").send(Server.asking.list()).map(it => it.status)
      == [:expired, :withdrawn]
  })
}

test "a release that races the disabling of both parties goes through only if it's first" {
  starting = each_start()
  play(() => {
    Cast { clerk, id, .. } = pay_allowed()
    racing = [
      releasing(clerk, id),
      Server.people.set_disabled(id_of(clerk, "eve"), true),
      Server.people.set_disabled(id_of(clerk, "lou"), true),
    ]
    won = starting.race(i => clerk.post_call(racing[i]))
    expect won[1] and won[2]
    if starting.is_in_turn() { expect won[0] == (starting.turns[0] == 0) }
    expect (clerk.send(Server.desk.sent_letter(id)) is not none) == won[0]
  })
}

// ## Through the page

test "a screen that's already open comes to say whose account is disabled" with test_tabs {
  of_eve: Text =
    "eve's account is disabled. They're the employee, so this is on hold until they're enabled."
  of_lou: Text =
    "lou's account is disabled. They're the sender, so this is on hold until they're enabled."
  play(() => {
    Cast { clerk, id, .. } = pay_allowed()
    tab = clerk.open_tab("/desk/{id}")
    expect tab.texts(css("nav .badge")) == ["1"]
    disable(clerk, "lou")
    expect becomes_true(15s, () => tab.texts(css(".alert")) == [of_lou])
    disable(clerk, "eve")
    expect becomes_true(15s, () => tab.texts(css(".alert")) == [of_lou, of_eve])
    lou = enable(clerk, "lou")
    expect becomes_true(15s, () => tab.texts(css(".alert")) == [of_eve])
    expect tab.texts(css(".badge")) == ["On hold"] and tab.is_disabled("Release the response")

    // As after any change under their eyes, the clerk's first press is stopped.
    wait(5s)
    tab.click("Turn it down")
    tab.click("Send no answers")
    expect tab.screen().contains("has changed since") and told(lou, id) is none
    tab.click("Turn it down")
    tab.click("Send no answers")
    lous_tab = lou.open_tab("/requests/{id}")
    expect lous_tab.texts(css(".lines dd")) == ["No answer"]
    expect not lous_tab.screen().contains("disabled") and not lous_tab.screen().contains("hold")
  })
}

test "the desk lists a held request only under On hold, whatever else it waits for" with test_tabs {
  (name, tabs, held, ready) = each<(Text, List<Text>, List<Text>, List<Text>)>(
    (
      "eve",
      ["Ready to release (0)", "With the employee (1)", "No record (1)", "On hold (1)"],
      ["eve"],
      [],
    ),
    (
      "fay",
      ["Ready to release (1)", "With the employee (0)", "No record (1)", "On hold (1)"],
      ["fay"],
      ["1"],
    ),
    (
      "lou",
      ["Ready to release (0)", "With the employee (0)", "No record (0)", "On hold (3)"],
      ["eve", "fay", "zed"],
      [],
    ),
  )
  play(() => {
    Cast { clerk, lou, .. } = pay_allowed()
    _ = hired(clerk, "fay")
    for other in ["fay", "zed"] {
      wait(1s)
      _ = ask_about(lou, other)
    }

    disable(clerk, name)
    tab = clerk.open_tab("/desk")
    expect tab.texts(css("[role=tab]")) == tabs and tab.texts(css("nav .badge")) == ready
    tab.click(tabs[3])
    expect tab.texts(css(".row-link")) == held
  })
}
