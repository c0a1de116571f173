import test_tabs { css }
import server/scenarios { checkpoint, kill, start, wait }
import ../share/answers { Answer }
import ../share/facts { Name, Topic, ending_on, usual_facts }
import ./asking { RequestForm }
import ./consent
import ./employees
import ./helpers {
  Cast, address, all_four, allow, ask_about, asked_about_eve, change_eves_facts,
  changing_eves_facts, disable, form_about, hired, id_of, invited, joined, preview_of,
  ready_for_release, releasing, signed_in, told, turning_down, with_pay,
}
import ./main { play }
import ./people
import ./racing { each_start }

with scenarios

fn allowed_answers() -> List<Answer> {
  [Answer { value: "Site Engineer" }, Answer {}, Answer { is_met: true }]
}

test "an outsider gets just what was allowed, once it's released, and that copy lasts" {
  play(() => {
    Cast { clerk, eve, lou, id } = ready_for_release()
    expect told(lou, id) is none
    clerk.send(releasing(clerk, id))

    change_eves_facts(clerk, with_pay("30,000"))
    expect allow(eve, id, :pay, :exact) fails e and e.message.contains("already been released")
    expect lou.send(Server.asking.withdraw(id)) fails e
      and e.message.contains("already been released")
    expect clerk.send(turning_down(clerk, id)) fails e
      and e.message.contains("already been released")
    kill()
    start([])
    expect told(lou, id) == allowed_answers()
    expect eve.send(Server.consent.review(id)).letter == lou.send(Server.asking.one(id)).letter
  })
}

test "consent to one request isn't consent to the next" {
  play(() => {
    Cast { clerk, lou, id, .. } = ready_for_release()
    clerk.send(releasing(clerk, id))
    expect clerk.send(releasing(clerk, ask_about(lou, "eve"))) fails e
      and e.message.contains("hasn't chosen every answer")
  })
}

test "after a change to the facts, nothing is released until the employee chooses again" {
  play(() => {
    Cast { clerk, eve, lou, id } = ready_for_release()
    from_old_screen = releasing(clerk, id)
    change_eves_facts(clerk, with_pay("83,999.99"))
    expect clerk.send(from_old_screen) fails e and e.message.contains("changed since you saw it")
    expect clerk.send(releasing(clerk, id)) fails e
      and e.message.contains("hasn't chosen every answer")

    allow(eve, id, :pay, :yes_or_no)
    clerk.send(releasing(clerk, id))
    expect told(lou, id)?.last() == Answer { is_met: false }
  })
}

test "a request that's turned down tells nothing, even what was allowed" {
  play(() => {
    Cast { clerk, lou, id, .. } = ready_for_release()
    for asked in [id, ask_about(lou, "nobody")] {
      clerk.send(turning_down(clerk, asked))
      expect told(lou, asked) == List.filled(3, Answer {})
    }
  })
}

test "nothing is released for a request that was withdrawn or has expired" {
  is_withdrawn = each(true, false)
  play(() => {
    Cast { clerk, lou, id, .. } = ready_for_release()
    late = releasing(clerk, id)
    if is_withdrawn { lou.send(Server.asking.withdraw(id)) } else { wait(720h) }
    expect signed_in("admin").send(late) fails e
      and e.message.contains(if is_withdrawn { "withdrawn" } else { "expired" })
    expect signed_in("admin").send(Server.desk.queue()).is_empty()
  })
}

test "neither the employee nor the outsider can release, even if they become a clerk" {
  name = each("eve", "lou")
  play(() => {
    Cast { clerk, id, .. } = ready_for_release()
    party = signed_in(name)
    expect party.send(releasing(clerk, id)) fails e and e.kind is :forbidden
    clerk.send(Server.people.set_role(id_of(clerk, name), :clerk))
    expect party.send(releasing(party, id)) fails e and e.message.contains("another clerk")
    expect party.send(turning_down(party, id)) fails e and e.message.contains("another clerk")
  })
}

test "a clerk who has no record can't turn down a request about themselves" {
  play(() => {
    (clerk, lou) = (signed_in("admin"), joined("lou"))
    expect clerk.send(turning_down(clerk, ask_about(lou, "admin"))) fails e
      and e.message.contains("another clerk")
  })
}

test "that clerk is told why in place of the buttons, and another can turn it down" with test_tabs {
  play(() => {
    (lou, (cal, _)) = (joined("lou"), invited("cal", :clerk))
    id = ask_about(lou, "admin")
    tab = signed_in("admin").open_tab("/desk/{id}")
    expect tab.texts(css(".alert"))
      == ["This request is about you, so another clerk has to answer it."]
    expect tab.count(css("aside button")) == 0 and not tab.screen().contains("turn it down")

    cals = cal.open_tab("/desk/{id}")
    cals.click("Turn it down")
    cals.click("Send no answers")
    expect told(lou, id) == List.filled(3, Answer {})
  })
}

test "a name that reads the same as the record's brings no warning" {
  typed: Name = each("Eve O\u{2019}Neil", "Eve\u{a0}O'Neil", "eve  o'neil", "EVE O´NEİL")
  play(() => {
    clerk = signed_in("admin")
    _ = clerk.send(Server.employees.add("Eve O'Neil", address("eve"), usual_facts()))
    asking = Server.asking.ask(RequestForm { ..form_about("eve"), employee_name: typed })
    expect clerk.send(Server.desk.one(joined("lou").send(asking))).employee?.has_same_name == true
  })
}

// The proofs end at the export. Both mutations refuse a case that differs in any way from what
// `case_for` gives, so this covers the rest of the way to the page and back.
test "the case that a clerk is sent is just the one that a release is proved to accept" {
  (has_left, disabled) = (each(false, true), each<Text?>(none, "eve", "lou"))
  play(() => {
    facts = if has_left { ending_on("2027-02-28") } else { usual_facts() }
    Cast { clerk, eve, id, .. } = asked_about_eve(form: all_four(), facts: facts)
    for topic in Topic.all { allow(eve, id, topic, :exact) }
    if disabled is some(name) { disable(clerk, name) }

    case = clerk.send(Server.desk.one(id))
    expect clerk.send(Server.desk.queue()) == [case]
    expect clerk.send(Server.desk.about(id_of(clerk, "eve"))) == [case]
    altered = Seen.of(Case { ..case, employee: none })
    expect clerk.send(Server.desk.release(altered)) fails e and e.code == "changed_elsewhere"

    seen = Seen.of(case)
    clerk.send(
      if disabled is none { Server.desk.release(seen) } else { Server.desk.turn_down(seen) }
    )
  })
}

// ## At the same time

test "of a release, a refusal and a withdrawal that race, exactly one takes effect" {
  starting = each_start()
  play(() => {
    Cast { clerk, lou, id, .. } = ready_for_release()
    callers = [copy clerk, invited("cal", :clerk).0, copy lou]
    racing = [releasing(clerk, id), turning_down(clerk, id), Server.asking.withdraw(id)]
    won = starting.race(i => callers[i].post_call(racing[i]))
    expect won.count(it => it) == 1
    if starting.is_in_turn() { expect won.find(true) == starting.turns.find(0) }

    results: List<List<Answer>?> = [allowed_answers(), List.filled(3, Answer {}), none]
    expect told(lou, id) == results[won.find(true) else panic("one of them won")]
  })
}

test "a release that races a pay cut or a change of mind sends what was allowed, or nothing" {
  starting = each_start()
  play(() => {
    Cast { clerk, eve, lou, id } = ready_for_release()
    pay_cut = changing_eves_facts(clerk, with_pay("10,000"))
    (release, title) = (releasing(clerk, id), Seen.of(preview_of(eve, id, :title)))
    won = starting.race(i => match i {
      0 => clerk.post_call(release)
      1 => eve.post_call(Server.consent.choose(title, :nothing))
      else => clerk.post_call(pay_cut)
    })

    (is_released, is_taken_back, is_cut) = (won[0], won[1], won[2])
    expect is_cut and is_released != is_taken_back
    if starting.is_in_turn() { expect is_released == (starting.turns[0] == 0) }
    expect told(lou, id) == if is_released { some(allowed_answers()) } else { none }
  })
}

test "a release is saved whole and once, even if the server crashes or its disk fails" {
  play(() => {
    Cast { clerk, lou, id, .. } = ready_for_release()
    (same_call, release) = (clerk.with_header("idempotency-key", "k1"), releasing(clerk, id))
    _ = simulate(() => same_call.post_call(release))
    same_call.send(release)
    expect told(lou, id) == allowed_answers()
  })
}

// ## Through the page

test "the desk sorts requests by what they wait for, and a clerk releases one" with test_tabs {
  play(() => {
    Cast { clerk, lou, id, .. } = ready_for_release()
    allow(hired(clerk, "fay"), ask_about(lou, "fay"), :pay, :exact)
    for stranger in ["zed", "abe"] {
      _ = ask_about(lou, stranger)
      wait(1s)
    }

    lou.send(Server.asking.withdraw(ask_about(lou, "gus")))

    tab = clerk.open_tab("/desk")
    tab.click("No record (2)")
    expect tab.texts(css(".row-link")) == ["zed", "abe"]
    tab.click("With the employee (1)")
    tab.click("fay")
    expect tab.is_disabled("Release the response")

    tab.visit("/desk")
    tab.click("eve")
    expect tab.texts(css(".lines dd")) == ["Site Engineer", "No answer", "Yes"]
    expect tab.count(css(".alert")) == 0
    tab.set_network(each(:ok, :lost_reply(1)))
    tab.click("Release the response")
    tab.click("Release")
    wait(45s)
    expect tab.is_visible("Print") and told(lou, id) == allowed_answers()
    tab.visit("/desk")
    expect tab.is_visible("Ready to release (0)") and tab.is_visible("There's nothing to release.")
  })
}

test "on a phone, the desk's tabs are all in view and in one row" with test_tabs {
  play(() => {
    tab = ready_for_release().clerk.open_tab("/desk")
    for width in [320, 390, 500, 800] {
      tab.resize(width, 800)
      boxes = tab.bounding_boxes(css("[role=tab]"))
      expect boxes.size == 4 and not tab.overflows_horizontally(css("[role=tablist]"))
      expect boxes.all(box => box.y == boxes[0].y and box.height == boxes[0].height)
    }
  })
}

test "a clerk is warned of a name that doesn't match, and turns the request down" with test_tabs {
  play(() => {
    Cast { clerk, lou, .. } = asked_about_eve()
    _ = hired(clerk, "fay")
    id = lou.send(Server.asking.ask(RequestForm { ..form_about("fay"), employee_name: "Mal" }))
    tab = clerk.open_tab("/desk/{id}")
    expect tab.has_text(css(".alert"), "They asked about Mal, but that address belongs to fay.")
    tab.click("Turn it down")
    tab.click("Send no answers")
    expect tab.texts(css(".lines dd")) == ["No answer", "No answer", "No answer"]
  })
}

test "a slow release is refused if the employee changes their mind first" with test_tabs {
  play(() => {
    Cast { clerk, eve, lou, id } = ready_for_release()
    tab = clerk.open_tab("/desk/{id}")
    tab.click("Release the response")
    tab.set_network(:late_request(2s))
    tab.click("Release")
    allow(eve, id, :title, :nothing)
    wait(10s)
    expect tab.screen().contains("changed since you saw it") and told(lou, id) is none
  })
}

test "every list marks a request that expired or was withdrawn, and its screens say so"
    with test_tabs {
  told_nothing = "This request closed without a response, so they were told nothing."
  play(() => {
    Cast { lou: sender, id: withdrawn, .. } = asked_about_eve()
    sender.send(Server.asking.withdraw(withdrawn))
    wait(1s)
    expired = ask_about(sender, "eve")
    wait(720h)

    clerk = signed_in("admin")
    (lous, eves) = (signed_in("lou").open_tab("/requests"), signed_in("eve").open_tab("/about-me"))
    office = clerk.open_tab("/employees/{id_of(clerk, "eve")}")
    for tab in [lous, eves, office] {
      expect tab.texts(css("main .badge")) == ["Expired", "Withdrawn"]
    }

    for id in [expired, withdrawn] {
      lous.visit("/requests/{id}")
      eves.visit("/about-me/{id}")
      office.visit("/desk/{id}")
      expect lous.is_visible("This request closed without a response. You can ask again.")
      expect eves.is_visible(told_nothing) and office.is_visible(told_nothing)
    }
  })
}

test "a clerk's desk counts their own response as ready, but they can't answer it or edit the facts"
    with test_tabs {
  play(() => {
    Cast { clerk, eve, id, .. } = ready_for_release()
    clerk.send(Server.people.set_role(id_of(clerk, "eve"), :clerk))
    tab = eve.open_tab("/desk")
    expect tab.is_visible("Ready to release (1)") and tab.texts(css("nav .badge")) == ["1"]

    tab.visit("/desk/{id}")
    expect tab.is_visible("This request is about you, so another clerk has to answer it.")
    expect tab.count(css("main button")) == 0

    tab.visit("/employees/{id_of(clerk, "eve")}")
    expect tab.count(css("main input")) == 5 and tab.count(css("main input[readonly]")) == 5
    expect tab.is_visible("Your own record has to be kept by another clerk.")
    expect tab.count(css("main button")) == 0
  })
}

test "a new name on the record cancels nothing, but stops a release from an old screen"
    with test_tabs {
  play(() => {
    Cast { clerk, lou, id, .. } = ready_for_release()
    wait(1m)
    (from_old_screen, since) = (releasing(clerk, id), checkpoint())
    tab = clerk.open_tab("/employees/{id_of(clerk, "eve")}")
    tab.type("Full name", "Eve Stone")
    tab.click("Save")
    wait(1m)
    expect since.outgoing_calls("MAIL").is_empty()
    expect clerk.send(from_old_screen) fails e and e.message.contains("changed since you saw it")

    tab.visit("/desk/{id}")
    expect tab.has_text(
      css(".alert"),
      "They asked about eve, but that address belongs to Eve Stone.",
    )
    tab.click("Release the response")
    tab.click("Release")
    expect told(lou, id) == allowed_answers()
    expect lou.open_tab("/requests/{id}").is_visible("eve (eve@example.com)")
  })
}
