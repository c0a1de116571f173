import test_tabs { css }
import time { Date }
import server/scenarios { becomes_true, wait }
import ../share/facts { day, ending_on, usual_facts }
import ./asking { RequestForm }
import ./desk
import ./helpers {
  Cast, allow, ask_about, asked_about_eve, change_eves_facts, changing_eves_facts, disable, enable,
  form_about, hired, id_of, joined, preview_of, ready_for_release, releasing, signed_in,
  turning_down, with_pay,
}
import ./main { play }
import ./navigation
import ./racing { each_start }

with scenarios

test "an employee previews what each choice would tell" {
  play(() => {
    Cast { eve, id, .. } = asked_about_eve()
    expect preview_of(eve, id, :pay).options == [
      Option { choice: :exact, answer: Answer { value: "$84,000 a year", is_met: true } },
      Option { choice: :yes_or_no, answer: Answer { is_met: true } },
      Option { choice: :nothing, answer: Answer {} },
    ]
    expect allow(eve, id, :title, :yes_or_no) fails e and e.message.contains("named no minimum")
  })
}

test "nobody else can preview or choose, whether a clerk, a colleague or the outsider" {
  play(() => {
    Cast { clerk, eve, lou, id } = asked_about_eve()
    choosing = Server.consent.choose(Seen.of(preview_of(eve, id, :pay)), :exact)
    for other in [hired(clerk, "fay"), clerk, lou] {
      expect other.send(Server.consent.review(id)) fails e and e.kind is :not_found
      expect other.send(choosing) fails e and e.kind is :not_found
    }
  })
}

test "a choice that arrives late doesn't undo a newer one" {
  play(() => {
    Cast { eve, id, .. } = asked_about_eve()
    late = Server.consent.choose(Seen.of(preview_of(eve, id, :pay)), :exact)
    allow(eve, id, :pay, :yes_or_no)
    allow(eve, id, :pay, :nothing)
    expect eve.send(late) fails e and e.message.contains("changed since you saw it")
    expect preview_of(eve, id, :pay).decision?.choice == :nothing
  })
}

test "whichever of two presses from one screen arrives first, the one that tells less stands" {
  from_least_to_most = [Choice.nothing, Choice.yes_or_no, Choice.exact]
  (first, second) = (each(0..3), each(0..3))
  play(() => {
    Cast { eve, id, .. } = asked_about_eve()
    seen = Seen.of(preview_of(eve, id, :pay))
    eve.send(Server.consent.choose(seen, from_least_to_most[first]))
    reply = eve.post_call(Server.consent.choose(seen, from_least_to_most[second]))
    expect reply.status() == if second < first { 200 } else { 400 }
    expect preview_of(eve, id, :pay).decision?.choice == from_least_to_most[min(first, second)]
  })
}

test "a late press doesn't replace a canceled consent, even if the fact was changed back" {
  play(() => {
    Cast { clerk, eve, id, .. } = asked_about_eve()
    late = Server.consent.choose(Seen.of(preview_of(eve, id, :pay)), :yes_or_no)
    allow(eve, id, :pay, :exact)
    for pay in ["90,000", "84,000"] { change_eves_facts(clerk, with_pay(pay)) }
    expect eve.send(late) fails e and e.message.contains("changed since you saw it")
  })
}

test "nothing can be chosen once a request is withdrawn or has expired" {
  play(() => {
    Cast { eve, lou, id, .. } = asked_about_eve()
    lou.send(Server.asking.withdraw(id))
    expect allow(eve, id, :pay, :exact) fails e and e.message == "This request has been withdrawn."
    second = ask_about(lou, "eve")
    wait(720h)
    expect allow(signed_in("eve"), second, :pay, :exact) fails e
      and e.message == "This request has expired."
  })
}

type Chosen = not_yet | one_consent | one_silence | canceled_consent | everything
type Fate = open | withdrawn | expired | turned_down

test "a disabled sender's request is listed just if it has a response or a choice" {
  (chosen, fate) = (each(Chosen.all), each(Fate.all))
  play(() => {
    Cast { clerk, eve, lou, id } = asked_about_eve()
    match chosen {
      :not_yet => {}
      :one_consent | :canceled_consent => allow(eve, id, :pay, :exact)
      :one_silence => allow(eve, id, :title, :nothing)
      :everything => {
        for topic in form_about("eve").topics { allow(eve, id, topic, :exact) }
      }
    }

    if chosen is :canceled_consent { change_eves_facts(clerk, with_pay("90,000")) }
    match fate {
      :open => {}
      :withdrawn => lou.send(Server.asking.withdraw(id))
      :expired => wait(720h)
      :turned_down => clerk.send(turning_down(clerk, id))
    }

    // This sender shares Lou's mailbox, but isn't disabled.
    other = ask_about(joined("lou+a"), "eve")
    disable(signed_in("admin"), "lou")

    is_listed = chosen is not :not_yet or fate is :turned_down
    is_counted = is_listed and fate is :open and chosen is not :everything
    employee = signed_in("eve")
    listed = employee.send(Server.consent.overview()).requests.map(it => it.id)
    expect listed.has(other) and listed.has(id) == is_listed
    expect employee.send(Server.navigation.waiting()).to_choose == 1 + Int(is_counted)
    expect employee.send(Server.consent.review(id)).id == id
  })
}

test "a consent that races a change to its fact never stands, and no other choice is lost" {
  starting = each_start()
  play(() => {
    Cast { clerk, eve, id, .. } = asked_about_eve()
    raise = changing_eves_facts(clerk, with_pay("90,000"))
    (pay, title) = (Seen.of(preview_of(eve, id, :pay)), Seen.of(preview_of(eve, id, :title)))
    won = starting.race(i => match i {
      0 => eve.post_call(Server.consent.choose(pay, :yes_or_no))
      1 => clerk.post_call(raise)
      else => eve.post_call(Server.consent.choose(title, :exact))
    })

    expect won[1] and won[2]
    if starting.is_in_turn() { expect won[0] == (starting.turns[0] < starting.turns[1]) }
    expect preview_of(eve, id, :pay).decision?.is_canceled == if won[0] { some(true) } else { none }
    expect preview_of(eve, id, :title).decision?.is_canceled == false
    expect eve.send(Server.consent.overview()).facts == with_pay("90,000")
  })
}

// ## Through the page

test "an employee chooses each answer, and the outsider reads what the draft showed"
    with test_tabs {
  play(() => {
    Cast { clerk, eve, lou, id } = asked_about_eve()
    (tab, lous_tab) = (eve.open_tab("/about-me"), lou.open_tab("/requests/{id}"))
    expect tab.texts(css(".facts dd"))
      == ["Site Engineer", "June 14, 2021", "$84,000 a year", "Open-ended"]
    expect tab.is_visible("3 answers to choose")
      and tab.is_visible("Nobody has been told anything about you.")

    tab.click("Harbor Lettings: Lease of 12 Quay Street")
    expect tab.texts(css(".option .answer")) == [
      "Site Engineer",
      "No answer",
      "Yes: June 14, 2021",
      "Yes",
      "No answer",
      "Yes: $84,000 a year",
      "Yes",
      "No answer",
    ]
    tab.click("Pay: Allow exact value")
    expect tab.texts(css(".lines dd"))
      == ["Not chosen yet", "Not chosen yet", "Yes: $84,000 a year"]
    expect tab.is_visible("2 answers to choose")
    tab.click("Pay: Only yes or no")
    tab.click("Job title: Allow exact value")
    tab.click("Start date: Allow nothing")
    chosen: List<Text> = ["Site Engineer", "No answer", "Yes"]
    expect tab.texts(css(".lines dd")) == chosen and tab.is_visible("With the clerk")
    expect tab.texts(css("[aria-pressed=true] .answer")) == chosen
    expect not lous_tab.screen().contains("Site Engineer")

    clerk.send(releasing(clerk, id))
    expect becomes_true(15s, () => lous_tab.texts(css(".lines dd")) == chosen)
    expect lous_tab.has_text(css(".signature"), "Released by Admin on Mar 1, 2027")
    expect becomes_true(15s, () => tab.texts(css(".paper")) == lous_tab.texts(css(".paper")))
  })
}

test "an employee previews each answer about their end date, or about having none" with test_tabs {
  (facts, earliest_end, previews) = each<(Facts, Date?, List<Text>)>(
    (ending_on("2027-06-30"), day("2027-06-30"), ["Yes: June 30, 2027", "Yes", "No answer"]),
    (ending_on("2027-06-30"), day("2027-07-01"), ["No: June 30, 2027", "No", "No answer"]),
    (ending_on("2027-06-30"), none, ["June 30, 2027", "No answer"]),
    (usual_facts(), day("2027-06-30"), ["Yes: Open-ended", "Yes", "No answer"]),
    (usual_facts(), day("2027-07-01"), ["Yes: Open-ended", "Yes", "No answer"]),
    (usual_facts(), none, ["Open-ended", "No answer"]),
  )
  play(() => {
    clerk = signed_in("admin")
    eve = hired(clerk, "eve")
    change_eves_facts(clerk, facts)
    form = RequestForm { ..form_about("eve"), topics: [:end_date], earliest_end }
    tab = eve.open_tab("/about-me/{joined("lou").send(Server.asking.ask(form))}")
    expect tab.texts(css(".option .answer")) == previews
  })
}

test "an employee is shown that a change canceled their consent, and the new answer"
    with test_tabs {
  play(() => {
    Cast { clerk, eve, id, .. } = ready_for_release()
    change_eves_facts(clerk, with_pay("70,000"))
    tab = eve.open_tab("/about-me/{id}")
    expect tab.has_text(css(".alert"), "Your pay was changed after you chose")
    expect tab.texts(css("[aria-label=Pay] .answer")) == ["No: $70,000 a year", "No", "No answer"]
    expect tab.count(css("[aria-pressed=true]")) == 2 and tab.is_visible("1 answer to choose")
    expect tab.texts(css(".lines dd"))
      == ["Site Engineer", "No answer", "Canceled, to be chosen again"]
    tab.click("Pay: Only yes or no")
    expect tab.texts(css(".lines dd")) == ["Site Engineer", "No answer", "No"]
  })
}

test "a press is stopped if the answer has just changed under the employee's finger"
    with test_tabs {
  play(() => {
    Cast { clerk, eve, id, .. } = asked_about_eve()
    tab = eve.open_tab("/about-me/{id}")
    change_eves_facts(clerk, with_pay("70,000"))
    expect becomes_true(15s, () => tab.is_visible("No: $70,000 a year"))
    tab.click("Pay: Only yes or no")
    expect preview_of(eve, id, :pay).decision is none and tab.screen().contains("has changed since")
  })
}

test "a slip of the finger is taken back, even before the server has answered it" with test_tabs {
  (label, meant) = each(("Allow nothing", Choice.nothing), ("Only yes or no", Choice.yes_or_no))
  play(() => {
    Cast { eve, id, .. } = asked_about_eve()
    tab = eve.open_tab("/about-me/{id}")
    tab.set_network(each(:late_request(2s), :lost_reply(1), :lost_reply(5), :offline))
    tab.click("Pay: Allow exact value")
    wait(each(0ms, 300ms, 3s))
    tab.click("Pay: {label}")
    tab.set_network(:ok)
    wait(45s)
    expect preview_of(eve, id, :pay).decision?.choice == meant
  })
}

test "an employee is reminded of what this outsider, and no other, was told before" with test_tabs {
  play(() => {
    Cast { clerk, eve, lou, id } = ready_for_release()
    clerk.send(releasing(clerk, id))
    tab = eve.open_tab("/about-me/{ask_about(lou, "eve")}")
    expect tab.count(css(".earlier")) == 2
    expect tab.texts(css("[aria-label=Pay] .earlier"))
      == ["On Mar 1, 2027 they were told: Is their pay at least $7,000 a month, before tax? Yes"]

    tab.visit("/about-me/{ask_about(joined("mal"), "eve")}")
    expect tab.count(css(".question")) == 3 and tab.count(css(".earlier")) == 0
    tab.visit("/about-me")
    expect tab.texts(css(".tiles .badge"))
      == ["3 answers to choose", "3 answers to choose", "Released"]
  })
}

test "the employee and the clerk are warned of an address that only looks like a bank's"
    with test_tabs {
  // After the real one come a Cyrillic a, a Greek k, a full-width n and a Kelvin sign.
  name = each("bank", "b\u{430}nk", "ban\u{3ba}", "ba\u{ff4e}k", "ban\u{212a}")
  play(() => {
    clerk = signed_in("admin")
    (eve, id) = (hired(clerk, "eve"), ask_about(joined(name), "eve"))
    for tab in [eve.open_tab("/about-me/{id}"), clerk.open_tab("/desk/{id}")] {
      expect tab.screen().contains("may only look like") == (name != "bank")
    }
  })
}

test "a disabled sender's untouched requests leave the employee's lists, and come back"
    with test_tabs {
  play(() => {
    Cast { clerk, eve, lou, id } = ready_for_release()
    clerk.send(releasing(clerk, id))
    wait(1s)
    lou.send(Server.asking.withdraw(ask_about(lou, "eve")))
    _ = ask_about(lou, "eve")

    disable(clerk, "lou")
    tab = eve.open_tab("/about-me")
    expect tab.texts(css(".tiles .badge")) == ["Released"] and tab.count(css("nav .badge")) == 0
    tab.click("Harbor Lettings: Lease of 12 Quay Street")
    expect tab.texts(css(".lines dd")) == ["Site Engineer", "No answer", "Yes"]
    expect clerk.send(Server.desk.about(id_of(clerk, "eve"))).size == 3

    tab.visit("/about-me")
    _ = enable(clerk, "lou")
    expect becomes_true(15s, () => tab.texts(css("nav .badge")) == ["1"])
    expect tab.texts(css(".tiles .badge")) == ["3 answers to choose", "Withdrawn", "Released"]
  })
}
