// Leavers, and what a last day does to a consent. notices.tests has the mail that it brings.
import calls { Seen }
import test_tabs { css }
import server/scenarios { TestClient, checkpoint, move_clock, wait }
import ../share/facts { Topic, day, ending_on, usual_facts }
import ./asking { RequestForm }
import ./consent
import ./desk
import ./employees
import ./helpers {
  Cast, address, all_four, allow, ask_about, asked_about_eve, canceled_topics, change_eves_facts,
  changing_eves_facts, form_about, hired, id_of, joined, leaving_on_march_2, preview_of, releasing,
  signed_in, title_and_pay, told_to_choose_again, wait_until, with_pay, words_told,
}
import ./main { play }
import ./navigation
import ./people
import ./racing { each_start }

with scenarios

test "a leaver previews what they used to have, and their no is like anyone else's" {
  play(() => {
    form = RequestForm { ..form_about("eve"), expected_title: "site engineer", latest_start: none }
    Cast { clerk, eve, lou, id } = asked_about_eve(form: form, facts: ending_on("2027-02-28"))
    expect form.topics.map(topic => preview_of(eve, id, topic).options[0].answer.written())
      == ["No: Formerly Site Engineer", "June 14, 2021", "No: Formerly $84,000 a year"]

    fay = joined("fay")
    _ = clerk.send(Server.employees.add("fay", address("fay"), with_pay("50,000"), true))
    fays_id = ask_about(lou, "fay")
    for (employee, asked) in [(eve, copy id), (fay, copy fays_id)] {
      allow(employee, asked, :title, :nothing)
      allow(employee, asked, :start_date, :nothing)
      allow(employee, asked, :pay, :yes_or_no)
      clerk.send(releasing(clerk, asked))
    }

    lines = [id, fays_id].map(asked => lou.send(Server.asking.one(asked)).letter?.lines[2])
    expect lines[0] == lines[1] and lines[0]?.answer.written() == "No"
  })
}

test "a response from the last minute of the last day stays as it was, and brings no mail" {
  play(() => {
    Cast { clerk, lou, id, .. } = leaving_on_march_2()
    wait_until("2027-03-02T23:59")
    since = checkpoint()
    clerk.send(releasing(clerk, id))
    expect words_told(lou, id) == ["No answer", "June 14, 2021", "Yes", "March 2, 2027"]

    before = lou.send(Server.asking.one(id))
    wait_until("2027-03-03T12:00")
    expect lou.send(Server.asking.one(id)) == before and told_to_choose_again(since).is_empty()
  })
}

test "a release at midnight after the last day is refused, and the sender sees no difference" {
  play(() => {
    Cast { clerk, eve, lou, id } = leaving_on_march_2()
    wait_until("2027-03-02T23:59")
    from_old_screen = releasing(clerk, id)
    before = (lou.send(Server.asking.list()), lou.send(Server.asking.one(id)))
    expect clerk.send(Server.navigation.waiting()).to_release == 1

    wait_until("2027-03-03T00:00")
    expect clerk.send(from_old_screen) fails e and e.message.contains("changed since you saw it")
    expect clerk.send(releasing(clerk, id)) fails e and e.message.contains("hasn't chosen")
    expect clerk.send(Server.desk.sent_letter(id)) is none
    expect clerk.send(Server.desk.one(id)).stage is :with_employee
    expect clerk.send(Server.navigation.waiting()).to_release == 0
    expect eve.send(Server.navigation.waiting()).to_choose == 1
    expect canceled_topics(eve, id) == [:pay]
    expect (lou.send(Server.asking.list()), lou.send(Server.asking.one(id))) == before

    allow(eve, id, :pay, :yes_or_no)
    clerk.send(releasing(clerk, id))
    expect words_told(lou, id) == ["No answer", "June 14, 2021", "No", "March 2, 2027"]
  })
}

test "a change to the end date cancels consent to pay only if it changes whether they've left" {
  play(() => {
    form = RequestForm { ..all_four(), topics: [:pay, :end_date], earliest_end: day("2027-04-01") }
    Cast { clerk, eve, id, .. } = asked_about_eve(form: form)
    allow(eve, id, :pay, :exact)
    allow(eve, id, :end_date, :yes_or_no)
    change_eves_facts(clerk, ending_on("2027-06-30"))
    expect canceled_topics(eve, id) == [:end_date]
    expect pay_drafted(clerk, id) == "Yes: $84,000 a year"

    change_eves_facts(clerk, ending_on("2027-02-26"))
    expect canceled_topics(eve, id) == [:pay, :end_date]
    allow(eve, id, :pay, :exact)
    change_eves_facts(clerk, ending_on("2027-02-25"))
    expect canceled_topics(eve, id) == [:end_date]
    expect pay_drafted(clerk, id) == "No: Formerly $84,000 a year"

    change_eves_facts(clerk, usual_facts())
    expect canceled_topics(eve, id) == [:pay, :end_date]
  })
}

fn pay_drafted(clerk: TestClient, id: Str) -> Text {
  clerk.send(Server.desk.one(id)).draft[0].line.answer.written()
}

test "putting an end date back doesn't bring back a consent" {
  (first, second) = each(
    (usual_facts(), ending_on("2027-02-28")),
    (ending_on("2027-02-28"), ending_on("2027-03-01")),
  )
  play(() => {
    Cast { clerk, eve, id, .. } = asked_about_eve(form: all_four(), facts: first)
    for topic in Topic.all { allow(eve, id, topic, :exact) }
    change_eves_facts(clerk, second)
    change_eves_facts(clerk, first)
    expect canceled_topics(eve, id) == [:title, :pay, :end_date]
  })
}

test "a release and a later end date that race the end of the day bring back no consent" {
  starting = each_start()
  play(() => {
    Cast { clerk, eve, id, .. } = leaving_on_march_2()
    allow(eve, id, :end_date, :nothing)
    staying = changing_eves_facts(clerk, ending_on("2027-12-31"))
    (release, start_date) = (releasing(clerk, id), Seen.of(preview_of(eve, id, :start_date)))
    wait(20s)
    since = checkpoint()

    // The server takes a moment to notice a jump, so these calls can come before it has saved.
    move_clock(48h)
    won = starting.race(i => match i {
      0 => clerk.post_call(release)
      1 => clerk.post_call(staying)
      else => eve.post_call(Server.consent.choose(start_date, :nothing))
    })

    wait(20s)
    expect won == [false, true, true]
    expect canceled_topics(eve, id) == [:pay] and told_to_choose_again(since) == [id]
  })
}

// ## Through the page

test "a press on the last day's preview is refused if it arrives after midnight" with test_tabs {
  play(() => {
    form = RequestForm { ..form_about("eve"), topics: [:pay] }
    Cast { eve, id, .. } = asked_about_eve(form: form, facts: ending_on("2027-03-02"))
    wait_until("2027-03-02T23:59")
    (tab, seen) = (eve.open_tab("/about-me/{id}"), Seen.of(preview_of(eve, id, :pay)))
    expect tab.texts(css(".option .answer")) == ["Yes: $84,000 a year", "Yes", "No answer"]

    wait(2m)
    expect eve.send(Server.consent.choose(seen, each(:exact, :yes_or_no))) fails e
      and e.message.contains("changed since you saw it")
    expect preview_of(eve, id, :pay).decision is none
    expect tab.texts(css(".option .answer")) == ["No: Formerly $84,000 a year", "No", "No answer"]
  })
}

test "an employee's screen says why they must choose again about their pay" with test_tabs {
  rest = "after you chose, which canceled your consent. Please choose again."
  play(() => {
    Cast { clerk, eve, id, .. } = leaving_on_march_2()
    wait_until("2027-03-02T23:59")
    (tab, notice) = (eve.open_tab("/about-me/{id}"), css("[aria-label=Pay] .alert"))
    expect tab.count(notice) == 0
    wait_until("2027-03-03T00:01")
    expect tab.texts(notice) == ["Your last day of employment passed {rest}"]
    expect tab.count(css("[aria-pressed=true]")) == 3 and tab.is_visible("1 answer to choose")

    allow(eve, id, :pay, :exact)
    change_eves_facts(clerk, usual_facts())
    tab.reload()
    expect tab.texts(notice) == ["You were recorded as still working here {rest}"]

    allow(eve, id, :pay, :exact)
    change_eves_facts(clerk, ending_on("2027-03-01"))
    tab.reload()
    expect tab.texts(notice) == ["You were recorded as having left {rest}"]
  })
}

test "a clerk is warned of the consents that a new end date will cancel" with test_tabs {
  play(() => {
    Cast { clerk, .. } = leaving_on_march_2()
    tab = clerk.open_tab("/employees/{id_of(clerk, "eve")}")
    tab.type("End date", "2027-03-01")
    expect tab.has_text(css(".alert"), "cancels their consent to 1 answer,")
    tab.type("End date", "2027-02-28")
    expect tab.has_text(css(".alert"), "cancels their consent to 2 answers,")
  })
}

test "the office's open screens mark a leaver once their last day is over" with test_tabs {
  play(() => {
    Cast { clerk, id, .. } = leaving_on_march_2()
    _ = hired(clerk, "fay")
    clerk.send(Server.people.set_role(id_of(clerk, "eve"), :clerk))
    wait_until("2027-03-02T23:59")
    (staff, accounts) = (clerk.open_tab("/employees"), clerk.open_tab("/people"))
    request = clerk.open_tab("/desk/{id}")
    expect staff.texts(css("h2, .row-link")) == ["eve", "fay"]
    expect not accounts.is_visible("Left") and request.count(css(".alert")) == 0

    wait_until("2027-03-03T00:01")
    expect staff.texts(css("h2, .row-link")) == ["fay", "Left", "eve"]
    expect staff.texts(css("section td"))
      == ["eve", "eve@example.com", "Site Engineer", "Jun 14, 2021", "Mar 2, 2027", "Mar 1, 2027"]
    expect accounts.texts(css("td .row span")) == ["Admin", "Clerk", "Left", "Employee", "Outsider"]
    expect request.texts(css(".alert")) == ["eve has left, and no longer works here."]
    expect request.is_disabled("Release the response")
    expect signed_in("eve").send(Server.desk.queue()).size == 1
  })
}

test "a leaver is listed only under Left, and still signs in and reads a copy as it was"
    with test_tabs {
  play(() => {
    Cast { clerk, id, .. } = leaving_on_march_2()
    clerk.send(releasing(clerk, id))
    change_eves_facts(clerk, ending_on("2021-06-14"))
    office = clerk.open_tab("/employees")
    expect office.texts(css("h2, .row-link")) == ["Left", "eve"]
      and office.is_visible("Everyone has left.")
    expect clerk.open_tab("/people").texts(css("tbody .badge")) == ["Left"]

    tab = signed_in("eve").open_tab("/about-me")
    expect tab.texts(css(".facts dd"))
      == ["Site Engineer", "June 14, 2021", "$84,000 a year", "June 14, 2021"]
    tab.click("Harbor Lettings: Lease of 12 Quay Street")
    expect tab.texts(css(".lines dd")) == ["No answer", "June 14, 2021", "Yes", "March 2, 2027"]
  })
}

test "after a last day, the draft says that title and pay are to be chosen again" with test_tabs {
  play(() => {
    form = title_and_pay()
    Cast { clerk, eve, id, .. } = asked_about_eve(form: form, facts: ending_on("2027-03-02"))
    for topic in form.topics { allow(eve, id, topic, :exact) }
    wait_until("2027-03-03T09:00")
    for tab in [eve.open_tab("/about-me/{id}"), clerk.open_tab("/desk/{id}")] {
      expect tab.texts(css(".lines dd"))
        == ["Canceled, to be chosen again", "Canceled, to be chosen again"]
    }
  })
}
