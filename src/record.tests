import calls { Seen }
import test_tabs { css }
import server/scenarios { TestClient, wait }
import ../share/facts { day, ending_on, moment, usual_facts }
import ./asking { RequestForm }
import ./consent
import ./desk
import ./employees
import ./helpers {
  Cast, address, all_four, allow, ask_about, asked_about_eve, canceled_topics, change_eves_facts,
  form_about, id_of, joined, leaving_on_march_2, preview_of, releasing, wait_until, with_pay,
  words_told,
}
import ./main { play }
import ./navigation

with scenarios

// Lets a test set up decisions that no employee could have made.
pub fn set_decisions(edit record: Record, take decisions: List<Decision>) {
  record.decisions = decisions
}

// ## Leaving

test "a consent lapses as the last day ends, and saving that changes nothing that's shown" {
  (chosen_at, midnight) = (moment("2027-03-01T09:00:00Z"), moment("2027-03-03T00:00:00Z"))
  (topic, choice) = (each(Topic.all), each(Choice.all))
  var record = Record("Eve", ending_on("2027-03-02"), chosen_at)
  record.decide(Decision {
    request_id: "1",
    topic,
    choice,
    decided_at: chosen_at,
    spelling_version: spelling.version,
  })

  lapses = topic is :title | :pay and choice is not :nothing
  shown = record.decision("1", topic, midnight)
  expect record.decision("1", topic, midnight - 1ms)?.is_canceled == false
  expect shown?.is_canceled == lapses
  expect record.consent_lapses_at() == if lapses { some(midnight) } else { none }

  record.cancel_lapsed_consents(midnight)
  expect record.saved_decision("1", topic) == shown and record.consent_lapses_at() is none
}

test "a leaver previews what they used to have, and their no is like anyone else's" {
  play(() => {
    form = RequestForm { ..form_about("eve"), expected_title: "site engineer", latest_start: none }
    Cast { clerk, eve, lou, id } = asked_about_eve(form: form, facts: ending_on("2027-02-28"))
    expect form.topics.map(topic => preview_of(eve, id, topic).options[0].answer.written())
      == ["No: Formerly Site Engineer", "June 14, 2021", "No: Formerly $84,000 a year"]

    fay = joined("fay")
    _ = clerk.send(Server.employees.add("fay", address("fay"), with_pay("50,000"), true))
    fays_id = ask_about(lou, "fay")
    for (employee, asked) in [(eve, copy id), (fay, copy fays_id)] {
      allow(employee, asked, :title, :nothing)
      allow(employee, asked, :start_date, :nothing)
      allow(employee, asked, :pay, :yes_or_no)
      clerk.send(releasing(clerk, asked))
    }

    lines = [id, fays_id].map(asked => lou.send(Server.asking.one(asked)).letter?.lines[2])
    expect lines[0] == lines[1] and lines[0]?.answer.written() == "No"
  })
}

test "a press on the last day's preview is refused if it arrives after midnight" with test_tabs {
  play(() => {
    form = RequestForm { ..form_about("eve"), topics: [:pay] }
    Cast { eve, id, .. } = asked_about_eve(form: form, facts: ending_on("2027-03-02"))
    wait_until("2027-03-02T23:59")
    (tab, seen) = (eve.open_tab("/about-me/{id}"), Seen.of(preview_of(eve, id, :pay)))
    expect tab.texts(css(".option .answer")) == ["Yes: $84,000 a year", "Yes", "No answer"]

    wait(2m)
    expect eve.send(Server.consent.choose(seen, each(:exact, :yes_or_no))) fails e
      and e.message.contains("changed since you saw it")
    expect preview_of(eve, id, :pay).decision is none
    expect tab.texts(css(".option .answer")) == ["No: Formerly $84,000 a year", "No", "No answer"]
  })
}

test "a release at midnight after the last day is refused, and the sender sees no difference" {
  play(() => {
    Cast { clerk, eve, lou, id } = leaving_on_march_2()
    wait_until("2027-03-02T23:59")
    from_old_screen = releasing(clerk, id)
    before = (lou.send(Server.asking.list()), lou.send(Server.asking.one(id)))
    expect clerk.send(Server.navigation.waiting()).to_release == 1

    wait_until("2027-03-03T00:00")
    expect clerk.send(from_old_screen) fails e and e.message.contains("changed since you saw it")
    expect clerk.send(releasing(clerk, id)) fails e and e.message.contains("hasn't chosen")
    expect clerk.send(Server.desk.sent_letter(id)) is none
    expect clerk.send(Server.desk.one(id)).stage is :with_employee
    expect clerk.send(Server.navigation.waiting()).to_release == 0
    expect eve.send(Server.navigation.waiting()).to_choose == 1
    expect canceled_topics(eve, id) == [:pay]
    expect (lou.send(Server.asking.list()), lou.send(Server.asking.one(id))) == before

    allow(eve, id, :pay, :yes_or_no)
    clerk.send(releasing(clerk, id))
    expect words_told(lou, id) == ["No answer", "June 14, 2021", "No", "March 2, 2027"]
  })
}

test "a change to the end date cancels consent to pay only if it changes whether they've left" {
  play(() => {
    form = RequestForm { ..all_four(), topics: [:pay, :end_date], earliest_end: day("2027-04-01") }
    Cast { clerk, eve, id, .. } = asked_about_eve(form: form)
    allow(eve, id, :pay, :exact)
    allow(eve, id, :end_date, :yes_or_no)
    change_eves_facts(clerk, ending_on("2027-06-30"))
    expect canceled_topics(eve, id) == [:end_date]
    expect pay_drafted(clerk, id) == "Yes: $84,000 a year"

    change_eves_facts(clerk, ending_on("2027-02-26"))
    expect canceled_topics(eve, id) == [:pay, :end_date]
    allow(eve, id, :pay, :exact)
    change_eves_facts(clerk, ending_on("2027-02-25"))
    expect canceled_topics(eve, id) == [:end_date]
    expect pay_drafted(clerk, id) == "No: Formerly $84,000 a year"

    change_eves_facts(clerk, usual_facts())
    expect canceled_topics(eve, id) == [:pay, :end_date]
  })
}

fn pay_drafted(clerk: TestClient, id: Str) -> Text {
  clerk.send(Server.desk.one(id)).draft[0].line.answer.written()
}

test "putting an end date back doesn't bring back a consent" {
  (first, second) = each(
    (usual_facts(), ending_on("2027-02-28")),
    (ending_on("2027-02-28"), ending_on("2027-03-01")),
  )
  play(() => {
    Cast { clerk, eve, id, .. } = asked_about_eve(form: all_four(), facts: first)
    for topic in Topic.all { allow(eve, id, topic, :exact) }
    change_eves_facts(clerk, second)
    change_eves_facts(clerk, first)
    expect canceled_topics(eve, id) == [:title, :pay, :end_date]
  })
}

test "an employee's screen says why they must choose again about their pay" with test_tabs {
  rest = "after you chose, which canceled your consent. Please choose again."
  play(() => {
    Cast { clerk, eve, id, .. } = leaving_on_march_2()
    wait_until("2027-03-02T23:59")
    (tab, notice) = (eve.open_tab("/about-me/{id}"), css("[aria-label=Pay] .alert"))
    expect tab.count(notice) == 0
    wait_until("2027-03-03T00:01")
    expect tab.texts(notice) == ["Your last day of employment passed {rest}"]
    expect tab.count(css("[aria-pressed=true]")) == 3 and tab.is_visible("1 answer to choose")

    allow(eve, id, :pay, :exact)
    change_eves_facts(clerk, usual_facts())
    tab.reload()
    expect tab.texts(notice) == ["You were recorded as still working here {rest}"]

    allow(eve, id, :pay, :exact)
    change_eves_facts(clerk, ending_on("2027-03-01"))
    tab.reload()
    expect tab.texts(notice) == ["You were recorded as having left {rest}"]
  })
}

test "a clerk is warned of the consents that a new end date will cancel" with test_tabs {
  play(() => {
    Cast { clerk, .. } = leaving_on_march_2()
    tab = clerk.open_tab("/employees/{id_of(clerk, "eve")}")
    tab.type("End date", "2027-03-01")
    expect tab.has_text(css(".alert"), "cancels their consent to 1 answer,")
    tab.type("End date", "2027-02-28")
    expect tab.has_text(css(".alert"), "cancels their consent to 2 answers,")
  })
}
