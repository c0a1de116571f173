// Most of these play a scene twice, changing only a secret, and fail if any route then sends the
// outsider something different.
import calls { Edit, Seen }
import server/saved_state
import server/scenarios { TestClient, anonymous, wait }
import server/two_worlds
import ../share/facts { Topic, ending_on, starting_on, usual_facts }
import ./account
import ./asking
import ./consent
import ./desk
import ./employees
import ./helpers {
  Cast, adding_eves_record, address, all_four, allow, ask_about, asked_about_eve, disable, id_of,
  invited, joined, leaving_on_march_2, preview_of, ready_for_release, releasing, signed_in,
  turning_down, with_pay,
}
import ./letterhead
import ./main { play }
import ./people
import ./reset

with scenarios

// two_worlds tries each call by itself, but can't make up arguments for these.
pub fn try_other_calls(outsider: TestClient) {
  expect outsider.send(Server.letterhead.set_employer(Edit.of("", "Mine"))) fails e
    and e.kind is :forbidden
  expect outsider.send(Server.reset.set_password("a-guess", "a-password")) fails _
  remind_eve(outsider)
}

// Uses the request that they have waiting, if there is one.
fn remind_eve(outsider: TestClient) {
  waiting = outsider.send(Server.asking.list()).first_where(it => it.status is :open)
  id = waiting?.id else ask_about(outsider, "eve")
  wait(72h, jumps: 1)
  outsider.send(Server.reminders.send(id))
}

test "an outsider can't tell whether someone works here" {
  set_time_limit(5m)
  two_worlds.run(play, worlds => {
    (clerk, lou) = (signed_in("admin"), invited("lou").0)
    hiring = Server.employees.add("Eve", address("eve"), usual_facts())
    _ = worlds.secretly(
      owner: clerk,
      outsiders: [copy lou, anonymous()],
      () => clerk.post_call(hiring),
    )
    clerk.send(turning_down(clerk, ask_about(lou, "eve")))
    expect lou.send(releasing(clerk, ask_about(lou, "eve"))) fails e and e.kind is :forbidden
    try_other_calls(lou)
  })
}

test "an outsider can't tell what was chosen before it's released" {
  set_time_limit(5m)
  two_worlds.run(play, worlds => {
    Cast { eve, lou, id, .. } = asked_about_eve()
    choosing = Server.consent.choose(Seen.of(preview_of(eve, id, :pay)), :exact)
    _ = worlds.secretly(owner: eve, outsiders: [copy lou], () => eve.post_call(choosing))
    remind_eve(lou)
  })
}

test "an outsider can't tell whether their reminders were mailed" {
  set_time_limit(5m)
  two_worlds.run(play, worlds => {
    Cast { eve, lou, id, .. } = asked_about_eve()
    allow(eve, id, :title, :exact)
    allow(eve, id, :start_date, :exact)
    last_choice = Server.consent.choose(Seen.of(preview_of(eve, id, :pay)), :exact)
    _ = worlds.secretly(owner: eve, outsiders: [copy lou], () => eve.post_call(last_choice))
    remind_eve(lou)
    remind_eve(lou)
  })
}

test "an outsider can't tell that the employee is disabled" {
  set_time_limit(5m)
  two_worlds.run(play, worlds => {
    Cast { clerk, eve, lou, id } = ready_for_release()

    // Everyone starts with the same password, so Lou could otherwise try signing in as Eve.
    _ = eve.with_login(
      eve.post_call(Server.account.change_password("a-password", "her-own-password"))
    )
    disabling = Server.people.set_disabled(id_of(clerk, "eve"), true)
    _ = worlds.secretly(owner: clerk, outsiders: [copy lou], () => clerk.post_call(disabling))
    clerk.send(turning_down(clerk, id))
    lou.send(Server.asking.withdraw(ask_about(lou, "eve")))
    expect lou.send(releasing(clerk, ask_about(lou, "eve"))) fails e and e.kind is :forbidden
    try_other_calls(lou)
  })
}

test "a released yes doesn't tell an outsider the figure" {
  set_time_limit(5m)
  two_worlds.run(play, worlds => {
    (clerk, eve, lou) = (signed_in("admin"), joined("eve"), invited("lou").0)
    _ = worlds.secretly_either(
      owner: eve,
      outsiders: [copy lou],
      () => clerk.post_call(adding_eves_record(facts: with_pay("84,000"))),
      () => clerk.post_call(adding_eves_record(facts: with_pay("250,000"))),
    )

    id = ask_about(lou, "eve")
    allow(eve, id, :title, :exact)
    allow(eve, id, :start_date, :exact)
    allow(eve, id, :pay, :yes_or_no)
    clerk.send(releasing(clerk, id))
    try_other_calls(lou)
  })
}

test "a response doesn't show that someone has given notice, or when a leaver left" {
  set_time_limit(5m)
  (one, other) = each(
    (usual_facts(), ending_on("2027-03-01")),
    (ending_on("2022-01-01"), ending_on("2027-02-28")),
  )
  two_worlds.run(play, worlds => {
    (clerk, eve, lou) = (signed_in("admin"), joined("eve"), invited("lou").0)
    _ = worlds.secretly_either(
      owner: eve,
      outsiders: [copy lou],
      () => clerk.post_call(adding_eves_record(facts: one)),
      () => clerk.post_call(adding_eves_record(facts: other)),
    )

    id = lou.send(Server.asking.ask(all_four()))
    for topic in Topic.all {
      allow(eve, id, topic, if topic is :end_date { :nothing } else { :exact })
    }

    clerk.send(releasing(clerk, id))
    try_other_calls(lou)
  })
}

test "an outsider can't tell that a response is waiting for a start date" {
  set_time_limit(5m)
  two_worlds.run(play, worlds => {
    (clerk, eve, lou) = (signed_in("admin"), joined("eve"), invited("lou").0)
    new_hire = starting_on("2030-01-01")
    _ = worlds.secretly_either(
      owner: eve,
      outsiders: [copy lou],
      () => clerk.post_call(adding_eves_record()),
      () => clerk.post_call(adding_eves_record(facts: new_hire)),
    )

    id = ask_about(lou, "eve")
    allow(eve, id, :title, :exact)
    allow(eve, id, :start_date, :nothing)
    allow(eve, id, :pay, :yes_or_no)
    try_other_calls(lou)
  })
}

test "an outsider can't tell an employee's silence from a clerk's refusal" {
  set_time_limit(5m)
  two_worlds.run(play, worlds => {
    Cast { clerk, eve, lou, id } = asked_about_eve()
    allow(eve, id, :title, :nothing)
    allow(eve, id, :start_date, :nothing)
    last_choice = Server.consent.choose(Seen.of(preview_of(eve, id, :pay)), :nothing)
    _ = worlds.secretly(owner: eve, outsiders: [copy lou], () => eve.post_call(last_choice))

    is_ready = clerk.send(Server.desk.one(id)).stage is :ready
    clerk.send(if is_ready { releasing(clerk, id) } else { turning_down(clerk, id) })
    remind_eve(lou)
  })
}

// ## Past the proofs
// Those end at each export. This covers the rest of the way to the page, through sign-in and HTTP.

// By the proofs, an outsider gets what these functions would give them if there were no records.
fn check_replies_are_as_proved(outsider: TestClient, id: Str) {
  (user, db, tx) = (backend.fake_user("lou"), State {}, saved_state.fake_tx("lou", Moment.epoch()))
  expect outsider.send(Server.consent.overview()) fails sent
    and consent.overview_for(user, db, tx.members, tx.now) fails proved
    and says_only(sent, proved)
  expect outsider.send(Server.consent.review(id)) fails sent
    and consent.review(user, db, tx.now, id) fails calls.CallError(proved)
    and says_only(sent, proved)
  expect outsider.send(Server.consent.told_before(id)) fails sent
    and consent.told_before(user, db, id) fails calls.CallError(proved)
    and says_only(sent, proved)
  expect outsider.send(Server.navigation.waiting())
    == navigation.waiting_for(user, db, tx.members, tx.now)
}

// This compares the whole body of the reply.
fn says_only(sent: calls.CallError, proved: calls.CallError) -> Bool {
  sent.status == 404
    and sent.reply == "\{\"kind\":\"{proved.kind.name}\",\"message\":\"{proved.message}\"}"
}

test "the employees' queries send an outsider just what's proved, whatever the office holds" {
  play(() => {
    check_replies_are_as_proved(joined("mal"), "no such id")
    Cast { clerk, lou, id, .. } = leaving_on_march_2()
    check_replies_are_as_proved(lou, id)
    wait(48h)
    check_replies_are_as_proved(lou, id)
    disable(clerk, "eve")
    check_replies_are_as_proved(lou, id)
    clerk.send(turning_down(clerk, id))
    check_replies_are_as_proved(lou, id)
  })
}
