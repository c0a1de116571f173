// Who is mailed, and when. reminders.tests has the mail for a reminder.
import server/scenarios { checkpoint, kill, last_as_reply, set_peer, start, wait }
import ../share/facts { Facts, Topic, day, ending_on }
import ./asking
import ./consent
import ./desk
import ./helpers {
  Cast, adding_eves_record, all_four, allow, ask_about, asked_about_eve, canceled_topics,
  change_eves_facts, disable, enable, form_about, joined, leaving_on_march_2, preview_of,
  ready_for_release, releasing, remove_eves_record, signed_in, title_and_pay, told_to_choose_again,
  turning_down, wait_until, with_pay,
}
import ./main { play }
import ./navigation

with scenarios

// Returns the link in the mail that `step` has the server send to them, if it sends any.
fn link_mailed<E>(name: Str, step: fn() fails E) -> Text? fails E {
  wait(20s)
  since = checkpoint()
  step()
  wait(20s)
  sent = since.outgoing_calls("MAIL {name}@example.com")
  if sent.is_empty() { return none }
  expect sent.size == 1

  // Apart from its link, a mail has only fixed words.
  mail_sent = last_as_reply(sent)
  (link, rest) = mail_sent.body.cut('\n')
  expect Occasion.all.any(it => rest?.trim() == "{it.subject}. Sign in at that link to see it.")
  Text(link)
}

test "each person is mailed when it's their turn, and a stranger never is" {
  play(() => {
    Cast { clerk, eve, lou, id } = ready_for_release()
    expect link_mailed("eve", () => change_eves_facts(clerk, with_pay("90,000")))
      == "https://app.example/about-me/{id}"
    expect link_mailed("eve", () => change_eves_facts(clerk, with_pay("91,000"))) is none
    expect link_mailed("lou", () => allow(eve, id, :pay, :exact)) is none
    expect link_mailed("lou", () => clerk.send(releasing(clerk, id)))
      == "https://app.example/requests/{id}"
    expect link_mailed("eve", () => change_eves_facts(clerk, with_pay("92,000"))) is none

    expect link_mailed("eve", () => { _ = ask_about(lou, "eve") }) is not none
    expect link_mailed("zed", () => { _ = ask_about(lou, "zed") }) is none
  })
}

test "an employee whose record is added late is mailed the request that waits" {
  play(() => {
    (clerk, _) = (signed_in("admin"), joined("eve"))
    id = ask_about(joined("lou"), "eve")
    expect link_mailed("eve", () => { _ = clerk.send(adding_eves_record()) })
      == "https://app.example/about-me/{id}"
  })
}

type Step = ask_or_withdraw | add_or_remove_record | allow_all | raise_pay
type Steps = List<Step> where it.size <= 8

test "an employee is mailed just when a request comes to need their choice" (steps: Steps) {
  set_time_limit(2m)
  play(() => {
    (clerk, eve, lou) = (signed_in("admin"), joined("eve"), joined("lou"))
    var open_id: Text? = none
    for turn, step in steps {
      to_choose = eve.send(Server.navigation.waiting()).to_choose
      has_record = to_choose is not none
      link = link_mailed("eve", () => match (step, copy open_id) {
        (:ask_or_withdraw, none) => open_id = ask_about(lou, "eve")
        (:ask_or_withdraw, some(id)) => {
          lou.send(Server.asking.withdraw(id))
          open_id = none
        }
        (:add_or_remove_record, _) if has_record => remove_eves_record(clerk)
        (:add_or_remove_record, _) => _ = clerk.send(adding_eves_record())
        (:allow_all, some(id)) if has_record => {
          for topic in form_about("eve").topics { allow(eve, id, topic, :exact) }
        }
        (:raise_pay, _) if has_record => change_eves_facts(clerk, with_pay("{90_000 + turn}"))
        else => {}
      })

      is_new = to_choose != 1 and eve.send(Server.navigation.waiting()).to_choose == 1
      expect link
        == if is_new { open_id.map(id => Text("https://app.example/about-me/{id}")) } else { none }
    }
  })
}

test "an outsider whose address has an accent is mailed too" {
  play(() => {
    (clerk, id) = (signed_in("admin"), ask_about(joined("josé"), "eve"))
    expect link_mailed("josé", () => clerk.send(turning_down(clerk, id)))
      == "https://app.example/requests/{id}"
  })
}

test "no fact, and nothing that an outsider typed, reaches a mailbox or the log" {
  play(() => {
    since = checkpoint()
    Cast { clerk, eve, lou, id } = ready_for_release()
    from_old_screen = releasing(clerk, id)
    change_eves_facts(clerk, with_pay("90,000"))
    expect clerk.send(from_old_screen) fails e and e.code == "changed_elsewhere"
    allow(eve, id, :pay, :exact)
    allow(eve, id, :start_date, :exact)
    clerk.send(releasing(clerk, id))
    clerk.send(turning_down(clerk, ask_about(lou, "eve")))
    wait(1m)

    // This shows that the search would find a text that was there.
    expect since.places_reached(id).has(:mail("lou@example.com")) and since.was_logged(id)
    for text in [
      "Site Engineer", "June 14", "2021-06-14", "84,000", "90,000", "7,000", "Harbor", "Quay",
    ] {
      expect since.places_reached(text).is_empty()
    }
  })
}

// ## The mail to choose again

test "when the last day runs out, the employee is mailed once, even after a restart" {
  play(() => {
    Cast { eve, id, .. } = leaving_on_march_2()
    wait(1m)
    (since, updated_at) = (checkpoint(), eve.send(Server.consent.overview()).updated_at)
    wait_until("2027-03-02T23:59")
    expect told_to_choose_again(since).is_empty()
    wait_until("2027-03-03T01:00")
    expect told_to_choose_again(since) == [id]

    kill()
    start([])
    wait(25h)
    expect told_to_choose_again(since) == [id] and since.outgoing_calls("MAIL lou").is_empty()
    expect eve.send(Server.consent.overview()).updated_at == updated_at
  })
}

test "there's one mail for each open request that lost a consent, and none for any other" {
  play(() => {
    Cast { eve, id, .. } = leaving_on_march_2()
    senders = ["both", "neither", "withdrawn"].map(name => joined(name))
    ids = senders.map(sender => sender.send(Server.asking.ask(all_four())))
    for topic in Topic.all {
      allow(eve, ids[0], topic, :exact)
      allow(eve, ids[1], topic, if topic is :title | :pay { :nothing } else { :exact })
      allow(eve, ids[2], topic, :exact)
    }

    senders[2].send(Server.asking.withdraw(ids[2]))
    wait(1m)
    since = checkpoint()
    wait_until("2027-03-03T01:00")
    expect told_to_choose_again(since) == [id, ids[0]].sorted()
  })
}

test "a day that runs out on hold, with the server stopped, is mailed and isn't undone" {
  play(() => {
    Cast { clerk, id, .. } = leaving_on_march_2()
    disable(clerk, "eve")
    wait_until("2027-03-02T12:00")
    since = checkpoint()
    kill()
    wait_until("2027-03-04T12:00")
    start([])
    wait(1m)
    expect told_to_choose_again(since) == [id]

    change_eves_facts(clerk, ending_on("2027-12-31"))
    eve = enable(clerk, "eve")
    expect eve.send(Server.consent.review(id)).draft.map(it => it.progress)
      == [:chosen, :chosen, :canceled, :canceled]
    expect preview_of(eve, id, :pay).options[1].answer.written() == "Yes"
  })
}

test "a past date is mailed when it's entered, and a day that was put off brings no more mail" {
  last_day = each("2027-02-28", "2027-12-31", "9999-12-30", "9999-12-31")
  play(() => {
    Cast { clerk, eve, id, .. } = leaving_on_march_2()
    wait(1m)
    since = checkpoint()
    change_eves_facts(clerk, ending_on(last_day))
    allow(eve, id, :pay, :exact)
    wait_until("2027-03-04T12:00")
    expect told_to_choose_again(since) == [id] and canceled_topics(eve, id) == [:end_date]
  })
}

test "a clerk's change to the pay brings the same words as a last day" {
  play(() => {
    Cast { clerk, id, .. } = leaving_on_march_2()
    wait(1m)
    since = checkpoint()
    change_eves_facts(clerk, Facts { ..with_pay("90,000"), end_date: day("2027-03-02") })
    wait(1m)
    expect told_to_choose_again(since) == [id]
  })
}

type Meanwhile = chooses_both | chooses_pay | withdrawn

test "a mail that an outage has delayed goes only if there's still something to choose again" {
  meanwhile = each(Meanwhile.all)
  play(() => {
    form = title_and_pay()
    Cast { eve, lou, id, .. } = asked_about_eve(form: form, facts: ending_on("2027-03-02"))
    for topic in form.topics { allow(eve, id, topic, :exact) }
    wait_until("2027-03-02T23:00")
    set_peer("smtp", :down)
    wait_until("2027-03-03T00:10")
    if meanwhile is :withdrawn {
      lou.send(Server.asking.withdraw(id))
    } else {
      allow(eve, id, :pay, :exact)
    }

    if meanwhile is :chooses_both { allow(eve, id, :title, :exact) }

    wait_until("2027-03-03T00:20")
    since = checkpoint()
    set_peer("smtp", :ok)
    wait_until("2027-03-03T02:00")
    expect since.outgoing_calls("MAIL eve@example.com").size == Int(meanwhile is :chooses_pay)
    expect told_to_choose_again(since).all(mailed => mailed == id)
  })
}

type Event =
  | raise_pay
  | choose_pay
  | choose_title
  | withdraw
  | turn_down
  | remove_record
  | disable_eve
  | disable_lou

type Events = List<Event> where it.size <= 4

// Eve has allowed only her pay, so an answer that she has yet to choose mustn't count as canceled.
test "a delayed mail to choose again goes just if the request is open and has a canceled consent" (
  events: Events,
) {
  set_time_limit(2m)
  play(() => {
    Cast { clerk, eve, lou, id } = asked_about_eve()
    allow(eve, id, :pay, :exact)
    wait(20s)
    set_peer("smtp", :down)

    // An event that's refused changes nothing, so any may follow any other.
    for turn, event in [Event.raise_pay] + events {
      {
        match event {
          :raise_pay => change_eves_facts(clerk, with_pay("{90_000 + turn}"))
          :choose_pay => allow(eve, id, :pay, :exact)
          :choose_title => allow(eve, id, :title, :exact)
          :withdraw => lou.send(Server.asking.withdraw(id))
          :turn_down => clerk.send(turning_down(clerk, id))
          :remove_record => remove_eves_record(clerk)
          :disable_eve => disable(clerk, "eve")
          :disable_lou => disable(clerk, "lou")
        }
      } catch _ {}

      wait(15m)  // The mail is tried again meanwhile, so one that's no longer true is dropped.
    }

    since = checkpoint()
    set_peer("smtp", :ok)
    wait(15m)
    case = clerk.send(Server.desk.one(id))
    is_true = case.status is :open and case.draft.any(line => line.progress is :canceled)
    expect since.outgoing_calls("MAIL eve@example.com").size == Int(is_true)
  })
}
