import test_tabs { BrowserTab }
import server/scenarios { becomes_true, checkpoint, kill, set_peer, start, wait }
import ../share/facts { ending_on }
import ./asking
import ./consent
import ./helpers {
  Cast, allow, ask_about, asked_about_eve, change_eves_facts, count_reminders_mailed, disable,
  enable, joined, releasing, remove_eves_record, signed_in, title_and_pay, turning_down, wait_until,
  with_pay,
}
import ./main { play }
import ./racing { each_start }
import ./request { Status }

with scenarios

// Days pass in these tests, so this signs in afresh.
fn remind(name: Str, id: Str) { signed_in(name).send(Server.reminders.send(id)) }

fn is_too_soon(id: Str) -> Bool {
  remind("lou", id) catch e {
    return e.kind is :invalid and e.message.contains("wait 72 hours")
  }

  false
}

const subject = "A request about your employment is still waiting for you"

test "a reminder is ready at just 72 hours, counted from the request and then from the last one" {
  var request = state.lous_request()
  (asked_at, late) = (request.inquiry.asked_at, each(0ms, 30h))
  for turn in 0..3 {
    due = asked_at + 72h + (72h + late) * turn
    expect next_reminder(request, due - 1ms) == :not_before(due)
    expect next_reminder(request, due) == :ready
    request.reminders.push(due + late)
  }

  expect next_reminder(request, asked_at + each(0h, 700h)) == :used_up
}

test "the first reminder can go 72 hours after the request, and its mail has only a link" {
  play(() => {
    Cast { id, .. } = asked_about_eve(form: title_and_pay())
    wait_until("2027-03-04T08:59")
    since = checkpoint()
    expect is_too_soon(id) and count_reminders_mailed() == 0
    wait(80s)
    remind("lou", id)
    expect count_reminders_mailed() == 1
    expect since.outgoing_calls("MAIL eve@example.com").map(mail => mail.body.lines().join("|"))
      == ["https://app.example/about-me/{id}||{subject}. Sign in at that link to see it."]
    for text in ["Site Engineer", "84,000", "7,000", "Harbor", "Quay"] {
      expect since.places_reached(text).is_empty()
    }
  })
}

test "there are three reminders, 72 hours apart, even after a restart" {
  play(() => {
    Cast { id, .. } = asked_about_eve(form: title_and_pay())
    wait_until("2027-03-05T15:00")
    remind("lou", id)
    expect count_reminders_mailed() == 1
    kill()
    start([])
    wait_until("2027-03-08T14:59")
    expect is_too_soon(id)
    wait(90s)
    remind("lou", id)
    wait_until("2027-03-12T09:00")
    remind("lou", id)
    wait_until("2027-03-20T09:00")
    expect remind("lou", id) fails e and e.message.contains("already sent three reminders")
    expect count_reminders_mailed() == 3
  })
}

test "of reminders that race, just one is accepted" {
  starting = each_start()
  play(() => {
    Cast { id, .. } = asked_about_eve(form: title_and_pay())
    wait_until("2027-03-05T09:00")
    lou = signed_in("lou")
    won = starting.race(_ => lou.post_call(Server.reminders.send(id)))
    expect won.count(it => it) == 1 and count_reminders_mailed() == 1
  })
}

test "a reminder leaves the questions, the choices and the expiry date as they were" {
  play(() => {
    Cast { eve, id, .. } = asked_about_eve(form: title_and_pay())
    allow(eve, id, :title, :exact)
    before = eve.send(Server.consent.review(id))
    wait_until("2027-03-27T09:00")
    remind("lou", id)
    after = signed_in("eve").send(Server.consent.review(id))
    expect (after.inquiry, after.previews) == (before.inquiry, before.previews)
    expect after.draft.map(it => it.progress) == [:chosen, :undecided]

    wait_until("2027-03-31T08:59")
    expect signed_in("lou").send(Server.asking.one(id)).status is :open
    wait(90s)
    expect signed_in("lou").send(Server.asking.one(id)).status is :expired
    wait_until("2027-04-01T09:00")
    expect remind("lou", id) fails e and e.message == "This request has expired."
  })
}

test "there's no reminder of a request that was withdrawn or released" {
  play(() => {
    Cast { clerk, eve, lou, id: withdrawn } = asked_about_eve(form: title_and_pay())
    lou.send(Server.asking.withdraw(withdrawn))
    released = lou.send(Server.asking.ask(title_and_pay()))
    for topic in title_and_pay().topics { allow(eve, released, topic, :exact) }
    clerk.send(releasing(clerk, released))
    wait_until("2027-03-05T09:00")
    expect remind("lou", withdrawn) fails e and e.message.contains("has been withdrawn")
    expect remind("lou", released) fails e and e.message.contains("already been released")
    expect count_reminders_mailed() == 0
  })
}

test "anyone but its sender is told that there's no such request" {
  play(() => {
    (Cast { id, .. }, _) = (asked_about_eve(form: title_and_pay()), joined("max"))
    wait_until("2027-03-05T09:00")
    for name in ["eve", "admin", "max"] {
      expect remind(name, id) fails e
        and remind(name, "no such id") fails missing
        and e.kind is :not_found
        and e.reply == missing.reply
    }

    expect count_reminders_mailed() == 0
    remind("lou", id)
    expect count_reminders_mailed() == 1
  })
}

test "a reminder isn't counted toward the daily limit, or stopped by it" {
  others_first = each(19, 20)
  play(() => {
    Cast { id, .. } = asked_about_eve(form: title_and_pay())
    wait_until("2027-03-05T09:00")
    lou = signed_in("lou")
    for n in 0..others_first { _ = ask_about(lou, "other{n}") }
    remind("lou", id)
    for n in others_first..20 { _ = ask_about(lou, "other{n}") }
    expect ask_about(lou, "fay") fails e and e.message.contains("20 requests a day")
  })
}

test "a reminder doesn't stop a release from a screen that was open before it" {
  play(() => {
    Cast { eve, id, .. } = asked_about_eve(form: title_and_pay())
    for topic in title_and_pay().topics { allow(eve, id, topic, :exact) }
    wait_until("2027-03-05T09:00")
    clerk = signed_in("admin")
    from_old_screen = releasing(clerk, id)
    remind("lou", id)
    clerk.send(from_old_screen)
  })
}

// ## Who is mailed

table Event         | is_still_mailed: Bool {
  one_chosen        | true
  all_chosen        | false
  all_silent        | false
  consent_canceled  | true
  employee_disabled | false
  record_removed    | false
}

fn Event.happen(self, id: Str) {
  (clerk, eve) = (signed_in("admin"), signed_in("eve"))
  if self is :all_chosen | :all_silent | :consent_canceled {
    for topic in title_and_pay().topics {
      allow(eve, id, topic, if self is :all_silent { :nothing } else { :exact })
    }
  }

  match self {
    :one_chosen => allow(eve, id, :title, :exact)
    :all_chosen | :all_silent => {}
    :consent_canceled => change_eves_facts(clerk, with_pay("90,000"))
    :employee_disabled => disable(clerk, "eve")
    :record_removed => remove_eves_record(clerk)
  }
}

test "a reminder is mailed only to someone who can act on it, and counts either way" {
  event = each(Event.all)
  play(() => {
    Cast { id, .. } = asked_about_eve(form: title_and_pay())
    event.happen(id)
    wait_until("2027-03-05T09:00")
    remind("lou", id)
    expect count_reminders_mailed() == Int(event.is_still_mailed) and is_too_soon(id)
    expect signed_in("lou").send(Server.asking.one(id)).last_reminder is not none
  })
}

test "a reminder that an outage has delayed is mailed only if they can still act on it" {
  event = each(Event.all)
  play(() => {
    Cast { id, .. } = asked_about_eve(form: title_and_pay())
    wait_until("2027-03-05T09:00")
    set_peer("smtp", :down)
    remind("lou", id)
    event.happen(id)
    kill()
    start([])
    set_peer("smtp", :ok)
    wait(15m)
    expect count_reminders_mailed() == Int(event.is_still_mailed)
  })
}

test "a delayed reminder isn't mailed once its request has been withdrawn" {
  play(() => {
    Cast { id, .. } = asked_about_eve(form: title_and_pay())
    wait_until("2027-03-05T09:00")
    set_peer("smtp", :down)
    remind("lou", id)
    signed_in("lou").send(Server.asking.withdraw(id))
    set_peer("smtp", :ok)
    wait(15m)
    expect count_reminders_mailed() == 0
  })
}

test "a reminder that wasn't mailed isn't kept for when the employee is enabled" {
  play(() => {
    Cast { clerk, id, .. } = asked_about_eve(form: title_and_pay())
    disable(clerk, "eve")
    wait_until("2027-03-05T09:00")
    remind("lou", id)
    expect count_reminders_mailed() == 0
    _ = enable(signed_in("admin"), "eve")
    wait_until("2027-03-09T09:00")
    expect count_reminders_mailed() == 0
    remind("lou", id)
    expect count_reminders_mailed() == 1
  })
}

test "a consent that lapsed with the last day is left to choose" {
  play(() => {
    Cast { eve, id, .. } = asked_about_eve(form: title_and_pay(), facts: ending_on("2027-03-02"))
    for topic in title_and_pay().topics { allow(eve, id, topic, :exact) }
    wait_until("2027-03-05T09:00")
    remind("lou", id)
    expect count_reminders_mailed() == 1
  })
}

test "after an outage has delayed one reminder, the next is still mailed 72 hours later" {
  play(() => {
    Cast { id, .. } = asked_about_eve(form: title_and_pay())
    wait_until("2027-03-05T09:00")
    set_peer("smtp", :down)
    remind("lou", id)
    wait_until("2027-03-07T21:00")
    set_peer("smtp", :ok)
    wait_until("2027-03-08T09:01")
    expect count_reminders_mailed() == 1
    remind("lou", id)
    kill()
    start([])

    // The mail that's waiting holds up no other.
    since = checkpoint()
    _ = ask_about(joined("max"), "eve")
    wait(10s)
    expect since.outgoing_calls("MAIL eve@example.com").size == 1

    wait_until("2027-03-10T20:59")
    expect count_reminders_mailed() == 1
    wait_until("2027-03-10T22:00")
    expect count_reminders_mailed() == 2
  })
}

test "two reminders that an outage has held up are mailed as one" {
  play(() => {
    Cast { id, .. } = asked_about_eve(form: title_and_pay())
    wait_until("2027-03-05T09:00")
    set_peer("smtp", :down)
    remind("lou", id)
    wait(72h)
    remind("lou", id)
    set_peer("smtp", :ok)
    wait(30m)
    expect count_reminders_mailed() == 1
    wait_until("2027-03-12T09:00")
    expect count_reminders_mailed() == 1
  })
}

// ## Through the page

// The request's screens for Lou, Eve and a clerk.
fn open_screens(id: Str) -> List<BrowserTab> {
  [
    signed_in("lou").open_tab("/requests/{id}"),
    signed_in("eve").open_tab("/about-me/{id}"),
    signed_in("admin").open_tab("/desk/{id}"),
  ]
}

test "the button names its time, and then all three screens show the reminder" with test_tabs {
  play(() => {
    Cast { id, .. } = asked_about_eve(form: title_and_pay())
    wait_until("2027-03-04T08:59")
    tabs = open_screens(id)
    expect tabs[0].is_disabled("Send a reminder")
    expect tabs[0].is_visible("You can send one from Mar 4, 2027, 9:00 AM.")
    expect tabs.all(tab => not tab.screen().contains("Reminded on"))

    wait_until("2027-03-04T09:00")
    expect becomes_true(50s, () => not tabs[0].is_disabled("Send a reminder"))
    expect tabs.map(tab => tab.is_visible("Send a reminder")) == [true, false, false]
    tabs[0].set_network(each(:ok, :lost_reply(1)))
    tabs[0].click("Send a reminder")
    wait(45s)
    expect count_reminders_mailed() == 1
      and tabs.all(tab => tab.is_visible("Reminded on Mar 4, 2027"))
    expect tabs[0].is_disabled("Send a reminder")
    expect tabs[0].is_visible("You can send one from Mar 7, 2027, 9:00 AM.")
  })
}

test "after the third reminder there's no button, and the screens give its date" with test_tabs {
  play(() => {
    Cast { id, .. } = asked_about_eve(form: title_and_pay())
    for time in ["2027-03-05T15:00", "2027-03-08T15:01", "2027-03-12T09:00"] {
      wait_until(time)
      remind("lou", id)
    }

    wait_until("2027-03-20T09:00")
    tabs = open_screens(id)
    expect tabs.all(tab => tab.is_visible("Reminded on Mar 12, 2027"))
    expect tabs[0].is_visible("Withdraw the request") and not tabs[0].is_visible("Send a reminder")
  })
}

test "a press in each of two tabs at once brings one mail" with test_tabs {
  play(() => {
    Cast { id, .. } = asked_about_eve(form: title_and_pay())
    wait_until("2027-03-05T09:00")
    lou = signed_in("lou")
    tabs = [lou.open_tab("/requests/{id}"), lou.open_tab("/requests/{id}")]

    // The first press is still on its way when the second is made.
    tabs[0].set_network(:late_request(1s))
    for tab in tabs { tab.click("Send a reminder") }
    wait(3s)
    expect tabs.count(tab => tab.screen().contains("has to wait 72 hours")) == 1
    expect count_reminders_mailed() == 1
      and tabs.all(tab => tab.is_visible("Reminded on Mar 5, 2027"))
  })
}

test "the button names no time that's after the request expires" with test_tabs {
  (time, hint) = each<(Text, Text)>(
    ("2027-03-27T09:00", "You can send one from Mar 30, 2027, 9:00 AM."),
    ("2027-03-28T09:01", "This request expires before you can send another."),
  )
  play(() => {
    Cast { id, .. } = asked_about_eve(form: title_and_pay())
    wait_until(time)
    remind("lou", id)
    tab = signed_in("lou").open_tab("/requests/{id}")
    expect tab.is_disabled("Send a reminder") and tab.is_visible(hint)
    expect tab.is_visible("Expires Mar 31, 2027")
  })
}

test "a closed request has no button, and doesn't show its reminder" with test_tabs {
  status = each(Status.expired, Status.withdrawn, Status.released)
  play(() => {
    Cast { id, .. } = asked_about_eve(form: title_and_pay())
    wait_until("2027-03-27T09:00")
    remind("lou", id)
    (clerk, lou) = (signed_in("admin"), signed_in("lou"))
    if status is :withdrawn { lou.send(Server.asking.withdraw(id)) }
    if status is :released { clerk.send(turning_down(clerk, id)) }
    wait_until("2027-04-01T09:00")
    for tab in open_screens(id) {
      expect tab.is_visible("Asked on") and not tab.is_visible("Send a reminder")
      expect not tab.screen().contains("Reminded on")
    }
  })
}
