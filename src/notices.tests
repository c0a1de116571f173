import server/scenarios { checkpoint, last_as_reply, set_peer, wait }
import ./asking
import ./desk
import ./helpers {
  Cast, adding_eves_record, allow, ask_about, asked_about_eve, change_eves_facts, disable,
  form_about, joined, ready_for_release, releasing, remove_eves_record, signed_in, turning_down,
  with_pay,
}
import ./main { play }
import ./navigation

// Returns the link in the mail that `step` has the server send to them, if it sends any.
fn link_mailed<E>(name: Str, step: fn() fails E) -> Text? fails E {
  wait(20s)
  since = checkpoint()
  step()
  wait(20s)
  sent = since.outgoing_calls("MAIL {name}@example.com")
  if sent.is_empty() { return none }
  expect sent.size == 1

  // Apart from its link, a mail has only fixed words.
  mail_sent = last_as_reply(sent)
  (link, rest) = mail_sent.body.cut('\n')
  expect Occasion.all.any(it => rest?.trim() == "{it.subject}. Sign in at that link to see it.")
  Text(link)
}

test "each person is mailed when it's their turn, and a stranger never is" with scenarios {
  play(() => {
    Cast { clerk, eve, lou, id } = ready_for_release()
    expect link_mailed("eve", () => change_eves_facts(clerk, with_pay("90,000")))
      == "https://app.example/about-me/{id}"
    expect link_mailed("eve", () => change_eves_facts(clerk, with_pay("91,000"))) is none
    expect link_mailed("lou", () => allow(eve, id, :pay, :exact)) is none
    expect link_mailed("lou", () => clerk.send(releasing(clerk, id)))
      == "https://app.example/requests/{id}"
    expect link_mailed("eve", () => change_eves_facts(clerk, with_pay("92,000"))) is none

    expect link_mailed("eve", () => { _ = ask_about(lou, "eve") }) is not none
    expect link_mailed("zed", () => { _ = ask_about(lou, "zed") }) is none
  })
}

test "an employee whose record is added late is mailed the request that waits" with scenarios {
  play(() => {
    (clerk, _) = (signed_in("admin"), joined("eve"))
    id = ask_about(joined("lou"), "eve")
    expect link_mailed("eve", () => { _ = clerk.send(adding_eves_record()) })
      == "https://app.example/about-me/{id}"
  })
}

type Step = ask_or_withdraw | add_or_remove_record | allow_all | raise_pay
type Steps = List<Step> where it.size <= 8

test "an employee is mailed just when a request comes to need their choice" (steps: Steps)
    with scenarios {
  set_time_limit(2m)
  play(() => {
    (clerk, eve, lou) = (signed_in("admin"), joined("eve"), joined("lou"))
    var open_id: Text? = none
    for turn, step in steps {
      to_choose = eve.send(Server.navigation.waiting()).to_choose
      has_record = to_choose is not none
      link = link_mailed("eve", () => match (step, copy open_id) {
        (:ask_or_withdraw, none) => open_id = ask_about(lou, "eve")
        (:ask_or_withdraw, some(id)) => {
          lou.send(Server.asking.withdraw(id))
          open_id = none
        }
        (:add_or_remove_record, _) if has_record => remove_eves_record(clerk)
        (:add_or_remove_record, _) => _ = clerk.send(adding_eves_record())
        (:allow_all, some(id)) if has_record => {
          for topic in form_about("eve").topics { allow(eve, id, topic, :exact) }
        }
        (:raise_pay, _) if has_record => change_eves_facts(clerk, with_pay("{90_000 + turn}"))
        else => {}
      })

      is_new = to_choose != 1 and eve.send(Server.navigation.waiting()).to_choose == 1
      expect link
        == if is_new { open_id.map(id => Text("https://app.example/about-me/{id}")) } else { none }
    }
  })
}

type Event =
  | raise_pay
  | choose_pay
  | choose_title
  | withdraw
  | turn_down
  | remove_record
  | disable_eve
  | disable_lou

type Events = List<Event> where it.size <= 4

// Eve has allowed only her pay, so an answer that she has yet to choose mustn't count as canceled.
test "a delayed mail to choose again goes just if the request is open and has a canceled consent" (
  events: Events,
) with scenarios {
  set_time_limit(2m)
  play(() => {
    Cast { clerk, eve, lou, id } = asked_about_eve()
    allow(eve, id, :pay, :exact)
    wait(20s)
    set_peer("smtp", :down)

    // An event that's refused changes nothing, so any may follow any other.
    for turn, event in [Event.raise_pay] + events {
      {
        match event {
          :raise_pay => change_eves_facts(clerk, with_pay("{90_000 + turn}"))
          :choose_pay => allow(eve, id, :pay, :exact)
          :choose_title => allow(eve, id, :title, :exact)
          :withdraw => lou.send(Server.asking.withdraw(id))
          :turn_down => clerk.send(turning_down(clerk, id))
          :remove_record => remove_eves_record(clerk)
          :disable_eve => disable(clerk, "eve")
          :disable_lou => disable(clerk, "lou")
        }
      } catch _ {}

      wait(15m)  // The mail is tried again meanwhile, so one that's no longer true is dropped.
    }

    since = checkpoint()
    set_peer("smtp", :ok)
    wait(15m)
    case = clerk.send(Server.desk.one(id))
    is_true = case.status is :open and case.draft.any(line => line.progress is :canceled)
    expect since.outgoing_calls("MAIL eve@example.com").size == Int(is_true)
  })
}

test "an outsider whose address has an accent is mailed too" with scenarios {
  play(() => {
    (clerk, id) = (signed_in("admin"), ask_about(joined("josé"), "eve"))
    expect link_mailed("josé", () => clerk.send(turning_down(clerk, id)))
      == "https://app.example/requests/{id}"
  })
}

test "no fact, and nothing that an outsider typed, reaches a mailbox or the log" with scenarios {
  play(() => {
    since = checkpoint()
    Cast { clerk, eve, lou, id } = ready_for_release()
    from_old_screen = releasing(clerk, id)
    change_eves_facts(clerk, with_pay("90,000"))
    expect clerk.send(from_old_screen) fails e and e.code == "changed_elsewhere"
    allow(eve, id, :pay, :exact)
    allow(eve, id, :start_date, :exact)
    clerk.send(releasing(clerk, id))
    clerk.send(turning_down(clerk, ask_about(lou, "eve")))
    wait(1m)

    // This shows that the search would find a text that was there.
    expect since.places_reached(id).has(:mail("lou@example.com")) and since.was_logged(id)
    for text in [
      "Site Engineer", "June 14", "2021-06-14", "84,000", "90,000", "7,000", "Harbor", "Quay",
    ] {
      expect since.places_reached(text).is_empty()
    }
  })
}
