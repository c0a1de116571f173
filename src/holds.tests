import server/scenarios { TestClient }
import ./account { joined, signed_in }
import ./asking { RequestForm, form_about }
import ./consent { Cast, allow }
import ./desk { releasing, told, turning_down }
import ./employees { hired }
import ./main { play }
import ./people { disable, enable, id_of }
import ./racing { each_start }

with scenarios

// Lou has asked for Eve's pay, and she has allowed the exact value.
fn pay_allowed() -> Cast {
  (clerk, lou) = (signed_in("admin"), joined("lou"))
  eve = hired(clerk, "eve")
  form = RequestForm { ..form_about("eve"), topics: [:pay], least_pay: none }
  id = lou.send(Server.asking.ask(form))
  allow(eve, id, :pay, :exact)
  Cast { clerk, eve, lou, id }
}

fn pay_told(outsider: TestClient, id: Str) -> Text? {
  told(outsider, id).map(answers => answers[0].written())
}

test "pay isn't released while the employee is disabled, and the sender sees no difference" {
  play(() => {
    Cast { clerk, lou, id, .. } = pay_allowed()
    from_old_screen = releasing(clerk, id)
    before = (lou.send(Server.asking.list()), lou.send(Server.asking.one(id)))
    disable(clerk, "eve")
    for release in [from_old_screen, releasing(clerk, id)] {
      expect clerk.send(release) fails e and e.message.contains("on hold")
    }

    expect clerk.send(Server.desk.sent_letter(id)) is none
    expect (lou.send(Server.asking.list()), lou.send(Server.asking.one(id))) == before

    _ = enable(clerk, "eve")
    clerk.send(releasing(clerk, id))
    expect pay_told(lou, id) == "$84,000 a year"
  })
}

test "pay isn't released while the sender is disabled, and the employee can take it back" {
  play(() => {
    Cast { clerk, eve, id, .. } = pay_allowed()
    disable(clerk, "lou")
    expect clerk.send(releasing(clerk, id)) fails e and e.message.contains("on hold")

    expect eve.send(Server.consent.overview()).requests.map(it => it.id) == [id]
    allow(eve, id, :pay, :nothing)
    expect clerk.send(releasing(clerk, id)) fails e and e.message.contains("on hold")

    lou = enable(clerk, "lou")
    clerk.send(releasing(clerk, id))
    expect pay_told(lou, id) == "No answer"
  })
}

test "a hold lasts until both accounts are enabled, and a clerk can still turn it down" {
  play(() => {
    Cast { clerk, id, .. } = pay_allowed()
    disable(clerk, "eve")
    disable(clerk, "lou")
    lou = enable(clerk, "lou")
    expect clerk.send(releasing(clerk, id)) fails e and e.message.contains("on hold")
    clerk.send(turning_down(clerk, id))
    expect pay_told(lou, id) == "No answer"
  })
}

test "a release that races the disabling of both parties goes through only if it's first" {
  starting = each_start()
  play(() => {
    Cast { clerk, id, .. } = pay_allowed()
    racing = [
      releasing(clerk, id),
      Server.people.set_disabled(id_of(clerk, "eve"), true),
      Server.people.set_disabled(id_of(clerk, "lou"), true),
    ]
    won = starting.race(i => clerk.post_call(racing[i]))
    expect won[1] and won[2]
    if starting.is_in_turn() { expect won[0] == (starting.turns[0] == 0) }
    expect (clerk.send(Server.desk.sent_letter(id)) is not none) == won[0]
  })
}
