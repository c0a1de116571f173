import server/scenarios { TestClient, wait }
import ./account { joined, signed_in }
import ./asking { ask_about }
import ./employees { hired }
import ./main { play }

with scenarios

// Lou, a landlord, has asked all three questions about Eve.
pub type Cast { pub clerk: TestClient, pub eve: TestClient, pub lou: TestClient, pub id: Text }

pub fn asked_about_eve() -> Cast {
  (clerk, lou) = (signed_in("admin"), joined("lou"))
  eve = hired(clerk, "eve")
  id = ask_about(lou, "eve")
  Cast { clerk, eve, lou, id }
}

pub fn preview_of(employee: TestClient, id: Str, topic: Topic) -> Preview {
  previews = employee.send(Server.consent.review(id)).previews
  previews.first_where(it => it.topic == topic) else panic("that wasn't asked")
}

pub fn allow(employee: TestClient, id: Str, topic: Topic, choice: Choice) {
  employee.send(Server.consent.choose(Seen.of(preview_of(employee, id, topic)), choice))
}

test "an employee previews what each choice would tell" {
  play(() => {
    Cast { eve, id, .. } = asked_about_eve()
    expect preview_of(eve, id, :pay).options == [
      Option { choice: :exact, answer: Answer { value: "$84,000 a year", is_met: true } },
      Option { choice: :yes_or_no, answer: Answer { is_met: true } },
      Option { choice: :nothing, answer: Answer {} },
    ]
    expect allow(eve, id, :title, :yes_or_no) fails e and e.message.contains("named no minimum")
  })
}

test "nobody else can preview or choose, whether a clerk, a colleague or the outsider" {
  play(() => {
    Cast { clerk, eve, lou, id } = asked_about_eve()
    choosing = Server.consent.choose(Seen.of(preview_of(eve, id, :pay)), :exact)
    for other in [hired(clerk, "fay"), clerk, lou] {
      expect other.send(Server.consent.review(id)) fails e and e.kind is :not_found
      expect other.send(choosing) fails e and e.kind is :not_found
    }
  })
}

test "a choice that arrives late doesn't undo a newer one" {
  play(() => {
    Cast { eve, id, .. } = asked_about_eve()
    late = Server.consent.choose(Seen.of(preview_of(eve, id, :pay)), :exact)
    allow(eve, id, :pay, :yes_or_no)
    allow(eve, id, :pay, :nothing)
    expect eve.send(late) fails e and e.message.contains("changed since you saw it")
    expect preview_of(eve, id, :pay).decision?.choice == :nothing
  })
}

test "nothing can be chosen once a request is withdrawn or has expired" {
  play(() => {
    Cast { eve, lou, id, .. } = asked_about_eve()
    lou.send(Server.asking.withdraw(id))
    expect allow(eve, id, :pay, :exact) fails e and e.message == "This request has been withdrawn."
    second = ask_about(lou, "eve")
    wait(720h)
    expect allow(signed_in("eve"), second, :pay, :exact) fails e
      and e.message == "This request has expired."
  })
}
