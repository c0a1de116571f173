import server/scenarios { checkpoint, last_as_reply, wait }
import ./asking { ask_about }
import ./consent { Cast, allow }
import ./desk { ready_for_release, releasing }
import ./employees { change_eves_facts, with_pay }
import ./main { play }

// Returns the link in the mail that `step` has the server send to them, if it sends any.
fn link_mailed<E>(name: Str, step: fn() fails E) -> Text? fails E {
  wait(20s)
  since = checkpoint()
  step()
  wait(20s)
  sent = since.outgoing_calls("MAIL {name}@example.com")
  if sent.is_empty() { return none }
  expect sent.size == 1
  Text(last_as_reply(sent).body.lines()[0])
}

test "each person is mailed when it's their turn, and a stranger never is" with scenarios {
  play(() => {
    Cast { clerk, eve, lou, id } = ready_for_release()
    expect link_mailed("eve", () => change_eves_facts(clerk, with_pay("90,000")))
      == "https://app.example/about-me/{id}"
    expect link_mailed("eve", () => change_eves_facts(clerk, with_pay("91,000"))) is none
    expect link_mailed("lou", () => allow(eve, id, :pay, :exact)) is none
    expect link_mailed("lou", () => clerk.send(releasing(clerk, id)))
      == "https://app.example/requests/{id}"
    expect link_mailed("eve", () => change_eves_facts(clerk, with_pay("92,000"))) is none

    expect link_mailed("eve", () => { _ = ask_about(lou, "eve") }) is not none
    expect link_mailed("zed", () => { _ = ask_about(lou, "zed") }) is none
  })
}
