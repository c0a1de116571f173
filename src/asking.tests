import test_tabs { css }
import server/scenarios { anonymous, checkpoint, kill, start, wait }
import ../share/facts { Facts, day, usual_facts }
import ./helpers { ask_about, disable, form_about, hired, joined, signed_in }
import ./main { play }
import ./racing { each_start }

with scenarios

test "each topic is asked once, and a minimum for any other is ignored" {
  asked = RequestForm { ..form_about("eve"), topics: [:start_date, :title, :start_date] }
  expect asked.questions() == [:title(none), :start_date(day("2021-06-14"))]
}

// By Unicode's rules for direction, a mark or a filler can move the characters around it, and the
// two joiners can't. No character outside these ranges is unseen.
test "no character that a yes overlooks is left in the question, apart from a joiner" {
  set_time_limit(2m)
  facts = Facts { ..usual_facts(), title: "Grade 1.2" }
  (first, last) = each((0, 0xd7ff), (0xe000, 0x1ffff), (0xe0000, 0xe0fff))
  for code in first..=last {
    char = Char.of(u32(code)) else panic("that isn't a character")
    expected_title = Title.of("Grade 1.{char}2")
    question = RequestForm { ..form_about("eve"), topics: [:title], expected_title }.questions()[0]
    is_left_out = question.is_met_by(facts) == true and char is not '\u{200c}' | '\u{200d}'
    expect question == :title(if is_left_out { some(facts.title) } else { expected_title })
  }
}

test "an expected title with nothing to see counts as blank" {
  asked = RequestForm { ..form_about("eve"), topics: [:title], expected_title: " \u{200f}" }
  expect asked.questions() == [:title(none)]
}

test "a request needs a question, and someone else to be about" {
  play(() => {
    lou = joined("Lou")
    expect lou.send(Server.asking.ask(RequestForm { ..form_about("eve"), topics: [] })) fails e
      and e.message == "Ask at least one question."
    expect ask_about(lou, "lou") fails e and e.message.contains("your own address")
    expect ask_about(anonymous(), "eve") fails e and e.kind is :signed_out
  })
}

test "only its sender sees or withdraws a request, and may then ask again" {
  play(() => {
    (lou, mal) = (joined("lou"), joined("mal"))
    id = ask_about(lou, "eve")
    expect mal.send(Server.asking.list()).is_empty()
    expect mal.send(Server.asking.one(id)) fails e and e.kind is :not_found
    expect mal.send(Server.asking.withdraw(id)) fails e and e.kind is :not_found

    expect ask_about(lou, "EVE") fails e and e.message.contains("already have a request waiting")
    lou.send(Server.asking.withdraw(id))
    wait(1s)
    _ = ask_about(lou, "eve")
    expect lou.send(Server.asking.list()).map(it => it.status) == [:open, :withdrawn]
  })
}

test "nobody sends more than 20 requests in a day, even by withdrawing them" {
  play(() => {
    lou = joined("lou")
    for _ in 0..20 { lou.send(Server.asking.withdraw(ask_about(lou, "eve"))) }
    expect ask_about(lou, "eve") fails e and e.message.contains("20 requests a day")
    wait(24h)
    _ = ask_about(signed_in("lou"), "eve")
  })
}

test "one mailbox shares its 20 requests, even those that are withdrawn or from a disabled account" {
  play(() => {
    clerk = signed_in("admin")
    _ = hired(clerk, "eve")
    (plain, a, b, d) = (joined("max"), joined("Max+a"), joined("max+b+c"), joined("max+d"))
    _ = ask_about(plain, "first")
    wait(30m)
    for n in 0..7 { _ = ask_about(plain, "open{n}") }
    for n in 0..7 { a.send(Server.asking.withdraw(ask_about(a, "withdrawn{n}"))) }
    for n in 0..5 { _ = ask_about(b, "disabled{n}") }
    disable(clerk, "max+b+c")

    since = checkpoint()
    expect ask_about(plain, "eve") fails e and e.message.contains("20 requests a day")
    expect ask_about(d, "eve") fails e and e.message.contains("20 requests a day")
    wait(1m)
    expect since.outgoing_calls("MAIL eve@example.com").is_empty()

    for other in [joined("maxine"), joined("max@example.org")] { _ = ask_about(other, "eve") }
    wait(1m)
    expect since.outgoing_calls("MAIL eve@example.com").size == 2

    // Only the first of the 20 stops counting, 24 hours after it was sent.
    wait(23h + 27m)
    expect ask_about(d, "eve") fails e and e.message.contains("20 requests a day")
    wait(1m)
    _ = ask_about(d, "eve")
    expect ask_about(d, "fay") fails e and e.message.contains("20 requests a day")
  })
}

test "a request expires after 30 days" {
  play(() => {
    id = ask_about(joined("lou"), "eve")
    wait(719h)
    expect signed_in("lou").send(Server.asking.one(id)).status is :open
    wait(1h)
    expect signed_in("lou").send(Server.asking.one(id)).status is :expired
  })
}

test "a request is saved once, even if it's sent again after the server is killed" {
  play(() => {
    lou = joined("lou")
    same_call = lou.with_header("idempotency-key", "k1")
    id = ask_about(same_call, "eve")
    kill()
    start([])
    expect ask_about(same_call, "eve") == id
    expect lou.send(Server.asking.list()).size == 1
  })
}

test "requests that race can't leave an outsider with two waiting about one address" {
  starting = each_start()
  play(() => {
    (lou, mal) = (joined("lou"), joined("mal"))
    (callers, asking) = ([copy lou, copy lou, mal], Server.asking.ask(form_about("eve")))
    won = starting.race(i => callers[i].post_call(asking))
    expect won[0] != won[1] and won[2]
    expect lou.send(Server.asking.list()).size == 1
  })
}

test "of three accounts that race for their mailbox's last request, just one gets it" {
  starting = each_start()
  play(() => {
    senders = [joined("max"), joined("max+a"), joined("max+b")]
    for n in 0..19 { _ = ask_about(senders[n % 3], "earlier{n}") }
    asking = Server.asking.ask(form_about("eve"))
    won = starting.race(i => senders[i].post_call(asking))
    expect won.count(it => it) == 1
    if starting.is_in_turn() { expect won.find(true) == starting.turns.find(0) }
  })
}

// ## Through the page

test "a lender asks two questions, and then withdraws them" with test_tabs {
  play(() => {
    tab = joined("lou").open_tab("/requests")
    tab.click("Ask about an employee")
    tab.type("Employee's name", "Eve Marsh")
    tab.type("Employee's work email", "eve@example.com")
    tab.type("What it's for", "A car loan")
    tab.type("Your company", "Tern Bank")
    tab.type("You are a", "Lender")
    tab.click("Send the request")
    expect tab.is_visible("Ask at least one question.")

    tab.click("Start date")
    tab.click("6 months ago")
    tab.click("Pay")
    tab.type("At least, in dollars", "4,500")
    tab.type("Per", "month")
    tab.set_network(each(:ok, :lost_reply(1)))
    tab.click("Send the request")
    wait(45s)
    expect tab.texts(css("main li")) == [
      "Is their start date on or before September 1, 2026?",
      "Is their pay at least $4,500 a month, before tax?",
    ]
    expect tab.has_text(css(".details"), "lou, lender") and tab.is_visible("Expires Mar 31, 2027")

    tab.click("Withdraw the request")
    tab.click("Withdraw")
    tab.click("My requests")
    expect tab.texts(css("tbody td"))[1..] == ["Start date, Pay", "Mar 1, 2027", "Withdrawn"]

    tab.click("Ask about an employee")
    expect tab.value("Your company") == "Tern Bank" and tab.value("You are a") == "lender"
  })
}

test "a lender asks about the end date, which comes last" with test_tabs {
  (button, question) = each<(Text?, Text)>(
    (none, "What is their end date?"),
    ("Today", "Does their employment last until at least March 1, 2027?"),
    ("In 6 months", "Does their employment last until at least September 1, 2027?"),
    ("In 1 year", "Does their employment last until at least March 1, 2028?"),
  )
  play(() => {
    tab = joined("lou").open_tab("/ask")
    tab.type("Employee's name", "Eve Marsh")
    tab.type("Employee's work email", "eve@example.com")
    tab.type("What it's for", "A car loan")
    tab.type("Your company", "Tern Bank")
    expect tab.texts(css(".topic")) == ["Job title", "Start date", "Pay", "End date"]
    tab.click("End date")
    tab.click("Pay")
    if button is some(label) { tab.click(label) }
    tab.click("Send the request")
    expect tab.texts(css("main li")) == ["What is their pay, before tax?", question]
  })
}

test "accounts that share a mailbox stay separate, and are shown in full" with test_tabs {
  play(() => {
    (eve, senders) = (hired(signed_in("admin"), "eve"), [joined("max+a"), joined("max+b")])
    ids = senders.map(sender => ask_about(sender, "eve"))
    for at, tag in ["a", "b"] {
      (sender, others_id) = (senders[at], ids[1 - at])
      expect sender.send(Server.asking.list()).map(it => it.id) == [ids[at]]
      expect sender.send(Server.asking.one(others_id)) fails e and e.kind is :not_found
      expect sender.send(Server.asking.withdraw(others_id)) fails e and e.kind is :not_found
      expect eve.open_tab("/about-me/{ids[at]}").is_visible("max+{tag}@example.com")
    }
  })
}

test "after a reload, a topic that's ticked still shows its minimum" with test_tabs {
  play(() => {
    tab = joined("lou").open_tab("/ask")
    tab.type("Employee's name", "Eve Marsh")
    tab.click("Pay")
    wait(5s)
    tab.set_allowed(:dialogs, true)
    tab.reload()
    expect tab.is_checked("Pay") == tab.is_visible("At least, in dollars")
  })
}
