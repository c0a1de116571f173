import calls { Seen }
import test_tabs { css }
import server/scenarios { Checkpoint, checkpoint, kill, move_clock, set_peer, start, wait }
import ../share/facts { Facts, Topic, day, ending_on }
import ./asking
import ./consent
import ./desk
import ./helpers {
  Cast, all_four, allow, asked_about_eve, canceled_topics, change_eves_facts, changing_eves_facts,
  disable, enable, hired, id_of, joined, leaving_on_march_2, preview_of, releasing, signed_in,
  title_and_pay, wait_until, with_pay, words_told,
}
import ./main { play }
import ./people
import ./racing { each_start }

with scenarios

// Returns the request that each mail to Eve links to. They all have to ask her to choose again.
fn mailed_about(since: Checkpoint) -> List<Text> {
  sent = since.outgoing_calls("MAIL eve@example.com")
  expect sent.all(mail => mail.contains("Your consent was canceled, so please choose again."))
  sent.map(mail => mail.body.lines()[0].replace("https://app.example/about-me/", "")).sorted()
}

test "a response from the last minute of the last day stays as it was, and brings no mail" {
  play(() => {
    Cast { clerk, lou, id, .. } = leaving_on_march_2()
    wait_until("2027-03-02T23:59")
    since = checkpoint()
    clerk.send(releasing(clerk, id))
    expect words_told(lou, id) == ["No answer", "June 14, 2021", "Yes", "March 2, 2027"]

    before = lou.send(Server.asking.one(id))
    wait_until("2027-03-03T12:00")
    expect lou.send(Server.asking.one(id)) == before and mailed_about(since).is_empty()
  })
}

test "when the last day runs out, the employee is mailed once, even after a restart" {
  play(() => {
    Cast { eve, id, .. } = leaving_on_march_2()
    wait(1m)
    (since, updated_at) = (checkpoint(), eve.send(Server.consent.overview()).updated_at)
    wait_until("2027-03-02T23:59")
    expect mailed_about(since).is_empty()
    wait_until("2027-03-03T01:00")
    expect mailed_about(since) == [id]

    kill()
    start([])
    wait(25h)
    expect mailed_about(since) == [id] and since.outgoing_calls("MAIL lou").is_empty()
    expect eve.send(Server.consent.overview()).updated_at == updated_at
  })
}

test "there's one mail for each open request that lost a consent, and none for any other" {
  play(() => {
    Cast { eve, id, .. } = leaving_on_march_2()
    senders = ["both", "neither", "withdrawn"].map(name => joined(name))
    ids = senders.map(sender => sender.send(Server.asking.ask(all_four())))
    for topic in Topic.all {
      allow(eve, ids[0], topic, :exact)
      allow(eve, ids[1], topic, if topic is :title | :pay { :nothing } else { :exact })
      allow(eve, ids[2], topic, :exact)
    }

    senders[2].send(Server.asking.withdraw(ids[2]))
    wait(1m)
    since = checkpoint()
    wait_until("2027-03-03T01:00")
    expect mailed_about(since) == [id, ids[0]].sorted()
  })
}

test "a day that runs out on hold, with the server stopped, is mailed and isn't undone" {
  play(() => {
    Cast { clerk, id, .. } = leaving_on_march_2()
    disable(clerk, "eve")
    wait_until("2027-03-02T12:00")
    since = checkpoint()
    kill()
    wait_until("2027-03-04T12:00")
    start([])
    wait(1m)
    expect mailed_about(since) == [id]

    change_eves_facts(clerk, ending_on("2027-12-31"))
    eve = enable(clerk, "eve")
    expect eve.send(Server.consent.review(id)).draft.map(it => it.progress)
      == [:chosen, :chosen, :canceled, :canceled]
    expect preview_of(eve, id, :pay).options[1].answer.written() == "Yes"
  })
}

test "a past date is mailed when it's entered, and a day that was put off brings no more mail" {
  last_day = each("2027-02-28", "2027-12-31", "9999-12-30", "9999-12-31")
  play(() => {
    Cast { clerk, eve, id, .. } = leaving_on_march_2()
    wait(1m)
    since = checkpoint()
    change_eves_facts(clerk, ending_on(last_day))
    allow(eve, id, :pay, :exact)
    wait_until("2027-03-04T12:00")
    expect mailed_about(since) == [id] and canceled_topics(eve, id) == [:end_date]
  })
}

type Meanwhile = chooses_both | chooses_pay | withdrawn

test "a mail that an outage has delayed goes only if there's still something to choose again" {
  meanwhile = each(Meanwhile.all)
  play(() => {
    form = title_and_pay()
    Cast { eve, lou, id, .. } = asked_about_eve(form: form, facts: ending_on("2027-03-02"))
    for topic in form.topics { allow(eve, id, topic, :exact) }
    wait_until("2027-03-02T23:00")
    set_peer("smtp", :down)
    wait_until("2027-03-03T00:10")
    if meanwhile is :withdrawn {
      lou.send(Server.asking.withdraw(id))
    } else {
      allow(eve, id, :pay, :exact)
    }

    if meanwhile is :chooses_both { allow(eve, id, :title, :exact) }

    wait_until("2027-03-03T00:20")
    since = checkpoint()
    set_peer("smtp", :ok)
    wait_until("2027-03-03T02:00")
    expect since.outgoing_calls("MAIL eve@example.com").size == Int(meanwhile is :chooses_pay)
    expect mailed_about(since).all(mailed => mailed == id)
  })
}

test "a clerk's change to the pay brings the same words as a last day" {
  play(() => {
    Cast { clerk, id, .. } = leaving_on_march_2()
    wait(1m)
    since = checkpoint()
    change_eves_facts(clerk, Facts { ..with_pay("90,000"), end_date: day("2027-03-02") })
    wait(1m)
    expect mailed_about(since) == [id]
  })
}

test "a release and a later end date that race the end of the day bring back no consent" {
  starting = each_start()
  play(() => {
    Cast { clerk, eve, id, .. } = leaving_on_march_2()
    allow(eve, id, :end_date, :nothing)
    staying = changing_eves_facts(clerk, ending_on("2027-12-31"))
    (release, start_date) = (releasing(clerk, id), Seen.of(preview_of(eve, id, :start_date)))
    wait(20s)
    since = checkpoint()

    // The server takes a moment to notice a jump, so these calls can come before it has saved.
    move_clock(48h)
    won = starting.race(i => match i {
      0 => clerk.post_call(release)
      1 => clerk.post_call(staying)
      else => eve.post_call(Server.consent.choose(start_date, :nothing))
    })

    wait(20s)
    expect won == [false, true, true]
    expect canceled_topics(eve, id) == [:pay] and mailed_about(since) == [id]
  })
}

// ## Through the page

test "the office's open screens mark a leaver once their last day is over" with test_tabs {
  play(() => {
    Cast { clerk, id, .. } = leaving_on_march_2()
    _ = hired(clerk, "fay")
    clerk.send(Server.people.set_role(id_of(clerk, "eve"), :clerk))
    wait_until("2027-03-02T23:59")
    (staff, accounts) = (clerk.open_tab("/employees"), clerk.open_tab("/people"))
    request = clerk.open_tab("/desk/{id}")
    expect staff.texts(css("h2, .row-link")) == ["eve", "fay"]
    expect not accounts.is_visible("Left") and request.count(css(".alert")) == 0

    wait_until("2027-03-03T00:01")
    expect staff.texts(css("h2, .row-link")) == ["fay", "Left", "eve"]
    expect staff.texts(css("section td"))
      == ["eve", "eve@example.com", "Site Engineer", "Jun 14, 2021", "Mar 2, 2027", "Mar 1, 2027"]
    expect accounts.texts(css("td .row span")) == ["Admin", "Clerk", "Left", "Employee", "Outsider"]
    expect request.texts(css(".alert")) == ["eve has left, and no longer works here."]
    expect request.is_disabled("Release the response")
    expect signed_in("eve").send(Server.desk.queue()).size == 1
  })
}

test "a leaver is listed only under Left, and still signs in and reads a copy as it was"
    with test_tabs {
  play(() => {
    Cast { clerk, id, .. } = leaving_on_march_2()
    clerk.send(releasing(clerk, id))
    change_eves_facts(clerk, ending_on("2021-06-14"))
    office = clerk.open_tab("/employees")
    expect office.texts(css("h2, .row-link")) == ["Left", "eve"]
      and office.is_visible("Everyone has left.")
    expect clerk.open_tab("/people").texts(css("tbody .badge")) == ["Left"]

    tab = signed_in("eve").open_tab("/about-me")
    expect tab.texts(css(".facts dd"))
      == ["Site Engineer", "June 14, 2021", "$84,000 a year", "June 14, 2021"]
    tab.click("Harbor Lettings: Lease of 12 Quay Street")
    expect tab.texts(css(".lines dd")) == ["No answer", "June 14, 2021", "Yes", "March 2, 2027"]
  })
}

test "after a last day, the draft says that title and pay are to be chosen again" with test_tabs {
  play(() => {
    form = title_and_pay()
    Cast { clerk, eve, id, .. } = asked_about_eve(form: form, facts: ending_on("2027-03-02"))
    for topic in form.topics { allow(eve, id, topic, :exact) }
    wait_until("2027-03-03T09:00")
    for tab in [eve.open_tab("/about-me/{id}"), clerk.open_tab("/desk/{id}")] {
      expect tab.texts(css(".lines dd"))
        == ["Canceled, to be chosen again", "Canceled, to be chosen again"]
    }
  })
}
