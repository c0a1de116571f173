// Starts this build on what an earlier one (f9da054) saved in a scene, which is in earlier_data/.
// This build would refuse some of it, so it can't be made again. It has:
// - Eve, a "Co-Director". Lou and Max expected "Co－Director", and asked about her pay. She allowed
//   a yes or no to both, and previewed No for the title.
// - Gus, an "Analyst, Grade 12". Both expected that, with a right-to-left mark before each digit.
//   He allowed Max a yes or no, and Lou nothing.
// - Fay, whose start date is 0021-06-14. Lou has sent her the usual request.
// Max's responses have been released, and Lou's requests are open.
import test_tabs { css }
import server/scenarios { Checkpoint, kill, start, wait }
import ../share/facts { usual_facts }
import ./asking
import ./consent
import ./desk
import ./helpers { allow, canceled_topics, releasing, signed_in, words_told }
import ./main { play_on }

with scenarios

const journal: [u8] = embed "earlier_data/state.0"
const spare_journal: [u8] = embed "earlier_data/state.1"

fn play_on_earlier_data(scene: fn()) {
  play_on([("data/state.0", journal), ("data/state.1", spare_journal)], scene)
}

fn request_id(sender: Str, employee: Str) -> Text {
  sent = signed_in(sender).send(Server.asking.list())
  copy (sent.first_where(it => it.inquiry.employee_name == employee) else panic("not asked")).id
}

test "a record with a start date before 1900 opens, and can be corrected" with test_tabs {
  play_on_earlier_data(() => {
    (clerk, fay) = (signed_in("admin"), signed_in("fay"))
    allow(fay, request_id("lou", "fay"), :pay, :exact)
    tab = clerk.open_tab("/employees")
    tab.click("fay")
    expect tab.value("Start date") == "0021-06-14"
    tab.type("Start date", "2021-06-14")
    tab.click("Save")
    expect fay.send(Server.consent.overview()).facts == usual_facts()
  })
}

test "an earlier request isn't reworded, and no earlier copy changes" {
  about_gus = "Is their job title “Analyst, Grade \u{200f}1\u{200f}2”?"
  play_on_earlier_data(() => {
    waiting = signed_in("lou").send(Server.asking.one(request_id("lou", "gus")))
    expect waiting.inquiry.questions.map(it => it.written()) == [about_gus]

    wait(1m)
    lines = ["eve", "gus"].map(name => {
      letter = signed_in("max").send(Server.asking.one(request_id("max", name))).letter
      letter.map(it => Text("{it.lines[0].question} {it.lines[0].answer.written()}")) else ""
    })

    expect lines == ["Is their job title “Co\u{ff0d}Director”? No", "{about_gus} Yes"]
  })
}

test "a No that was previewed for a title isn't released as Yes until it's chosen again"
    with test_tabs {
  play_on_earlier_data(() => {
    (clerk, eve, id) = (signed_in("admin"), signed_in("eve"), request_id("lou", "eve"))
    expect clerk.send(releasing(clerk, id)) fails e and e.message.contains("hasn't chosen")
    expect canceled_topics(eve, id) == [:title]

    tab = eve.open_tab("/about-me/{id}")
    expect tab.has_text(
      css(".alert"),
      "The way that we compare job titles was changed after you chose",
    )
    tab.click("Job title: Only yes or no")
    kill()
    start([])
    clerk.send(releasing(clerk, id))
    expect words_told(signed_in("lou"), id) == ["Yes", "Yes"]
  })
}

test "an employee is mailed once for an open request whose consent to a title is outdated" {
  play_on_earlier_data(() => {
    wait(1m)
    kill()
    start([])
    wait(1m)
    links = Checkpoint {}.outgoing_calls("MAIL").map(mail => Text(mail.body.lines()[0]))
    expect links == ["https://app.example/about-me/{request_id("lou", "eve")}"]

    // Silence isn't a consent, so it stands.
    expect signed_in("admin").send(Server.desk.one(request_id("lou", "gus"))).stage is :ready
  })
}
