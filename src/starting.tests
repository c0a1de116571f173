// New hires, whose start date is still to come.
import server/scenarios
import ../share/dollars { usd }
import ../share/facts { Topic, day, starting_on }
import ./account { signed_in }
import ./asking { RequestForm, form_about }
import ./consent { Cast, allow }
import ./desk { releasing, told }
import ./main { play, wait_until }
import ./navigation
import ./record { asked_with, words_told }

with scenarios

// Eve starts on March 10, and has allowed a yes or no to each question. She meets every minimum.
fn new_hire_asked(topics: List<Topic>) -> Cast {
  form = RequestForm {
    ..form_about("eve"),
    topics,
    expected_title: "Site Engineer",
    latest_start: day("2027-04-01"),
    least_pay: usd("80,000"),
    period: :year,
    earliest_end: day("2027-03-01"),
  }

  cast = asked_with(starting_on("2027-03-10"), form)
  for topic in topics { allow(cast.eve, cast.id, topic, :yes_or_no) }
  cast
}

test "a new hire's pay waits for their first day, and the sender sees no difference" {
  play(() => {
    Cast { id, .. } = new_hire_asked([:pay])
    wait_until("2027-03-09T23:59")
    (clerk, lou) = (signed_in("admin"), signed_in("lou"))
    expect clerk.send(releasing(clerk, id)) fails e and e.message.contains("hasn't started")
    expect clerk.send(Server.desk.one(id)).stage is :with_employee
    expect clerk.send(Server.navigation.waiting()).to_release == 0
    before = (lou.send(Server.asking.list()), lou.send(Server.asking.one(id)))
    expect before.1.status is :open and told(lou, id) is none

    wait_until("2027-03-10T00:00")
    expect clerk.send(Server.navigation.waiting()).to_release == 1
    expect (lou.send(Server.asking.list()), lou.send(Server.asking.one(id))) == before
    clerk.send(releasing(clerk, id))
    expect words_told(lou, id) == ["Yes"]
  })
}

test "a new hire's response goes at once if it gives their exact start date, or says nothing" {
  is_silent = each(false, true)
  play(() => {
    Cast { clerk, eve, lou, id } = new_hire_asked([:start_date, :pay])
    expect clerk.send(releasing(clerk, id)) fails e and e.message.contains("hasn't started")

    allow(eve, id, :start_date, if is_silent { :nothing } else { :exact })
    if is_silent { allow(eve, id, :pay, :nothing) }
    clerk.send(releasing(clerk, id))
    expect words_told(lou, id)
      == if is_silent { ["No answer", "No answer"] } else { ["Yes: March 10, 2027", "Yes"] }
  })
}
