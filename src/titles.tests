// A yes or no about a title, from the outsider's form to the released copy.
import test_tabs { css }
import server/scenarios
import ../share/facts { Facts, Title, usual_facts }
import ./asking { RequestForm }
import ./helpers { Cast, allow, asked_about_eve, form_about, releasing }
import ./main { play }

fn expecting(title: Title) -> RequestForm {
  RequestForm { ..form_about("eve"), topics: [:title], expected_title: title }
}

test "unseen right-to-left marks don't reorder a question, on any screen"
    with scenarios, test_tabs {
  question = "Is their job title “Analyst, Grade 12”?"
  play(() => {
    Cast { clerk, eve, lou, id } = asked_about_eve(
      form: expecting("Analyst, Grade \u{200f}1\u{200f}2"),
      facts: Facts { ..usual_facts(), title: "Analyst, Grade 12" },
    )
    tabs = [
      lou.open_tab("/requests/{id}"),
      eve.open_tab("/about-me/{id}"),
      clerk.open_tab("/desk/{id}"),
    ]
    for tab in tabs {
      expect tab.screen().contains(question) and not tab.screen().contains("\u{200f}")
    }

    allow(eve, id, :title, :yes_or_no)
    clerk.send(releasing(clerk, id))
    for tab in tabs {
      tab.reload()
      expect tab.texts(css(".lines dt, .lines dd")) == [question, "Yes"]
    }
  })
}
