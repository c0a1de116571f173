import test_tabs { css }
import server/scenarios { wait }
import ./helpers { Cast, ask_about, joined, ready_for_release, releasing, signed_in, turning_down }
import ./main { play }

test "a copy says who was told, about whom, and on which day" with scenarios, test_tabs {
  play(() => {
    Cast { clerk, lou, id, .. } = ready_for_release()
    wait(50h)
    clerk.send(releasing(clerk, id))

    tab = lou.open_tab("/requests/{id}")
    expect tab.texts(css(".addressing dd")) == ["lou, Harbor Lettings", "eve (eve@example.com)", id]
    expect tab.texts(css(".lines dt")) == [
      "What is their job title?",
      "Is their start date on or before June 14, 2021?",
      "Is their pay at least $7,000 a month, before tax?",
    ]
    expect tab.texts(css(".stamp b"))[0].equals_no_case_ascii("Mar 3, 2027")
    expect tab.has_text(css(".signature"), "Released by Admin on Mar 3, 2027, 11:00")
  })
}

test "the file lists released responses, newest first, and finds one by its reference"
    with scenarios, test_tabs {
  play(() => {
    Cast { clerk, lou, id, .. } = ready_for_release()
    turned_down = ask_about(lou, "zed")
    clerk.send(turning_down(clerk, turned_down))
    _ = ask_about(lou, "abe")
    wait(24h)
    clerk.send(releasing(clerk, id))

    tab = clerk.open_tab("/copies")
    expect tab.texts(css("tbody td")).map(text => text.words().list().join(" ")) == [
      "eve eve@example.com",
      "Harbor Lettings lou@example.com",
      "Job title, Pay",
      "Mar 2, 2027 by Admin",
      id,
      "zed zed@example.com",
      "Harbor Lettings lou@example.com",
      "Nothing",
      "Mar 1, 2027 by Admin",
      turned_down,
    ]

    tab.type(css("input[type=search]"), turned_down.lower_ascii())
    wait(2s)
    expect tab.texts(css(".row-link")) == ["zed"]
    tab.click("zed")
    expect tab.address() == "/desk/{turned_down}"
  })
}

test "the file has 25 copies to a page, and a search covers every page" with scenarios, test_tabs {
  play(() => {
    clerk = signed_in("admin")
    var ids = List<Text>()
    for sender in [joined("lou"), joined("max")] {
      for _ in 0..13 {
        id = ask_about(sender, "eve")
        clerk.send(turning_down(clerk, id))
        ids.push(id)
        wait(1s)
      }
    }

    (tab, references) = (clerk.open_tab("/copies"), css("tbody td:last-child"))
    expect tab.texts(references) == ids[1..].reversed()
    tab.click("Next page")
    expect tab.texts(references) == [ids[0]]

    tab.type(css("input[type=search]"), "HARBOR max@")
    wait(2s)
    expect tab.texts(references) == ids[13..].reversed()
  })
}
