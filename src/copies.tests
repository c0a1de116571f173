import test_tabs { css }
import server/scenarios { wait }
import ./asking { ask_about }
import ./consent { Cast }
import ./desk { ready_for_release, releasing, turning_down }
import ./main { play }

test "the file lists released responses, newest first, and finds one by its reference"
    with scenarios, test_tabs {
  play(() => {
    Cast { clerk, lou, id, .. } = ready_for_release()
    turned_down = ask_about(lou, "zed")
    clerk.send(turning_down(clerk, turned_down))
    _ = ask_about(lou, "abe")
    wait(24h)
    clerk.send(releasing(clerk, id))

    tab = clerk.open_tab("/copies")
    expect tab.texts(css("tbody td")).map(text => text.words().list().join(" ")) == [
      "eve eve@example.com",
      "Harbor Lettings lou@example.com",
      "Job title, Pay",
      "Mar 2, 2027 by Admin",
      id,
      "zed zed@example.com",
      "Harbor Lettings lou@example.com",
      "Nothing",
      "Mar 1, 2027 by Admin",
      turned_down,
    ]

    tab.type(css("input[type=search]"), turned_down.lower_ascii())
    wait(2s)
    expect tab.texts(css(".row-link")) == ["zed"]
    tab.click("zed")
    expect tab.address() == "/desk/{turned_down}"
  })
}
