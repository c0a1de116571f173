import test_tabs { css }
import server/scenarios { becomes_true }
import ./asking
import ./helpers { Cast, ask_about, change_eves_facts, joined, ready_for_release, with_pay }
import ./main { play }

test "each person starts at their own screen, and sees what waits for them"
    with scenarios, test_tabs {
  play(() => {
    Cast { clerk, eve, lou, .. } = ready_for_release()
    mal = joined("mal")
    mal.send(Server.asking.withdraw(ask_about(mal, "eve")))
    _ = ask_about(mal, "eve")

    (office, eves, lous) = (clerk.open_tab("/"), eve.open_tab("/"), lou.open_tab("/"))
    expect (office.address(), eves.address(), lous.address()) == ("/desk", "/about-me", "/requests")
    expect lous.texts(css(".shell > header nav a")) == ["My requests"]
    expect office.texts(css("nav .badge")) == ["1"] and eves.texts(css("nav .badge")) == ["1"]

    change_eves_facts(clerk, with_pay("90,000"))
    expect becomes_true(15s, () => eves.texts(css("nav .badge")) == ["2"])
    expect becomes_true(15s, () => office.count(css("nav .badge")) == 0)
  })
}
