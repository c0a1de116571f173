import test_tabs { css }
import server/scenarios
import ./helpers { Cast, invited, ready_for_release, releasing }
import ./main { play }

test "an admin names the employer, and a copy keeps the name that it was sent under"
    with scenarios, test_tabs {
  play(() => {
    Cast { clerk: admin, lou, id, .. } = ready_for_release()
    tab = admin.open_tab("/desk")
    tab.click("Set the letterhead")
    tab.type("Employer's name", "Alder Works")
    tab.click("Save")
    admin.send(releasing(admin, id))

    renaming = Server.letterhead.set_employer(Edit.of("Alder Works", "Birch Group"))
    expect invited("cal", :clerk).0.send(renaming) fails e and e.kind is :forbidden
    _ = admin.send(renaming)
    expect lou.open_tab("/requests/{id}").texts(css(".employer")) == ["Alder Works"]
  })
}
