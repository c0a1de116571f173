import test_tabs { css, open_tab }
import server/scenarios { anonymous, checkpoint }
import ./helpers { joined, mailed_code, post_join, sign_in_by_form }
import ./main { play }

test "signing in takes the right password, which its owner can change" with scenarios, test_tabs {
  play(() => {
    (_, tab) = (joined("ann"), open_tab("/"))
    sign_in_by_form(tab, "ann", "a-wrong-one")
    expect tab.is_visible("Those details don't match an account.")
    sign_in_by_form(tab, "ann", "a-password")
    tab.visit("/account")
    tab.type("Current password", "a-password")
    tab.type("New password", "another-password")
    tab.click("Change password")
    expect tab.is_visible("Your password has been changed.")
  })
}

test "nobody joins without the code that was mailed to their address" with scenarios {
  play(() => {
    since = checkpoint()
    _ = post_join("ann", none)
    expect post_join("bo", mailed_code("ann", since)).contains("That code is wrong")
    expect anonymous().send(Server.account.sign_in("bo@example.com", "a-password")) fails _
  })
}

test "a visitor joins with a mailed code, and starts at their own requests"
    with scenarios, test_tabs {
  play(() => {
    (tab, since) = (open_tab("/"), checkpoint())
    tab.click("Create an account")
    tab.type("Email", "lou@example.com")
    tab.type("Name", "Lou Park")
    tab.type("Password", "a-password")
    tab.click("Join")
    expect tab.is_visible("We've emailed you a code.")

    tab.type("Code", mailed_code("lou", since))
    tab.click("Join")
    expect tab.texts(css("h1")) == ["My requests"] and tab.texts(css("nav a")) == ["My requests"]
    expect tab.texts(css(".who a")) == ["Lou Park"]
    expect tab.texts(css(".steps strong"))
      == ["A landlord or lender asks", "The employee chooses", "A personnel clerk releases"]
  })
}
