import server/access_test { Customer }
import server/scenarios { anonymous, wait }
import server/two_worlds
import ./asking { RequestForm }
import ./helpers {
  allow, ask_about, form_about, hired, invited, joined, releasing, signed_in, turning_down,
}
import ./main { play }
import ./people
import ./reminders
import ./secrecy { try_other_calls }

// This fails if a user can see or change what's another's, or use what's only for staff. It finds
// each export by itself, and the list has what's meant to be shared.
test "each route keeps users apart" with scenarios {
  set_time_limit(5m)
  access_test.run(play, set_up_users, [
    :shared("/_calls/account/join"),
    :shared("/_calls/reset/*"),
    :shared("/_calls/letterhead/employer"),
    :shared_input("/_calls/asking/ask", "employee_name"),  // Anyone may be asked about.
  ])
}

// The test above lets a `:shared` route send anything, and this one doesn't. secrecy.tests does the
// same for the records.
test "only staff can tell what a member's email address is" with scenarios {
  set_time_limit(5m)
  two_worlds.run(play, worlds => {
    (admin, (bo, _)) = (signed_in("admin"), invited("bo"))
    _ = worlds.secretly_either(
      owner: admin,
      outsiders: [bo, anonymous()],
      () => admin.post_call(Server.people.invite("Ann", "ann@example.com", :member)),
      () => admin.post_call(Server.people.invite("Ann", "amy@example.com", :member)),
    )
    expect bo.send(releasing(admin, ask_about(bo, "eve"))) fails e and e.kind is :forbidden
    try_other_calls(bo)
  })
}

// What a clerk may use comes after `except`, so that a route that's added later is refused too.
const only_for_admins = """
  /_calls/letterhead/set_employer /_calls/people/* except /_calls/people/list
  /_calls/people/invite /_calls/people/withdraw /_calls/people/set_disabled
  """

// This is called for each of two users, on one server. Each is an employee who has been asked
// about, and has also asked about someone else.
fn set_up_users(name: Str) -> Customer {
  admin = signed_in("admin")
  (user, signed_out) = (hired(admin, name), joined("old-{name}"))
  ((clerk, _), (leaver, leaver_id)) =
    (invited("clerk-{name}", :clerk), invited("left-{name}", :clerk))

  about_tenant = ask_about(user, "tenant-{name}")
  wait(72h, jumps: 1)
  user.send(Server.reminders.send(about_tenant))
  title_only = RequestForm { ..form_about(name), topics: [:title], expected_title: "Chief {name}" }
  answered = signed_out.send(Server.asking.ask(title_only))
  allow(user, answered, :title, :exact)
  admin.send(releasing(admin, answered))
  about_user = ask_about(signed_out, name)
  expect signed_out.post("/_calls/sign_out", "").status() == 204
  allow(user, about_user, :pay, :yes_or_no)
  admin.send(turning_down(admin, ask_about(user, "borrower-{name}")))

  Customer {
    people: [user],
    staff: [copy admin, copy clerk],  // They may see every user's data.
    staff_only: [
      "/_calls/people/*", "/_calls/employees/*", "/_calls/desk/*", "/_calls/copies/*",
      "/_calls/letterhead/set_employer",
    ],
    refused: [(signed_out, "/_calls/account/my_name"), (clerk, only_for_admins)],
    leavers: [(leaver, admin.new_call(Server.people.set_disabled(leaver_id, true)))],
  }
}
