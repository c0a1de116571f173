import test_tabs { css }
import server/scenarios { TestClient, anonymous, checkpoint, wait }
import ../share/facts { usual_facts }
import ./consent
import ./employees
import ./helpers {
  accept, adding_eves_record, address, disable, id_of, invited, joined, mailed_code,
  send_invitation, signed_in,
}
import ./main { play }
import ./people
import ./racing { each_start }
import ./reset
import ./roles { Role }

test "an admin invites someone as a clerk, demotes them, and disables them"
    with scenarios, test_tabs {
  play(() => {
    (office, since) = (signed_in("admin").open_tab("/account"), checkpoint())
    office.click("People")
    office.click("Invite someone")
    office.type("Their name", "ann")
    office.type("Their email", "ann@example.com")
    office.type("Their role", "clerk")
    office.click("Invite")

    ann = accept("ann", mailed_code("ann", since))
    expect ann.send(Server.people.list()).size == 2
    office.click("Change ann@example.com")
    office.click("Make member")
    office.click("Change their role")
    expect office.is_visible("Outsider")
    expect ann.send(Server.people.list()) fails e and e.kind is :forbidden
    office.click("Change ann@example.com")
    office.click("Disable")
    expect ann.send(Server.people.list()) fails e and e.kind is :signed_out
  })
}

test "staff can't give a role, or change their equals or an admin" with scenarios {
  play(() => {
    ((ann, _), _) = (invited("ann", :clerk), invited("bo", :clerk))
    inviting = Server.people.invite("cy", "cy@example.com", :clerk)
    expect ann.send(inviting) fails e and e.kind is :forbidden
    for person in ann.send(Server.people.list()) {
      expect ann.send(Server.people.set_disabled(person.id, true)) fails e and e.kind is :forbidden
    }
  })
}

test "an admin can disable another, even the first, but not themselves" with scenarios {
  play(() => {
    ((ann, ann_id), first) = (invited("ann", :admin), signed_in("admin"))
    ann.send(Server.people.set_disabled(id_of(ann, "admin"), true))
    expect first.send(Server.people.list()) fails e and e.kind is :signed_out
    expect ann.send(Server.people.set_disabled(ann_id, true)) fails e and e.kind is :forbidden
  })
}

test "an employee whose invitation has expired is invited again, and keeps their record"
    with scenarios, test_tabs {
  play(() => {
    _ = signed_in("admin").send(Server.employees.add("Eve", address("eve"), usual_facts()))
    wait(200h)
    (office, since) = (signed_in("admin").open_tab("/people"), checkpoint())
    expect office.has_text(css("tbody"), "Employee")
    office.click("Change eve@example.com")
    office.click("Invite again")
    eve = accept("eve", mailed_code("eve", since))
    expect eve.send(Server.consent.overview()).facts == usual_facts()
  })
}

test "People offers to send or delete an invitation just when that would be accepted"
    with scenarios, test_tabs {
  (has_record, is_disabled) = (each(false, true), each(false, true))
  play(() => {
    admin = signed_in("admin")
    inviting = Server.people.invite("Eve", "eve@example.com", :member)
    admin.send(inviting)
    if has_record { _ = admin.send(adding_eves_record()) }

    if is_disabled { disable(admin, "eve") }

    tab = admin.open_tab("/people")
    tab.click("Change eve@example.com")
    offered = ["Invite again", "Delete the invitation"].map(item => tab.is_visible(item))
    expect offered == [
      admin.post_call(inviting).status() == 200,
      admin.post_call(Server.people.withdraw(id_of(admin, "eve"))).status() == 200,
    ]
  })
}

// ## Invitations, when an admin goes

fn can_open_employees(user: TestClient) -> Bool {
  status = user.post_call(Server.employees.list()).status()
  expect status is 200 | 403
  status == 200
}

test "invitations that were waiting when an admin went make ordinary members" with scenarios {
  is_demoted = each(false, true)
  play(() => {
    (admin, (ada, ada_id), (cal, _)) =
      (signed_in("admin"), invited("ada", :admin), invited("cal", :clerk))
    codes = [send_invitation(ada, "ada2", :admin), send_invitation(ada, "bo", :member)]
    ada.send(Server.people.set_role(id_of(ada, "bo"), :clerk))
    if is_demoted {
      admin.send(Server.people.set_role(ada_id, :clerk))
    } else {
      disable(admin, "ada")
    }

    (ada2, bo) = (accept("ada2", codes[0]), accept("bo", codes[1]))
    expect not can_open_employees(ada2) and not can_open_employees(bo) and can_open_employees(cal)
    admin.send(Server.people.set_role(id_of(admin, "bo"), :clerk))
    expect can_open_employees(bo)
  })
}

test "disabling a clerk or an outsider changes nobody's role" with scenarios {
  play(() => {
    (admin, _, _) = (signed_in("admin"), invited("cal", :clerk), joined("lou"))
    _ = (send_invitation(admin, "ada", :admin), send_invitation(admin, "bo", :clerk))
    disable(admin, each("cal", "lou"))
    expect admin.send(Server.people.list()).map(it => it.role)
      == [:admin, :clerk, :member, :admin, :clerk]
  })
}

test "People says what will become of the invitations before an admin goes"
    with scenarios, test_tabs {
  (item, button) = each(("Disable", "Disable this admin"), ("Make clerk", "Change their role"))
  warning =
    "every clerk or admin who hasn't yet accepted their invitation becomes an ordinary member"
  play(() => {
    _ = send_invitation(invited("ada", :admin).0, "bo", :clerk)
    (tab, standings) = (signed_in("admin").open_tab("/people"), css("td .row span:first-child"))
    expect tab.has_text(css("main > p"), warning)
    tab.click("Change ada@example.com")
    tab.click(item)
    expect tab.has_text(css("dialog"), warning)
      and tab.texts(standings) == ["Admin", "Admin", "Clerk"]
    tab.click(button)
    expect tab.texts(standings).last() == "Outsider" and not tab.screen().contains(warning)
  })
}

test "making an invited admin a clerk is a demotion, so it takes a second press"
    with scenarios, test_tabs {
  play(() => {
    admin = signed_in("admin")
    _ = (send_invitation(admin, "ada", :admin), send_invitation(admin, "bo", :clerk))
    tab = admin.open_tab("/people")
    for adas_role in [Role.member, Role.clerk] {
      tab.click("Change ada@example.com")
      tab.click("Make clerk")
      tab.click("Change their role")
      expect admin.send(Server.people.list()).map(it => it.role) == [:admin, adas_role, :member]
    }
  })
}

test "inviting someone again keeps their role, and doesn't bring back one that they've just lost"
    with scenarios, test_tabs {
  does_ada_go = each(false, true)
  play(() => {
    (admin, (ada, _)) = (signed_in("admin"), invited("ada", :admin))
    _ = send_invitation(ada, "ada2", :admin)
    (tab, since) = (admin.open_tab("/people"), checkpoint())
    tab.click("Change ada2@example.com")
    tab.set_network(:late_request(5s))
    tab.click("Invite again")
    if does_ada_go { disable(admin, "ada") }
    wait(20s)
    expect can_open_employees(accept("ada2", mailed_code("ada2", since))) == not does_ada_go
  })
}

test "an invitation that an admin sends as they're disabled makes no admin" with scenarios {
  starting = each_start()
  play(() => {
    (admin, (ada, ada_id)) = (signed_in("admin"), invited("ada", :admin))
    code = send_invitation(ada, "ada2", :admin)
    won = starting.race(
      i => match i {
        0 => admin.post_call(Server.people.set_disabled(ada_id, true))
        1 => ada.post_call(Server.people.invite("ada3", "ada3@example.com", :admin))
        else => anonymous().post_call(Server.reset.set_password(code, "a-password"))
      },
      refusal: 401,
    )

    expect won[0] and won[2]
    expect admin.send(Server.people.list()).all(it => not it.is_invited or it.role is :member)
    if starting.is_in_turn() {
      expect can_open_employees(signed_in("ada2")) == (starting.turns[2] < starting.turns[0])
    }
  })
}

type Colleague = ada | bo | cal

type Step =
  | invite(Colleague, Role)
  | accept(Colleague)
  | give(Colleague, Role)
  | disable_or_enable(Colleague)

type Steps = List<Step> where it.size <= 10

// A plain model of an account. `code` is the one in their link, for as long as that works.
data Account {
  role: Role = :member,
  has_accepted: Bool = false,
  is_disabled: Bool = false,
  code: Text? = none,
}

// The first admin takes this step on the server, if it can be taken, and the model follows.
fn take_step(admin: TestClient, edit accounts: List<Account>, step: Step) {
  who = match step {
    :invite(it, _) | :accept(it) | :give(it, _) | :disable_or_enable(it) => it
  }

  edit account = accounts[Int(who)]
  was = copy account
  match step {
    :invite(_, role) if not was.has_accepted and not was.is_disabled => account = Account {
      role,
      code: send_invitation(admin, who.name, role),
    }
    :accept(_) if was.code is some(code) => {
      expect can_open_employees(accept(who.name, code)) == (was.role is not :member)
      account = Account { role: was.role, has_accepted: true }
    }
    :give(_, role) => {
      admin.send(Server.people.set_role(id_of(admin, who.name), role))
      account.role = role
    }
    :disable_or_enable(_) => {
      admin.send(Server.people.set_disabled(id_of(admin, who.name), not was.is_disabled))
      account = Account { ..was, is_disabled: not was.is_disabled, code: none }
    }
    else => {}
  }

  is_shut_out = account.is_disabled and not was.is_disabled
  if was.role is :admin and (account.role is not :admin or is_shut_out) {
    for edit other in accounts {
      if not other.has_accepted { other.role = :member }
    }
  }
}

test "everyone has the role that a plain model says, whatever an admin does" (steps: Steps)
    with scenarios {
  set_time_limit(2m)
  opening: List<Step> = [
    :invite(:ada, :admin), :invite(:bo, :admin), :invite(:cal, :clerk), :accept(:ada),
  ]
  play(() => {
    admin = signed_in("admin")
    var accounts = Colleague.all.map(_ => Account {})
    for step in opening + steps + Colleague.all.map(who => Step.accept(who)) {
      take_step(admin, edit accounts, step)
      for at, person in admin.send(Server.people.list())[1..] {
        expect person.role == accounts[at].role
      }
    }
  })
}
