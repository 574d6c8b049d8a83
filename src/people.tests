import test_tabs { css, open_tab }
import server/scenarios { anonymous, checkpoint, wait }
import ./account
import ./main { play }
import ./people
import ./reset
import ./team { Team }
import ./users { can_sign_in, email_of, id_of, invited, mailed_code, signed_in }

test "a lead invites someone as a moderator, demotes them, and disables them"
    with scenarios, test_tabs {
  play(() => {
    (office, since) = (signed_in("lead").open_tab("/account"), checkpoint())
    office.click("Your menu")
    office.click("People")
    office.click("Invite someone")
    office.type("Their name", "ann")
    office.type("Their email", "ann@example.com")
    office.type("Their role", "moderator")
    office.click("Invite")
    anonymous().send(Server.reset.set_password(mailed_code("ann", since), "a-password"))

    ann = signed_in("ann")
    expect ann.send(Server.people.list()).size == 2
    office.click("Change ann@example.com")
    office.click("Make member")
    expect ann.send(Server.people.list()) fails e and e.kind is :forbidden
    office.click("Change ann@example.com")
    office.click("Disable")
    expect ann.send(Server.people.list()) fails e and e.kind is :signed_out
  })
}

test "moderators can't give a role, or change their equals or a lead" with scenarios {
  play(() => {
    ((ann, _), _) = (invited("ann", :moderator), invited("bo", :moderator))
    inviting = Server.people.invite("cy", "cy@example.com", :moderator)
    expect ann.send(inviting) fails e and e.kind is :forbidden
    for person in ann.send(Server.people.list()) {
      expect ann.send(Server.people.set_disabled(person.id, true)) fails e and e.kind is :forbidden
    }
  })
}

test "a lead can disable another, even the first, but not themselves" with scenarios {
  play(() => {
    ((ann, ann_id), first) = (invited("ann", :lead), signed_in("lead"))
    ann.send(Server.people.set_disabled(id_of(ann, "lead"), true))
    expect first.send(Server.people.list()) fails e and e.kind is :signed_out
    expect ann.send(Server.people.set_disabled(ann_id, true)) fails e and e.kind is :forbidden
  })
}

test "making someone a lead is confirmed first" with scenarios, test_tabs {
  play(() => {
    ((ann, _), tab) = (invited("ann"), signed_in("lead").open_tab("/people"))
    tab.click("Change ann@example.com")
    tab.click("Make lead")
    expect ann.send(Server.account.me()).role is :member
    tab.click(css(".confirm-buttons .primary"))
    expect ann.send(Server.account.me()).role is :lead
  })
}

// ## Bans

test "only a lead enables an account, whoever disabled it" with scenarios, test_tabs {
  play(() => {
    team = Team()
    (office, desk) = (team.lead.open_tab("/people"), team.mo.open_tab("/people"))
    for (tab, name) in [(office, "Bo"), (desk, "Ann")] {
      tab.click("Change {email_of(name)}")
      tab.click("Disable")
    }

    for name in ["Bo", "Ann"] {
      enabling = Server.people.set_disabled(id_of(team.mo, name), false)
      expect team.mo.send(enabling) fails e and e.kind is :forbidden
      expect not can_sign_in(name)
      desk.reload()
      expect not desk.is_visible("Change {email_of(name)}")

      office.click("Change {email_of(name)}")
      office.click("Enable")
      expect can_sign_in(name)
    }
  })
}

test "only a lead frees a disabled invitee's address by withdrawing the invitation" with scenarios {
  play(() => {
    (lead, (mo, _)) = (signed_in("lead"), invited("Mo", :moderator))
    for name in ["Cy", "Di"] { mo.send(Server.people.invite(name, email_of(name), :member)) }
    cy_id = id_of(lead, "Cy")
    lead.send(Server.people.set_disabled(cy_id, true))
    expect mo.send(Server.people.withdraw(cy_id)) fails e and e.kind is :forbidden
    mo.send(Server.people.withdraw(id_of(lead, "Di")))
    lead.send(Server.people.withdraw(cy_id))
    expect lead.send(Server.people.list()).size == 2
  })
}

// All that a moderator, or the banned person, can do about an account.
type Attempt = enable | disable | withdraw | invite | give_role | reset_password | join
type Attempts = List<Attempt> where it.size <= 5

test "whatever a moderator and a banned person try, the ban stays" (
  attempts: Attempts,
  has_accepted: Bool,
) with scenarios {
  set_time_limit(2m)
  play(() => {
    (lead, (mo, _), email) = (signed_in("lead"), invited("Mo", :moderator), email_of("Bo"))
    inviting = Server.people.invite("Bo", email, :member)
    if has_accepted { _ = invited("Bo") } else { lead.send(inviting) }
    id = id_of(lead, "Bo")
    lead.send(Server.people.set_disabled(id, true))

    for attempt in attempts {
      since = checkpoint()
      _ = match attempt {
        :enable => mo.post_call(Server.people.set_disabled(id, false))
        :disable => mo.post_call(Server.people.set_disabled(id, true))
        :withdraw => mo.post_call(Server.people.withdraw(id))
        :invite => mo.post_call(inviting)
        :give_role => mo.post_call(Server.people.set_role(id, :member))
        :reset_password => anonymous().post_call(Server.reset.send_link(email))
        :join => anonymous().post_call(Server.account.join("Bo", email, "a-password", none))
      }

      wait(5s)
      if not since.outgoing_calls("MAIL {email}").is_empty() {
        code = mailed_code("Bo", since)
        _ = anonymous().post_call(Server.reset.set_password(code, "a-password"))
        _ = anonymous().post_call(Server.account.join("Bo", email, "a-password", code))
      }

      expect lead.send(Server.people.list()).any(it => it.email == email and it.is_disabled)
      expect not can_sign_in("Bo")
    }
  })
}
