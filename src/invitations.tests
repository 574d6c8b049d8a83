// An invitation only lasts while its sender keeps their place.
import test_tabs { css }
import server/scenarios { TestClient, anonymous, checkpoint, kill, start, wait }
import ./account
import ./main { play }
import ./people
import ./reset
import ./roles { Role }
import ./team { Team }
import ./users {
  can_sign_in, email_of, id_of, invited, joined, mailed_code, send_invitation, signed_in,
}

with scenarios

fn link_works(code: Str) -> Bool {
  anonymous().post_call(Server.reset.set_password(code, "a-password")).status() == 200
}

fn role_of(person: TestClient) -> Role { person.send(Server.account.me()).role }

// How People shows someone's role and standing. It's empty if they aren't listed.
fn standing_of(lead: TestClient, name: Str) -> Text {
  row = "tr:has([aria-label='Change {email_of(name)}'])"
  tab = lead.open_tab("/people")
  standing = tab.texts(css("{row} :is(.badge, small)")).join(" ")
  tab.close()  // An open tab makes a long wait slow.
  standing
}

test "a disabled lead's invitation lapses for good, and the others stay" with test_tabs {
  play(() => {
    (lead, (lee, lee_id)) = (Team().lead, invited("Lee", :lead))
    pats_code = send_invitation(lee, "Pat", :lead)
    expect link_works(send_invitation(lee, "Quin", :moderator))
    rays_code = send_invitation(lead, "Ray", :moderator)
    kill()
    start([])
    expect standing_of(lead, "Pat") == "lead invited"

    lead.send(Server.people.set_disabled(lee_id, true))
    expect not link_works(pats_code)
    expect standing_of(lead, "Pat") == ""
    wait(11m)  // Until then, a second link wouldn't be mailed to anyone.
    since = checkpoint()
    anonymous().send(Server.reset.send_link(email_of("Pat")))
    wait(1m)
    expect since.outgoing_calls("MAIL {email_of("Pat")}").is_empty()
    expect role_of(signed_in("Quin")) is :moderator
    expect link_works(rays_code) and role_of(signed_in("Ray")) is :moderator

    lead.send(Server.people.set_disabled(lee_id, false))
    expect not link_works(pats_code) and not can_sign_in("Pat")
    expect role_of(joined("Pat")) is :member
  })
}

test "the invitations that someone sent last lapse at a demotion, and not at a promotion" {
  play(() => {
    (team, (lee, lee_id)) = (Team(), invited("Lee", :lead))
    pats_code = send_invitation(lee, "Pat", :lead)
    _ = send_invitation(lee, "Sam", :moderator)
    sams_code = send_invitation(team.lead, "Sam", :moderator)
    team.lead.send(Server.people.set_role(lee_id, :moderator))
    expect not link_works(pats_code)
    expect link_works(sams_code) and role_of(signed_in("Sam")) is :moderator

    umas_code = send_invitation(team.nia, "Uma", :member)
    team.lead.send(Server.people.set_role(id_of(team.lead, "Nia"), :lead))
    expect link_works(umas_code)
  })
}

test "giving an invitee another role sends no mail, and leaves the invitation its sender's"
    with test_tabs {
  play(() => {
    team = Team()
    code = send_invitation(team.mo, "Val", :member)
    (tab, since) = (team.lead.open_tab("/people"), checkpoint())
    tab.click("Change {email_of("Val")}")
    tab.click("Make moderator")
    wait(1m)
    expect standing_of(team.lead, "Val") == "moderator invited"
    expect since.outgoing_calls("MAIL {email_of("Val")}").is_empty()

    tab.click("Change {email_of("Mo")}")
    tab.click("Disable")
    expect standing_of(team.lead, "Val") == "" and not link_works(code)
  })
}

test "a disabled invitee stays banned when their sender goes, until a lead enables them"
    with test_tabs {
  is_sender_back = each(false, true)
  play(() => {
    team = Team()
    (lead, email) = (team.lead, email_of("Val"))
    vals_code = send_invitation(team.mo, "Val", :member)
    _ = send_invitation(team.mo, "Wes", :member)
    for name in ["Val", "Mo"] {
      lead.send(Server.people.set_disabled(id_of(lead, name), true))
    }

    expect standing_of(lead, "Wes") == ""
    expect standing_of(lead, "Val") == "member invited disabled"

    expect not link_works(vals_code)
    since = checkpoint()
    anonymous().send(Server.account.join("Val", email, "a-password", none))
    joining = Server.account.join("Val", email, "a-password", mailed_code("Val", since))
    expect anonymous().send(joining) fails _
    for sender in [team.nia, lead] {
      expect sender.post_call(Server.people.invite("Val", email, :member)).status() == 409
    }

    expect not can_sign_in("Val")

    if is_sender_back {
      lead.send(Server.people.set_disabled(id_of(lead, "Mo"), false))
    }

    lead.send(Server.people.set_disabled(id_of(lead, "Val"), false))
    expect standing_of(lead, "Val") == ""
    expect not link_works(vals_code)
    wait(1h)  // An address is only mailed a code to join now and then.
    expect role_of(joined("Val")) is :member
  })
}

test "a ban that's lifted leaves the invitation, if its sender is still in place" {
  play(() => {
    team = Team()
    _ = send_invitation(team.mo, "Val", :member)
    id = id_of(team.lead, "Val")
    for is_disabled in [true, false] { team.lead.send(Server.people.set_disabled(id, is_disabled)) }
    expect team.lead.send(Server.people.list()).any(it => it.id == id and it.is_invited)
  })
}

test "more invitations than one change clears are all cleared, through a restart, but for a ban" {
  set_time_limit(2m)
  play(() => {
    (lead, (lee, lee_id)) = (signed_in("lead"), invited("Lee", :lead))
    names = List.filled_by(2 * batch_size + 1, n => "p{n}")
    for name in names { lee.send(Server.people.invite(name, email_of(name), :lead)) }
    banned = names[batch_size - 1]
    lead.send(Server.people.set_disabled(id_of(lead, banned), true))
    lead.send(Server.people.set_role(lee_id, :member))
    kill()
    start([])
    expect lead.send(Server.people.list()).map(it => it.name) == ["Lead", "Lee", banned]
    wait(1m)
    for name in [names[0], names[batch_size], names[2 * batch_size]] {
      expect role_of(joined(name)) is :member
    }
  })
}

// ## Any order of events

type Sender = lee | mo
type Invitee = pat | sam

type Step =
  | invite(Sender, Invitee, Role)
  | give_role(Sender, Role)
  | set_disabled(Sender, Bool)
  | set_banned(Invitee, Bool)
  | withdraw(Invitee)
  | accept(Invitee)
  | restart

type Steps = List<Step> where it.size <= 10

// What should have become of an invitation. A ban ends its link, and `code` is then none.
data Sent {
  sender: Sender,
  role: Role,
  code: Text?,
  is_accepted: Bool = false,
  is_banned: Bool = false,
  is_sender_ousted: Bool = false,
}

fn oust(edit model: Map<Invitee, Sent>, sender: Sender) {
  for invitee in Invitee.all {
    if edit model.get(invitee) is some(sent) and sent.sender == sender and not sent.is_accepted {
      sent.is_sender_ousted = true
    }
  }
}

test "in any order of events, a link gives its role just while its last sender keeps theirs" (
  steps: Steps,
  last_ousted: Sender,
) {
  set_time_limit(5m)
  play(() => {
    lead = signed_in("lead")
    var ranks = [Role.lead.rank(), Role.moderator.rank()], are_disabled = [false, false]
    ids = [invited("lee", :lead).1, invited("mo", :moderator).1]
    var model = Map<Invitee, Sent>(), last_codes = Map<Invitee, Text>()
    opening: List<Step> = [:invite(:lee, :pat, :lead), :invite(:mo, :sam, :member)]
    ending: List<Step> = [
      :set_disabled(last_ousted, true),
      :set_banned(:pat, false),
      :accept(:pat),
      :accept(:sam),
    ]

    for step in opening + steps + ending {
      match step {
        :invite(sender, invitee, role) => {
          if are_disabled[Int(sender)] { continue }
          (client, since) = (signed_in(sender.name), checkpoint())
          inviting = Server.people.invite(invitee.name, email_of(invitee.name), role)
          if client.post_call(inviting).status() == 200 {
            expect model.get(invitee)?.is_banned != true
            last_codes[invitee] = mailed_code(invitee.name, since)
            model[invitee] = Sent { sender, role, code: last_codes.get(invitee) }
          }
        }
        :give_role(sender, role) => {
          lead.send(Server.people.set_role(ids[Int(sender)], role))
          if role.rank() < ranks[Int(sender)] { oust(edit model, sender) }
          ranks[Int(sender)] = role.rank()
        }
        :set_disabled(sender, is_disabled) => {
          lead.send(Server.people.set_disabled(ids[Int(sender)], is_disabled))
          if is_disabled { oust(edit model, sender) }
          are_disabled[Int(sender)] = is_disabled
        }
        :set_banned(invitee, is_banned) => if edit model.get(invitee) is some(sent) {
          lead.send(Server.people.set_disabled(id_of(lead, invitee.name), is_banned))
          sent.is_banned = is_banned
          if is_banned { sent.code = none }
        }
        :withdraw(invitee) => if model.get(invitee)?.is_accepted == false {
          lead.send(Server.people.withdraw(id_of(lead, invitee.name)))
          _ = model.swap_remove(invitee)
        }
        :accept(invitee) => {
          code = last_codes.get(invitee) else panic("everyone is invited at the start")
          is_due = model.get(invitee)?.code is not none
          expect link_works(code) == is_due
          if is_due and edit model.get(invitee) is some(sent) {
            sent.is_accepted = true
            sent.code = none
          }
        }
        :restart => {
          kill()
          start([])
        }
      }

      model.retain((_, sent) => sent.is_banned or not sent.is_sender_ousted)
      everyone = lead.send(Server.people.list())
      for invitee in Invitee.all {
        listed = everyone.first_where(it => it.email == email_of(invitee.name))
        expect listed.map(it => (it.role, it.is_invited, it.is_disabled))
          == model.get(invitee).map(it => (it.role, not it.is_accepted, it.is_banned))
      }
    }
  })
}
