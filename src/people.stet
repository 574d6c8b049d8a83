// What the team does to other people's accounts. Each can change those of a lower rank, and leads
// can also demote or disable each other. Nobody can change their own, so a lead is always left.
// Once an account is disabled, only a lead can let its owner back in. When someone is disabled or
// demoted, their invitations lapse in the same change.
//
// Nothing here sets a password or an address, since whoever can do that can sign in as anyone, and
// read what's private to them. People choose their own passwords, by a link that's mailed to them.
import fields
import server/backend { After, Staff, Tx }
import server/members
import server/password_reset
import ./access
import ./account_mail
import ./invitations
import ./labels
import ./roles { Role }
import ./state { database, State }
import ./texts { UserName }

// If the role went to whoever joined first, a stranger could take over a new server. If no lead
// can sign in, a new ADMIN_EMAIL adds another, who can then disable the old ones.
pub fn add_first_lead() {
  members.add_admin_from_env_with(
    "ADMIN_EMAIL",
    "ADMIN_PASSWORD",
    database,
    Role.lead.rank(),
    (draft, lead) => { draft.state.names.insert(lead.id, "Lead") },
  )
}

pub data Person {
  key id: Text,
  name: Text,
  email: Text,
  role: Role,
  is_invited: Bool,
  is_disabled: Bool,
  may_change: Bool,
}

pub Person is fields.Fields

export query list(staff: Staff) -> List<Person> {
  everyone = database.members().list().items
  db = database.state()

  // `db` is the newer of the two, so it has no name for an invitee who was removed in between. One
  // who is about to be cleared is left out too.
  listed =
    everyone.filter(it => db.names.has(it.id) and not invitations.is_due_for_clearing(db, it))
  listed.map(member => Person {
    id: member.id,
    name: labels.label_of(db, member.id),
    email: member.name,
    role: roles.with_rank(member.role),
    is_invited: member.invited,
    is_disabled: member.disabled,
    may_change: access.may_change_account(staff, member),
  })
}

// Adds a member, and mails them a link. Until they've used it, inviting them again sends a new one.
// Checking the mail settings needs a port, which a transaction can't use. So this returns `After`,
// and InviteRequest's `save` is the transaction.
export mutation invite(
  _: Staff,
  name: UserName,
  email: Text,
  role: Role,
) -> After<InviteRequest, ()> {
  account_mail.check_can_send()
  After(InviteRequest { name, email, role })
}

data InviteRequest { name: UserName, email: Text, role: Role }

InviteRequest is backend.Change {
  fn save(self, staff: Staff, edit db: State, edit tx: Tx) {
    if @role is not :member { access.check_is_lead(staff) }
    member = password_reset.invite(edit tx, @email, members.as_staff(staff), database)
    members.set_role(edit tx, member.id, @role.rank(), members.as_staff(staff), database)
    db.names.put(member.id, @name)
    invitations.record(edit db, tx.user_id, member.id)
  }
}

// Removes someone who hasn't accepted, so their link stops working and their address is free.
export mutation withdraw(staff: Staff, edit db: State, edit tx: Tx, id: Text) {
  invitations.withdraw(edit db, edit tx, staff, id)
}

export mutation set_role(staff: Staff, edit db: State, edit tx: Tx, id: Text, role: Role) {
  claim if succeeds and (old tx).members.get(id) is some(was) and role.rank() < was.role {
    invitations.have_all_lapsed(old db, db, id)
  }

  access.check_is_lead(staff)
  is_demotion = tx.members.get(id) is some(member) and role.rank() < member.role
  members.set_role(edit tx, id, role.rank(), members.as_staff(staff), database)
  if is_demotion { invitations.lapse_all_from(edit db, edit tx, id) }
}

// For someone who has left. They're signed out and can't sign in, and their rows stay.
export mutation set_disabled(
  staff: Staff,
  edit db: State,
  edit tx: Tx,
  id: Text,
  is_disabled: Bool,
) {
  claim if succeeds and not is_disabled { staff.role == Role.lead.rank() }
  claim if staff.role != Role.lead.rank() { members.enable never called }
  claim if succeeds and is_disabled { invitations.have_all_lapsed(old db, db, id) }

  if is_disabled {
    members.disable(edit tx, id, members.as_staff(staff), database)
    invitations.lapse_all_from(edit db, edit tx, id)
  } else {
    access.check_is_lead(staff)
    members.enable(edit tx, id, members.as_staff(staff), database)

    // The clearing passed over this invitation, since its invitee was banned.
    if invitations.has_lapsed(db, id) { invitations.withdraw(edit db, edit tx, staff, id) }
  }
}
