// An invitation gives a role on its sender's word. One that isn't accepted can go in two ways:
// - It *lapses* when its sender is ousted, which is to say disabled or demoted. Its link is refused
//   from then on. That takes one write however many they've sent, or they could keep their place by
//   sending more than one change can remove.
// - It's *withdrawn* when its invitee is removed, which frees their address. The team can withdraw
//   one, and lapsed ones are *cleared*, which is to withdraw them a batch at a time.
import error
import server/backend { Staff, Tx }
import server/jobs
import server/members
import ./access
import ./state { database, Invitation, Ousting, State }

// How many invitations one change looks through.
const batch_size = 200

fn times_ousted(db: State, user_id: Str) -> Int { db.oustings.get(user_id)?.count else 0 }

pub fn has_lapsed(db: State, invitee_id: Str) -> Bool {
  db.invitations.get(invitee_id) is some(it) and it.times_ousted != times_ousted(db, it.sender_id)
}

// A banned invitee is never cleared, since that would free their address.
pub fn is_due_for_clearing(db: State, member: members.Member) -> Bool {
  has_lapsed(db, member.id) and not member.disabled
}

// One that's sent again belongs to its last sender.
pub fn record(edit db: State, sender_id: Str, invitee_id: Str) {
  db.invitations.put(invitee_id, Invitation {
    sender_id,
    times_ousted: times_ousted(db, sender_id),
  })
}

// Call this in the change that sets someone's password from a mailed link.
pub fn accept(edit db: State, invitee_id: Str) {
  claim fails == has_lapsed(old db, invitee_id)

  if has_lapsed(db, invitee_id) {
    fail error.bad_request("This link has been used or has expired.", code: "bad-link")
  }

  db.invitations.remove(invitee_id)
}

pub fn withdraw(edit db: State, edit tx: Tx, staff: Staff, invitee_id: Str) {
  // Otherwise a moderator could lift a ban by freeing the address.
  if tx.members.get(invitee_id)?.disabled == true { access.check_is_lead(staff) }
  remove_invitee(edit db, edit tx, invitee_id, members.as_staff(staff))
}

fn remove_invitee(edit db: State, edit tx: Tx, invitee_id: Str, permission: members.Permission) {
  members.withdraw_invitation(edit tx, invitee_id, permission, database)
  db.names.remove(invitee_id)
  db.invitations.remove(invitee_id)
}

// Call this in the change that ousts the sender.
pub fn lapse_all_from(edit db: State, edit tx: Tx, sender_id: Str) {
  claim if succeeds { have_all_lapsed(old db, db, sender_id) }

  db.oustings.put(sender_id, Ousting { count: times_ousted(db, sender_id) + 1 })
  clear_batch(edit db, edit tx, sender_id)
}

// Each of the sender's invitations that stood before has lapsed or gone.
pub spec fn have_all_lapsed(before: State, after: State, sender_id: Str) -> Bool {
  every id: Text {
    if before.invitations.row(id)?.sender_id == sender_id and not has_lapsed(before, id) {
      after.invitations.row(id) is none or has_lapsed(after, id)
    }
  }
}

// Clears whatever didn't fit in an ousting's own change, until the server stops.
pub fn clear_the_rest() {
  jobs.when_due(database, db => db.oustings.times(it => it.next_batch), clear_batch)
}

fn clear_batch(edit db: State, edit tx: Tx, sender_id: Str) {
  ousting = db.oustings.get(sender_id) else panic("they've been ousted")
  sent = db.invitations.all_with_key(it => it.sender, sender_id)
  ids = sent.after(ousting.cleared_through).limit(batch_size).keys()
  for id in ids {
    if tx.members.get(id) is some(member) and is_due_for_clearing(db, member) {
      remove_invitee(edit db, edit tx, id, members.allowed_by_app())
    }
  }

  db.oustings.put(sender_id, Ousting {
    count: ousting.count,
    cleared_through: ids.last() else "",
    next_batch_at: if ids.size == batch_size { tx.now + 1ms } else { none },
  })
}
