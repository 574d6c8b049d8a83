// An invitation gives a role on its sender's word, so it lapses when they're ousted, which is to
// say disabled or demoted. That takes one write however many they've sent, or they could keep their
// place by sending more than one change can remove.
import error
import server/backend { Tx }
import server/jobs
import server/members
import ./state { database, Ousting, Pending, State }

// How many invitations one change looks through.
const batch_size = 200

fn times_ousted(db: State, user_id: Str) -> Int { db.oustings.get(user_id)?.count else 0 }

pub fn has_lapsed(db: State, invitee_id: Str) -> Bool {
  db.invitations.get(invitee_id) is some(it) and it.times_ousted != times_ousted(db, it.sender_id)
}

// A banned invitee stays even then, since removing them would free their address.
pub fn is_withdrawn(db: State, member: members.Member) -> Bool {
  has_lapsed(db, member.id) and not member.disabled
}

// One that's sent again belongs to its last sender.
pub fn record(edit db: State, sender_id: Str, invitee_id: Str) {
  db.invitations.put(invitee_id, Pending { sender_id, times_ousted: times_ousted(db, sender_id) })
}

// Call this in the change that sets someone's password from a mailed link.
pub fn accept(edit db: State, invitee_id: Str) {
  claim fails == has_lapsed(old db, invitee_id)

  if has_lapsed(db, invitee_id) {
    fail error.bad_request("This link has been used or has expired.", code: "bad-link")
  }

  db.invitations.remove(invitee_id)
}

// Removes someone who hasn't accepted, which ends their link and frees their address.
pub fn remove(edit db: State, edit tx: Tx, invitee_id: Str, permission: members.Permission) {
  members.withdraw_invitation(edit tx, invitee_id, permission, database)
  db.names.remove(invitee_id)
  db.invitations.remove(invitee_id)
}

// Call this in the change that ousts the sender.
pub fn end_all_from(edit db: State, edit tx: Tx, sender_id: Str) {
  claim if succeeds { are_all_ended(old db, db, sender_id) }

  db.oustings.put(sender_id, Ousting { count: times_ousted(db, sender_id) + 1 })
  clear_batch(edit db, edit tx, sender_id)
}

// Each of the sender's invitations that stood before has lapsed or gone.
pub spec fn are_all_ended(before: State, after: State, sender_id: Str) -> Bool {
  every id: Text {
    if before.invitations.row(id)?.sender_id == sender_id and not has_lapsed(before, id) {
      after.invitations.row(id) is none or has_lapsed(after, id)
    }
  }
}

// Clears whatever didn't fit in an ousting's own change, until the server stops.
pub fn clear_the_rest() {
  jobs.when_due(database, db => db.oustings.times(it => it.next_batch), clear_batch)
}

fn clear_batch(edit db: State, edit tx: Tx, sender_id: Str) {
  ousting = db.oustings.get(sender_id) else panic("they've been ousted")
  sent = db.invitations.all_with_key(it => it.sender, sender_id)
  ids = sent.after(ousting.cleared_through).limit(batch_size).keys()
  for id in ids {
    if tx.members.get(id) is some(member) and is_withdrawn(db, member) {
      remove(edit db, edit tx, id, members.allowed_by_app())
    }
  }

  db.oustings.put(sender_id, Ousting {
    count: ousting.count,
    cleared_through: ids.last() else "",
    next_batch_at: if ids.size == batch_size { tx.now + 1ms } else { none },
  })
}
