// What's saved about people besides their accounts, and how it may change.
part of state

pub data NameIndexes { likeness: store.Index<Text> }

pub NameIndexes is store.Indexes<Text, UserName> {
  fn add_keys(edit self, _id: Text, name: UserName) { @likeness.add(labels.likeness_key(name)) }
}

type Names = store.Table<Text, UserName, store.InMemory, NameIndexes>

// An invitation that hasn't been accepted. `times_ousted` is its sender's count when they sent it.
pub data Invitation { sender_id: Text, times_ousted: Int }
pub data InvitationIndexes { sender: store.Index<Text> }

pub InvitationIndexes is store.Indexes<Text, Invitation> {
  fn add_keys(edit self, _invitee_id: Text, invitation: Invitation) {
    @sender.add(invitation.sender_id)
  }
}

type Invitations = store.Table<Text, Invitation, store.InMemory, InvitationIndexes>

// How often someone has been disabled or demoted, and how far the clearing of their invitations has
// got. `cleared_through` is an invitee's id.
pub data Ousting { count: Int, cleared_through: Text = "", next_batch_at: Moment? = none }
pub data OustingIndexes { next_batch: store.Due }

pub OustingIndexes is store.Indexes<Text, Ousting> {
  fn add_keys(edit self, _id: Text, ousting: Ousting) { @next_batch.add(ousting.next_batch_at) }
}

type Oustings = store.Table<Text, Ousting, store.InMemory, OustingIndexes>

// ## Rules

fn guard_names(before: State, names: Names, invitations: Invitations, edit tx: Tx) {
  only_own_name = names.all_changes(before.names, (member_id, _, name) => {
    member_id == tx.user_id
      or (name is none and is_cleared_by_job(before, invitations, tx, member_id))
  })

  tx.guard_rule(
    "only the team can set someone else's name",
    only_own_name or tx.role >= Role.moderator.rank(),
  )
}

// The job that clears lapsed invitations acts for nobody. It removes an invitee's name together
// with their account and their invitation.
fn is_cleared_by_job(before: State, invitations: Invitations, tx: Tx, invitee_id: Str) -> Bool {
  sent = before.invitations.get(invitee_id) else return false
  tx.user_id == ""
    and sent.times_ousted != (before.oustings.get(sent.sender_id)?.count else 0)
    and tx.members.get(invitee_id) is none
    and not invitations.has(invitee_id)
}

fn guard_invitations(before: State, invitations: Invitations, oustings: Oustings, edit tx: Tx) {
  own_invitations = invitations.all_new_values(
    before.invitations,
    it => (it.sender_id, it.times_ousted),
    ((id, count)) => id == tx.user_id and count == (oustings.get(id)?.count else 0),
  )

  kept_own_invitations =
    tx.keeps_rule("an invitation is saved as its sender's, as of now", own_invitations)
  proved require kept_own_invitations

  oustings_stay = oustings.all_changes(before.oustings, (_, was, now) => {
    now is some(ousting) and ousting.count >= (was?.count else 0)
  })

  kept_oustings_stay = tx.keeps_rule("an ousting is never forgotten", oustings_stay)
  proved require kept_oustings_stay
}
