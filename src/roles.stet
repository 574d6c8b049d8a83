// Each account has one role, which is saved as its rank (`user.role`). The moderators and the leads
// are the team, and an export that takes `Staff` in place of `User` refuses everyone else.
import server/backend { Staff, Tx }

pub type Role = member | moderator | lead

// The gap is for roles that are added later, since a saved rank can't change its meaning.
pub table Role.rank(self) -> Int {
  :member    => 0
  :moderator => 1
  :lead      => 5
}

pub fn with_rank(rank: Int) -> Role {
  Role.all.filter(role => role.rank() <= rank).max_by(role => role.rank()) else :member
}

// Whoever makes a change, or would like to. The header of src/access.stet says when it's used.
pub data Actor { id: Text, rank: Int }

pub fn Actor.of_tx(tx: Tx) -> Actor { Actor { id: tx.user_id, rank: tx.role } }

pub fn Actor.of_staff(staff: Staff) -> Actor { Actor { id: staff.id, rank: staff.role } }

// What marks a post as the team's. It's the role that its author had when they wrote it.
pub type Badge = moderator | lead

pub fn badge_for(rank: Int) -> Badge? {
  if rank == Role.lead.rank() { return :lead }
  if rank == Role.moderator.rank() { return :moderator }
  none
}
