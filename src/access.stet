// Who may see and do what. Every test of who the caller is belongs here, and an export asks these
// functions for the rows that its caller may have.
//
// Most of them take the export's `User` or `Staff`, which only the server can make. Those about the
// limits, or about whether someone may judge, settle, appeal or decide a case, take an `Actor`:
// - A mutation passes `Actor.of_tx(tx)`. Its claims are about `tx`, as `State.rules` is, and their
//   proofs don't know that its `User` or `Staff` is the same person.
// - A query has no `tx`. It passes `Actor.of_staff(staff)`, to show what a mutation would answer.
part access/appeals, access/flags, access/forum, access/judging, access/records

import calls
import server/backend { Staff, User }
import server/members
import server/private_rows { Private }
import ./cases { Answer, Appeal, Case, Choice, Subject, Verdict }
import ./removal
import ./roles { Actor, Badge, Role }
import ./state { Flag, HouseRule, Post, State, Topic, reason_owner }

const only_the_lead = "Only the lead can do that."
const only_moderators = "Only moderators give verdicts."

pub fn check_is_lead(staff: Staff) {
  if staff.role != Role.lead.rank() { fail calls.forbidden(only_the_lead) }
}

// This refuses a lead too, who would otherwise have to settle their own splits.
pub fn check_is_moderator(staff: Staff) {
  if staff.role != Role.moderator.rank() { fail calls.forbidden(only_moderators) }
}

pub fn has_limits(actor: Actor) -> Bool { actor.rank < Role.moderator.rank() }

// Whether People offers to change this account. The mutations leave the ranks to the library, and
// test for a ban themselves.
pub fn may_change_account(staff: Staff, member: members.Member) -> Bool {
  if staff.role == Role.lead.rank() { return member.id != staff.id }
  member.role < staff.role and not member.disabled
}

// Every member may read the house rules. They come oldest first, with their ids.
pub fn house_rules(db: State, _user: User) -> List<(Text, HouseRule)> {
  db.house_rules.all().to_list()
}

pub fn check_may_change_rules(user: User) {
  if user.role != Role.lead.rank() { fail calls.forbidden(only_the_lead) }
}

pub fn rule_to_change(db: State, user: User, id: Str) -> HouseRule {
  check_may_change_rules(user)
  db.house_rules.get(id) else fail calls.not_found("There's no such house rule.")
}

// This is the only way for a query to look inside a flag or a sealed verdict.
pub fn own<T: Copy + Owned>(user: User, row: Private<T>) -> T? {
  claim if result is not none { row.owner == user.id }

  row.read(private_rows.read_as(user.id))
}
