// How one change may alter a case. `State.rules` applies these to every case that a change touches,
// as it `was` before and is `now`.
import server/backend { Staff }
import ./cases { Case, Settlement, Verdict }
import ./roles { Role }

// Whoever is making the change.
pub data Actor { id: Text, rank: Int }

pub fn Actor.new(staff: Staff) -> Actor { Actor { id: staff.id, rank: staff.role } }

pub fn is_same_case(was: Case, now: Case) -> Bool {
  now.number == was.number and now.subject == was.subject and now.opened_at == was.opened_at
}

// `sealed` is the verdict that was sealed for this case before the change, if any.
pub fn keeps_verdicts(was: Case, now: Case, sealed: Verdict?) -> Bool {
  match was.stage {
    :unreviewed => true
    :decided(_) => now.stage == was.stage
    :sealed(_) => now.stage == was.stage or (now.stage is :compared(both) and sealed == both.first)
    :compared(both) | :settled(both, _) => now.double_check() == both
  }
}

// A change adds at most one verdict, which is the actor's own.
pub fn is_fair_verdict(was: Case, now: Case, actor: Actor, author_id: Text?) -> Bool {
  if not was.needs_verdict() or now.stage == was.stage { return true }
  is_own = match now.stage {
    :decided(verdict) => was.stage is :unreviewed and verdict.moderator_id == actor.id
    :sealed(moderator_id) => was.stage is :unreviewed and moderator_id == actor.id
    :compared(both) => was.stage is :sealed(_) and both.second.moderator_id == actor.id
    :unreviewed | :settled(_, _) => false
  }

  is_own
    and actor.rank == Role.moderator.rank()
    and not was.is_reviewed_by(actor.id)
    and author_id != actor.id
}

// Once a split is settled, all that can change is the note.
pub fn is_fair_settlement(was: Case, now: Case, actor: Actor) -> Bool {
  if now.settlement() == was.settlement() { return true }
  settlement = now.settlement() else return false
  if actor.rank != Role.lead.rank() { return false }
  match was.settlement() {
    some(earlier) => settlement == Settlement { ..earlier, note: settlement.note }
    none => settlement.lead_id == actor.id and not was.is_reviewed_by(actor.id)
  }
}

// A rule that allowed too much would be proved too, so this says what they have to add up to. It's
// why a removed post never comes back.
pub proof fn outcome_is_final(was: Case, now: Case, sealed: Verdict?, actor: Actor) {
  require keeps_verdicts(was, now, sealed) and is_fair_settlement(was, now, actor)

  claim if was.outcome() is not none { now.outcome() == was.outcome() }
}
