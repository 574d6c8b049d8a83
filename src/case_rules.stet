// How one change may alter a case. `State.rules` applies these to every case that a change touches,
// as it `was` before and is `now`.
import ./cases { Appeal, Case, Decision, Settlement, Verdict }
import ./roles { Actor, Role }

pub fn is_same_case(was: Case, now: Case) -> Bool {
  now.number == was.number and now.subject == was.subject and now.opened_at == was.opened_at
}

// `sealed` is the verdict that was sealed for this case before the change, if any.
pub fn keeps_verdicts(was: Case, now: Case, sealed: Verdict?) -> Bool {
  match was.stage {
    :unreviewed => true
    :decided(_) => now.stage == was.stage
    :sealed(_) => now.stage == was.stage or (now.stage is :compared(both) and sealed == both.first)
    :compared(both) | :settled(both, _) => now.double_check() == both
  }
}

// A change adds at most one verdict, which is the actor's own.
pub fn is_fair_verdict(was: Case, now: Case, actor: Actor, author_id: Text?) -> Bool {
  if not was.needs_verdict() or now.stage == was.stage { return true }
  is_own = match now.stage {
    :decided(verdict) => was.stage is :unreviewed and verdict.moderator_id == actor.id
    :sealed(moderator_id) => was.stage is :unreviewed and moderator_id == actor.id
    :compared(both) => was.stage is :sealed(_) and both.second.moderator_id == actor.id
    :unreviewed | :settled(_, _) => false
  }

  is_own
    and actor.rank == Role.moderator.rank()
    and not was.is_reviewed_by(actor.id)
    and author_id != actor.id
}

// Once a split is settled, all that can change is the note.
pub fn is_fair_settlement(was: Case, now: Case, actor: Actor) -> Bool {
  if now.settlement() == was.settlement() { return true }
  settlement = now.settlement() else return false
  if actor.rank != Role.lead.rank() { return false }
  match was.settlement() {
    some(earlier) => settlement == Settlement { ..earlier, note: settlement.note }
    none => settlement.lead_id == actor.id and not was.is_reviewed_by(actor.id)
  }
}

// What an appeal depends on besides its case, as it was before the change.
pub data Setting { author_id: Text?, is_post_up: Bool, is_rule_current: Bool, time: Moment }

// A change may add an appeal, which then waits. It never takes one away, or dates it again.
pub fn is_fair_appeal(was: Case, now: Case, actor: Actor, setting: Setting) -> Bool {
  if was.appeal is some(earlier) { return now.appeal?.made_at == earlier.made_at }
  if now.appeal is none { return true }
  verdict = cases.deciding_verdict(was.stage) else return false
  is_author = setting.author_id == actor.id
  may_appeal = match verdict.choice {
    :remove => is_author and setting.time < verdict.given_at + 720h
    :keep => not is_author and setting.is_post_up and setting.is_rule_current
  }

  may_appeal and now.appeal == Appeal { made_at: setting.time }
}

// Once an appeal is decided, all that can change is the note.
pub fn is_fair_decision(was: Case, now: Case, actor: Actor, author_id: Text?) -> Bool {
  if now.decision() == was.decision() { return true }
  decision = now.decision() else return false
  if actor.rank != Role.lead.rank() { return false }
  match was.decision() {
    some(earlier) => decision == Decision { ..earlier, note: decision.note }
    none => was.appeal is not none
      and decision.lead_id == actor.id
      and not was.is_reviewed_by(actor.id)
      and author_id != actor.id
  }
}

// A rule that allowed too much would be proved too, so this says what they have to add up to.
pub proof fn only_an_appeal_changes_an_outcome(
  was: Case,
  now: Case,
  sealed: Verdict?,
  actor: Actor,
  author_id: Text?,
) {
  require keeps_verdicts(was, now, sealed) and is_fair_settlement(was, now, actor)
  require is_fair_decision(was, now, actor, author_id)

  claim if was.outcome() is not none and now.outcome() != was.outcome() {
    was.has_waiting_appeal()
      and now.is_overturned()
      and actor.rank == Role.lead.rank()
      and was.verdicts().all(verdict => verdict.moderator_id != actor.id)
      and author_id != actor.id
  }

  // So it changes at most once.
  claim if was.decision() is not none {
    now.decision() is not none and now.outcome() == was.outcome()
  }
}
