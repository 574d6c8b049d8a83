// A case is one post, flagged under one house rule. It takes one of these paths:
//
//     unreviewed → decided                        two cases in three
//     unreviewed → sealed → compared              every third
//     unreviewed → sealed → compared → settled    the same, if its verdicts differ
//
// A case that the moderators decided, and that wasn't a split, can then be appealed once.
import ./texts { NoteText, RemarkText, Wording }

pub type Choice = keep | remove

// A remark is part of its verdict, so it's saved, sealed and kept unchanged along with that.
pub data Verdict {
  moderator_id: Text,
  choice: Choice,
  given_at: Moment,
  remark: RemarkText? = none,
}

pub data DoubleCheck { first: Verdict, second: Verdict }
  where first.moderator_id != second.moderator_id

pub fn DoubleCheck.is_split(self) -> Bool { @first.choice != @second.choice }

pub data Settlement { lead_id: Text, choice: Choice, note: NoteText, settled_at: Moment }

// A sealed case says who gave its first verdict, but not what that was. The verdict waits in
// `State.sealed_verdicts`, so nothing that's worked out from a Case can give it away.
pub type Stage =
  | unreviewed
  | decided(Verdict)
  | sealed(moderator_id: Text)
  | compared(DoubleCheck)
  | settled(DoubleCheck, Settlement)

// What's being judged. `wording` is the rule's when the case was opened, so that both moderators go
// by the same words.
pub data Subject { post_id: Text, rule_id: Text, wording: Wording }

pub type Answer = uphold | overturn

pub data Decision { lead_id: Text, answer: Answer, note: NoteText, decided_at: Moment }

// It has neither the appellant nor their reason, so nothing that's worked out from a Case can give
// those away.
pub data Appeal { made_at: Moment, decision: Decision? = none }

// Cases are numbered from 1, in the order that they were opened.
pub data Case {
  number: Int,
  subject: Subject,
  opened_at: Moment,
  stage: Stage = :unreviewed,
  appeal: Appeal? = none,
} where is_on_path(number, stage) and (appeal is none or deciding_verdict(stage) is not none)

fn is_on_path(number: Int, stage: Stage) -> Bool {
  match stage {
    :unreviewed => true
    :decided(_) => not is_double_checked(number)
    :sealed(_) | :compared(_) => is_double_checked(number)
    :settled(both, _) => is_double_checked(number) and both.is_split()
  }
}

// The verdict that decided a case without the lead: its only one, or the second of two that match.
pub fn deciding_verdict(stage: Stage) -> Verdict? {
  match stage {
    :decided(verdict) => verdict
    :compared(both) => if both.is_split() { none } else { both.second }
    :unreviewed | :sealed(_) | :settled(_, _) => none
  }
}

pub fn is_double_checked(number: Int) -> Bool { number % 3 == 0 }

// ## Reading a case

pub fn Case.verdicts_needed(self) -> Int {
  match @stage {
    :unreviewed => if is_double_checked(@number) { 2 } else { 1 }
    :sealed(_) => 1
    :decided(_) | :compared(_) | :settled(_, _) => 0
  }
}

pub fn Case.needs_verdict(self) -> Bool { @verdicts_needed() > 0 }

pub fn Case.needs_settling(self) -> Bool { @stage is :compared(both) and both.is_split() }

pub fn Case.is_reviewed_by(self, user_id: Str) -> Bool {
  // The mutations and the rules both rely on this, so only these claims would notice a slip in it.
  claim every given in @verdicts() {
    if given.moderator_id == user_id { result }
  }

  claim if @stage is :sealed(sealer_id) { result == (sealer_id == user_id) }

  match @stage {
    :unreviewed => false
    :decided(verdict) => verdict.moderator_id == user_id
    :sealed(moderator_id) => moderator_id == user_id
    :compared(both) | :settled(both, _) =>
      both.first.moderator_id == user_id or both.second.moderator_id == user_id
  }
}

// The two original verdicts, once both are in.
pub fn Case.double_check(self) -> DoubleCheck? {
  match @stage {
    :compared(both) | :settled(both, _) => both
    :unreviewed | :decided(_) | :sealed(_) => none
  }
}

// The verdicts that the team may see, in the order that they were given.
pub fn Case.verdicts(self) -> List<Verdict> {
  match @stage {
    :unreviewed | :sealed(_) => []
    :decided(verdict) => [verdict]
    :compared(both) | :settled(both, _) => [both.first, both.second]
  }
}

pub fn Case.settlement(self) -> Settlement? {
  if @stage is :settled(_, settlement) { settlement } else { none }
}

pub fn Case.decision(self) -> Decision? { @appeal?.decision }

pub fn Case.is_overturned(self) -> Bool { @decision()?.answer == :overturn }

pub fn Case.has_waiting_appeal(self) -> Bool { @appeal is not none and @decision() is none }

// The outcome as it stands, after any appeal.
pub fn Case.outcome(self) -> Choice? {
  // Every third case has no outcome until two moderators have answered.
  claim if @number % 3 == 0 and result is not none {
    @double_check() is some(pair) and pair.first.moderator_id != pair.second.moderator_id
  }

  // Only an appeal can overrule two moderators who agree, and only the lead can end a split.
  claim if @double_check() is some(pair) {
    if pair.first.choice == pair.second.choice {
      result is not none and (result == pair.first.choice) == not @is_overturned()
    } else {
      result == @settlement()?.choice
    }
  }

  verdict = deciding_verdict(@stage) else return @settlement()?.choice
  if @is_overturned() { opposite(verdict.choice) } else { verdict.choice }
}

table opposite(choice: Choice) -> Choice {
  :keep   => :remove
  :remove => :keep
}

// The first moment at which it's too late to appeal, if the moderators removed the post.
pub fn Case.appeal_deadline(self) -> Moment? {
  verdict = try deciding_verdict(@stage)
  if verdict.choice is :remove { verdict.given_at + 24h * 30 } else { none }
}

// ## The lead's part

pub fn Case.settled(self, settlement: Settlement) -> Case {
  proved require @double_check() is some(pair) and pair.is_split()
  claim result.outcome() == settlement.choice
  claim result.double_check() == @double_check()

  both = @double_check() else never
  Case { ..self, stage: :settled(both, settlement) }
}

pub fn Case.with_decision(self, decision: Decision) -> Case {
  proved require @appeal is not none

  appeal = @appeal else never
  Case { ..self, appeal: Appeal { ..appeal, decision } }
}
