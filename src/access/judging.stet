// Who may give a verdict on a case, and who may settle its split.
part of access

// ## Reviewing

// Returns why the actor may not give a verdict on this case, or none if they may.
fn review_refusal(db: State, actor: Actor, case: Case) -> Text? {
  // `State.rules` would hold if every verdict were refused, so this says exactly when one isn't.
  claim (result is none)
    == (actor.rank == Role.moderator.rank()
      and case.needs_verdict()
      and not case.is_reviewed_by(actor.id)
      and db.posts.row(case.subject.post_id)?.author_id != actor.id)

  if actor.rank != Role.moderator.rank() { return only_moderators }
  if case.is_reviewed_by(actor.id) { return "You've given your verdict on this case." }
  if not case.needs_verdict() { return "Another moderator has already answered this case." }
  if db.posts.get(case.subject.post_id)?.author_id == actor.id {
    return "You can't judge your own post."
  }

  none
}

pub fn case_to_review(db: State, actor: Actor, id: Str) -> Case {
  case = saved_case(db, id)
  if review_refusal(db, actor, case) is some(reason) { fail calls.forbidden(reason) }
  case
}

// The oldest comes first.
pub fn cases_to_review(db: State, staff: Staff) -> List<(Text, Case)> {
  // No case is lost, so one that's sealed does go on to every other moderator who may take it.
  claim if succeeds {
    every id: Text {
      result.map(it => it.0).has(id)
        == (db.cases.row(id) is some(saved)
          and review_refusal(db, Actor.of_staff(staff), saved) is none)
    }
  }

  check_is_moderator(staff)
  db.cases
    .all_by(it => it.needs_verdict)
    .to_list()
    .filter(((_, case)) => review_refusal(db, Actor.of_staff(staff), case) is none)
}

// Counts the cases that need more verdicts than these moderators may give.
pub fn count_stuck_cases(db: State, staff: Staff, moderator_ids: [Text]) -> Int {
  check_is_lead(staff)
  moderators = moderator_ids.map(id => Actor { id, rank: Role.moderator.rank() })
  db.cases.all_by(it => it.needs_verdict).values().count(case => {
    moderators.count(it => review_refusal(db, it, case) is none) < case.verdicts_needed()
  })
}

// ## Settling

// The oldest comes first.
pub fn splits(db: State, staff: Staff) -> List<(Text, Case)> {
  claim if succeeds {
    every id: Text {
      result.map(it => it.0).has(id)
        == (db.cases.row(id)?.stage is some(:compared(both))
          and both.first.choice != both.second.choice)
    }
  }

  check_is_lead(staff)
  db.cases.all_by(it => it.needs_settling).to_list()
}

// Returns why the actor may not settle this case, or none if they may.
pub fn settling_refusal(actor: Actor, case: Case) -> Text? {
  claim (result is none)
    == (actor.rank == Role.lead.rank()
      and case.needs_settling()
      and not case.is_reviewed_by(actor.id))

  if actor.rank != Role.lead.rank() { return "Only the lead settles splits." }
  if case.settlement() is not none { return "This split has already been settled." }
  if not case.needs_settling() { return "There's no split to settle in this case." }
  if case.is_reviewed_by(actor.id) {
    return "You gave one of these verdicts, so another lead has to settle it."
  }

  none
}

pub fn case_to_settle(db: State, actor: Actor, id: Str) -> Case {
  case = saved_case(db, id)
  if settling_refusal(actor, case) is some(reason) { fail calls.forbidden(reason) }
  case
}
