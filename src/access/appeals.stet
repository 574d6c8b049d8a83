// Who may appeal a case, read the appeal and decide it.
part of access

// ## Appealing

// Members name a case by its post and its rule, since its id would show when it was flagged.
pub fn case_to_appeal(
  db: State,
  actor: Actor,
  post_id: Str,
  rule_id: Str,
  now: Moment,
) -> (Text, Case) {
  refusal = if saved_post(db, post_id).author_id == actor.id {
    removal_appeal_refusal(db, post_id, rule_id, now)
  } else {
    keep_appeal_refusal(db, post_id, rule_id)
  }

  if refusal is some(reason) { fail calls.forbidden(reason) }
  id = case_id_for(db, post_id, rule_id) else panic("that would have been refused")
  (id, saved_case(db, id))
}

// Returns why the post's author may not appeal, or none if they may.
pub fn removal_appeal_refusal(db: State, post_id: Str, rule_id: Str, now: Moment) -> Text? {
  // This is all that they learn of a case that's open, or that kept their post.
  not_removed = "You can only appeal your own post if it was removed under that rule."
  case = case_for(db, post_id, rule_id) else return not_removed
  if case.outcome() != :remove and not case.is_overturned() { return not_removed }
  if finality(case) is some(reason) { return reason }
  deadline = case.appeal_deadline() else panic("the moderators removed it")
  if now >= deadline { return "The 30 days for appealing this removal are over." }
  none
}

// When the author's time to appeal runs out. It's none unless they have a removal to appeal.
pub fn appeal_deadline(db: State, post_id: Str, rule_id: Str) -> Moment? {
  case = try case_for(db, post_id, rule_id)
  if case.appeal is none { case.appeal_deadline() } else { none }
}

// Returns why anyone else may not appeal, or none if they may.
pub fn keep_appeal_refusal(db: State, post_id: Str, rule_id: Str) -> Text? {
  if removed_under(db, post_id) is not none {
    return "That post has been removed, and only its author can appeal a removal."
  }

  rule = db.house_rules.get(rule_id) else return "There's no such house rule."
  if rule.is_retired { return "That rule has been retired." }

  // An open case looks like no case at all, however far it has got.
  undecided = "There's no decision to appeal under that rule."
  case = case_for(db, post_id, rule_id) else return undecided
  if case.outcome() is none { return undecided }
  finality(case)
}

// Returns why nobody can appeal a case's outcome, or none if someone can.
fn finality(case: Case) -> Text? {
  if case.settlement() is not none { return "A lead settled this case, so it can't be appealed." }
  if case.appeal is not none { return "This case has been appealed already." }
  none
}

// Only `own_appeals` makes one, so whoever holds it is asking for its appellant.
pub type OwnAppeal { pub readonly case_id: Text, pub readonly made_at: Moment }

// The newest comes first.
pub fn own_appeals(db: State, user: User) -> List<OwnAppeal> {
  of_keeps = own_flag_rows(db, user).filter(flag => flag.is_appeal).map(flag => flag.case_id)
  own_post_ids = db.posts.all_with_key(it => it.author, user.id).keys()
  of_removals = own_post_ids
    .map(post_id => db.cases.all_with_key(it => it.appealed_removal, post_id).keys())
    .flat_map(case_ids => case_ids)
  dated = (of_keeps + of_removals).map(id => (appeal_in(db, id).made_at, id))
  dated.sorted().reversed().map(((made_at, case_id)) => OwnAppeal { case_id, made_at })
}

// All that an appellant may know of the decision, which doesn't include the lead who made it.
pub fn answer_and_note(db: State, appeal: OwnAppeal) -> (Answer, Text)? {
  decision = try appeal_in(db, appeal.case_id).decision
  (decision.answer, decision.note)
}

pub fn reason_for_appellant(db: State, appeal: OwnAppeal) -> Text {
  row = db.appeal_reasons.get(appeal.case_id) else panic("an appeal has a reason")
  row.read(private_rows.read_as(reason_owner)) else panic("that's every reason's owner")
}

fn appeal_in(db: State, case_id: Str) -> Appeal {
  db.cases.get(case_id)?.appeal else panic("an appeal is never taken back")
}

// ## Deciding

// The ids of their cases. The oldest appeal comes first.
pub fn waiting_appeals(db: State, staff: Staff) -> List<Text> {
  claim succeeds == (staff.role == Role.lead.rank())
  claim if succeeds {
    every id: Text {
      result.has(id) == (db.cases.row(id)?.appeal is some(appeal) and appeal.decision is none)
    }
  }

  check_is_lead(staff)
  db.cases.all_by(it => it.waiting_appeal).keys()
}

// Returns none for anyone but a lead, or if the case hasn't been appealed.
pub fn reason_for_lead(db: State, staff: Staff, case_id: Str) -> Text? {
  claim if result is not none { staff.role == Role.lead.rank() }

  if staff.role != Role.lead.rank() { return none }
  (try db.appeal_reasons.get(case_id)).read(private_rows.read_as(reason_owner))
}

// Returns why the actor may not decide this case's appeal, or none if they may. Having made it is
// no bar, since that would show who did.
pub fn deciding_refusal(db: State, actor: Actor, case: Case) -> Text? {
  if actor.rank != Role.lead.rank() { return "Only a lead decides appeals." }
  if case.appeal is none { return "This case hasn't been appealed." }
  if case.decision() is not none { return "This appeal has already been decided." }
  if case.is_reviewed_by(actor.id) {
    return "You gave a verdict on this case, so its appeal waits for another lead."
  }

  if db.posts.get(case.subject.post_id)?.author_id == actor.id {
    return "You wrote this post, so its appeal waits for another lead."
  }

  none
}

pub fn case_to_decide(db: State, actor: Actor, id: Str) -> Case {
  case = saved_case(db, id)
  if deciding_refusal(db, actor, case) is some(reason) { fail calls.forbidden(reason) }
  case
}
