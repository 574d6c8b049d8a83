// What the team may read of a case: its record, its post and its note.
part of access

// A moderator who could still be asked for a verdict sees only the brief. The record would tell
// them whether they're the second.
fn may_see_record(staff: Staff, case: Case) -> Bool {
  staff.role == Role.lead.rank() or not case.needs_verdict() or case.is_reviewed_by(staff.id)
}

// The oldest comes first.
pub fn visible_cases(db: State, staff: Staff) -> List<(Text, Case)> {
  db.cases.all_by(it => it.number).to_list().filter(((_, case)) => may_see_record(staff, case))
}

pub fn visible_case(db: State, staff: Staff, id: Str) -> Case {
  case = saved_case(db, id)
  if not may_see_record(staff, case) { fail calls.forbidden("This case is still being reviewed.") }
  case
}

// A verdict's sealed row is never removed, so it's the case that says whether it's still sealed.
pub fn own_sealed_verdict(db: State, staff: Staff, case_id: Str, case: Case) -> Verdict? {
  if case.stage is not :sealed(_) { return none }
  own(User.of_staff(staff), try db.sealed_verdicts.get(case_id))
}

// The remarks that this person can read in a case's record. A sealed one is only for its moderator.
pub fn remarks(db: State, staff: Staff, case_id: Str, case: Case) -> List<Text> {
  if own_sealed_verdict(db, staff, case_id, case)?.remark is some(own_remark) {
    return [own_remark]
  }

  case.verdicts().filter_map(verdict => verdict.remark)
}

// A case's post, and what it was answering.
pub data Evidence { post: Post, topic_title: Text, in_reply_to: Text? }

pub fn evidence(db: State, _staff: Staff, case: Case) -> Evidence {
  flagged = saved_post(db, case.subject.post_id)
  is_reply = flagged.topic_id != case.subject.post_id
  Evidence {
    topic_title: saved_topic(db, flagged.topic_id).title,
    in_reply_to: if is_reply { saved_post(db, flagged.topic_id).text } else { none },
    post: flagged,
  }
}

pub fn flagged_text(db: State, _staff: Staff, case: Case) -> Text {
  db.posts.get(case.subject.post_id)?.text else panic("a post is never deleted")
}

// A rule's settled splits and overturned appeals. The one that was decided last comes first.
pub fn noted_cases(db: State, _staff: Staff, rule_id: Str) -> List<(Text, Case)> {
  db.cases.all_by(it => it.noted).under(rule_id).reversed().to_list()
}

pub fn case_to_annotate(db: State, staff: Staff, id: Str) -> Case {
  check_is_lead(staff)
  saved_case(db, id)
}

fn saved_case(db: State, id: Str) -> Case {
  db.cases.get(id) else fail calls.not_found("There's no such case.")
}
