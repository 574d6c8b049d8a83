// Who may flag a post, and what a member may know of the case that follows.
part of access

pub fn subject_to_flag(db: State, user: User, post_id: Str, rule_id: Str) -> Subject {
  if flag_refusal(db, user, post_id) is some(reason) { fail calls.forbidden(reason) }
  rule = db.house_rules.get(rule_id) else fail calls.invalid("Choose one of the house rules.")
  if rule.is_retired { fail calls.invalid("That rule has been retired.") }
  Subject { post_id, rule_id, wording: rule.wording }
}

// Returns why the user may not flag this post, or none if they may.
pub fn flag_refusal(db: State, user: User, post_id: Str) -> Text? {
  claim if succeeds {
    (result is none)
      == (db.posts.row(post_id)?.author_id != user.id and not removal.is_removed(db, post_id))
  }

  target = post(db, user, post_id)
  if target.author_id == user.id { return "You can't flag your own post." }
  if target.removed_under is not none { return "That post has already been removed." }
  none
}

// The oldest comes first.
pub fn own_flags(db: State, user: User) -> List<Flag> {
  var rows = own_flag_rows(db, user)
  rows.retain(flag => not flag.is_appeal)
  rows
}

fn own_flag_rows(db: State, user: User) -> List<Flag> {
  db.flags.all().under(user.id).values().filter_map(row => own(user, row))
}

// All that a member may know of a case.
pub data PublicCase { subject: Subject, outcome: Choice?, is_overturned: Bool }

pub fn public_case(db: State, id: Str) -> PublicCase {
  claim every choice: Choice {
    db.cases.row(id) is some(saved)
      and (result.outcome == choice) == removal.stands_at(saved, choice)
  }

  as_public(db.cases.get(id) else panic("a case is never deleted"))
}

fn as_public(case: Case) -> PublicCase {
  PublicCase { subject: case.subject, outcome: case.outcome(), is_overturned: case.is_overturned() }
}

pub fn case_id_for(db: State, post_id: Str, rule_id: Str) -> Text? {
  // `State.rules` counts a post's cases by this index, so this says that it has the right ones.
  claim every case_id: Text {
    if db.cases.row(case_id) is some(case) {
      (result == case_id) == (case.subject.post_id == post_id and case.subject.rule_id == rule_id)
    }
  }

  (id, _) = try db.cases.find(it => it.post_and_rule, (post_id, rule_id))
  id
}

fn case_for(db: State, post_id: Str, rule_id: Str) -> Case? {
  db.cases.get(try case_id_for(db, post_id, rule_id))
}
