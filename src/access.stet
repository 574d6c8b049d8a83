// Who may see and do what. Every test of who the caller is belongs here, and an export asks these
// functions for the rows that its caller may have.
//
// Most of them take the export's `User` or `Staff`, which only the server can make. Those about the
// limits, or about whether someone may judge, settle, appeal or decide a case, take an `Actor`:
// - A mutation passes `Actor.of_tx(tx)`. Its claims are about `tx`, as `State.rules` is, and their
//   proofs don't know that its `User` or `Staff` is the same person.
// - A query has no `tx`. It passes `Actor.of_staff(staff)`, to show what a mutation would answer.
import calls
import server/backend { Staff, User }
import server/members
import server/private_rows { Private }
import ./cases { Answer, Case, Choice, Subject, Verdict }
import ./removal
import ./roles { Actor, Badge, Role }
import ./state { Flag, HouseRule, Post, State, Topic, reason_owner }

// ## Roles

const only_the_lead = "Only the lead can do that."
const only_moderators = "Only moderators give verdicts."

pub fn check_is_lead(staff: Staff) {
  if staff.role != Role.lead.rank() { fail calls.forbidden(only_the_lead) }
}

// This refuses a lead too, who would otherwise have to settle their own splits.
pub fn check_is_moderator(staff: Staff) {
  if staff.role != Role.moderator.rank() { fail calls.forbidden(only_moderators) }
}

pub fn has_limits(actor: Actor) -> Bool { actor.rank < Role.moderator.rank() }

// Whether People offers to change this account. The mutations leave the ranks to the library, and
// test for a ban themselves.
pub fn may_change_account(staff: Staff, member: members.Member) -> Bool {
  if staff.role == Role.lead.rank() { return member.id != staff.id }
  member.role < staff.role and not member.disabled
}

// ## House rules

// Every member may read them. They come oldest first, with their ids.
pub fn house_rules(db: State, _user: User) -> List<(Text, HouseRule)> {
  db.house_rules.all().to_list()
}

pub fn check_may_change_rules(user: User) {
  if user.role != Role.lead.rank() { fail calls.forbidden(only_the_lead) }
}

pub fn rule_to_change(db: State, user: User, id: Str) -> HouseRule {
  check_may_change_rules(user)
  db.house_rules.get(id) else fail calls.not_found("There's no such house rule.")
}

// ## The forum

// The topics that haven't been removed. The one with the latest post comes first.
pub fn topics(db: State, _user: User) -> List<(Text, Topic)> {
  claim every id: Text {
    result.any(((listed_id, _)) => listed_id == id)
      == (db.topics.row(id) is not none and not removal.is_removed(db, id))
  }

  all = db.topics.all_by(it => it.last_post).reversed().to_list()
  all.filter(((id, _)) => removed_under(db, id) is none)
}

// A title is part of its topic's first post, and is hidden along with that.
pub fn topic_title(db: State, user: User, id: Str) -> Text? {
  claim if succeeds { (result is none) == removal.is_hidden_from(db, id, user.id) }

  topic = saved_topic(db, id)
  if post(db, user, id).text is none { none } else { topic.title }
}

pub fn topic_to_reply_to(db: State, _user: User, id: Str) -> Topic {
  claim succeeds == (db.topics.row(id) is not none and not removal.is_removed(db, id))

  topic = saved_topic(db, id)
  if removed_under(db, id) is not none {
    fail calls.forbidden("This topic has been removed, so it takes no more replies.")
  }

  topic
}

fn saved_topic(db: State, id: Str) -> Topic {
  db.topics.get(id) else fail calls.not_found("There's no such topic.")
}

// The ids of a topic's posts, oldest first.
pub fn post_ids(db: State, _user: User, topic_id: Str) -> List<Text> {
  db.posts.all_with_key(it => it.topic, topic_id).keys()
}

pub fn count_posts_before(db: State, _user: User, topic_id: Str, post_id: Str) -> Size {
  db.posts.all_with_key(it => it.topic, topic_id).before(post_id).count()
}

// `text` is none if the post has been removed, unless it's the user's own.
pub data VisiblePost {
  topic_id: Text,
  author_id: Text,
  badge: Badge?,
  posted_at: Moment,
  text: Text?,
  removed_under: Text?,
}

pub fn post(db: State, user: User, id: Str) -> VisiblePost {
  claim if succeeds {
    (result.text is none) == (result.removed_under is not none and result.author_id != user.id)
  }

  claim if succeeds {
    removal.is_right_text(result.text, db, id, user.id)
      and (result.removed_under is not none) == removal.is_removed(db, id)
  }

  Post { topic_id, author_id, text, posted_at, badge } = saved_post(db, id)
  rule = removed_under(db, id)
  may_read = rule is none or author_id == user.id
  VisiblePost {
    topic_id,
    author_id,
    badge,
    posted_at,
    text: if may_read { text } else { none },
    removed_under: rule,
  }
}

// The title of the rule that a post was removed under, or none if it's still up.
fn removed_under(db: State, post_id: Str) -> Text? {
  claim (result is not none) == removal.is_removed(db, post_id)
  claim if result is some(title) { removal.is_removed_under(db, post_id, title) }

  db.cases.all_with_key(it => it.removed_post, post_id).values().first()?.subject.wording.title
}

// The newest comes first.
pub fn own_removed_post_ids(db: State, user: User) -> List<Text> {
  claim every post_id: Text {
    result.has(post_id)
      == (db.posts.row(post_id)?.author_id == user.id and removal.is_removed(db, post_id))
  }

  own_ids = db.posts.all_with_key(it => it.author, user.id).reversed().keys()
  own_ids.filter(id => removed_under(db, id) is not none)
}

// The cases that stand at removal. `post_id` is one of `own_removed_post_ids`.
pub fn removing_cases(db: State, post_id: Str) -> List<PublicCase> {
  db.cases.all_with_key(it => it.removed_post, post_id).values().map(case => as_public(case))
}

fn saved_post(db: State, id: Str) -> Post {
  db.posts.get(id) else fail calls.not_found("There's no such post.")
}

// ## Flags

pub fn subject_to_flag(db: State, user: User, post_id: Str, rule_id: Str) -> Subject {
  if flag_refusal(db, user, post_id) is some(reason) { fail calls.forbidden(reason) }
  rule = db.house_rules.get(rule_id) else fail calls.invalid("Choose one of the house rules.")
  if rule.is_retired { fail calls.invalid("That rule has been retired.") }
  Subject { post_id, rule_id, wording: rule.wording }
}

// Returns why the user may not flag this post, or none if they may.
pub fn flag_refusal(db: State, user: User, post_id: Str) -> Text? {
  claim if succeeds {
    (result is none)
      == (db.posts.row(post_id)?.author_id != user.id and not removal.is_removed(db, post_id))
  }

  target = post(db, user, post_id)
  if target.author_id == user.id { return "You can't flag your own post." }
  if target.removed_under is not none { return "That post has already been removed." }
  none
}

// The oldest comes first.
pub fn own_flags(db: State, user: User) -> List<Flag> {
  var rows = own_flag_rows(db, user)
  rows.retain(flag => not flag.is_appeal)
  rows
}

fn own_flag_rows(db: State, user: User) -> List<Flag> {
  db.flags.all().under(user.id).values().filter_map(row => own(user, row))
}

// This is the only way for a query to look inside a flag or a sealed verdict.
pub fn own<T: Copy + Owned>(user: User, row: Private<T>) -> T? {
  claim if result is not none { row.owner == user.id }

  row.read(private_rows.read_as(user.id))
}

// All that a member may know of a case.
pub data PublicCase { subject: Subject, outcome: Choice?, is_overturned: Bool }

pub fn public_case(db: State, id: Str) -> PublicCase {
  claim every choice: Choice {
    db.cases.row(id) is some(saved)
      and (result.outcome == choice) == removal.stands_at(saved, choice)
  }

  as_public(db.cases.get(id) else panic("a case is never deleted"))
}

fn as_public(case: Case) -> PublicCase {
  PublicCase { subject: case.subject, outcome: case.outcome(), is_overturned: case.is_overturned() }
}

pub fn case_id_for(db: State, post_id: Str, rule_id: Str) -> Text? {
  // `State.rules` counts a post's cases by this index, so this says that it has the right ones.
  claim every case_id: Text {
    if db.cases.row(case_id) is some(case) {
      (result == case_id) == (case.subject.post_id == post_id and case.subject.rule_id == rule_id)
    }
  }

  (id, _) = try db.cases.find(it => it.post_and_rule, (post_id, rule_id))
  id
}

// ## Reviewing

// Returns why the actor may not give a verdict on this case, or none if they may.
fn review_refusal(db: State, actor: Actor, case: Case) -> Text? {
  // `State.rules` would hold if every verdict were refused, so this says exactly when one isn't.
  claim (result is none)
    == (actor.rank == Role.moderator.rank()
      and case.needs_verdict()
      and not case.is_reviewed_by(actor.id)
      and db.posts.row(case.subject.post_id)?.author_id != actor.id)

  if actor.rank != Role.moderator.rank() { return only_moderators }
  if case.is_reviewed_by(actor.id) { return "You've given your verdict on this case." }
  if not case.needs_verdict() { return "Another moderator has already answered this case." }
  if db.posts.get(case.subject.post_id)?.author_id == actor.id {
    return "You can't judge your own post."
  }

  none
}

pub fn case_to_review(db: State, actor: Actor, id: Str) -> Case {
  case = saved_case(db, id)
  if review_refusal(db, actor, case) is some(reason) { fail calls.forbidden(reason) }
  case
}

// The oldest comes first.
pub fn cases_to_review(db: State, staff: Staff) -> List<(Text, Case)> {
  // No case is lost, so one that's sealed does go on to every other moderator who may take it.
  claim if succeeds {
    every id: Text {
      result.map(it => it.0).has(id)
        == (db.cases.row(id) is some(saved)
          and review_refusal(db, Actor.of_staff(staff), saved) is none)
    }
  }

  check_is_moderator(staff)
  db.cases
    .all_by(it => it.needs_verdict)
    .to_list()
    .filter(((_, case)) => review_refusal(db, Actor.of_staff(staff), case) is none)
}

// Counts the cases that need more verdicts than these moderators may give.
pub fn count_stuck_cases(db: State, staff: Staff, moderator_ids: [Text]) -> Int {
  check_is_lead(staff)
  moderators = moderator_ids.map(id => Actor { id, rank: Role.moderator.rank() })
  db.cases.all_by(it => it.needs_verdict).values().count(case => {
    moderators.count(it => review_refusal(db, it, case) is none) < case.verdicts_needed()
  })
}

fn saved_case(db: State, id: Str) -> Case {
  db.cases.get(id) else fail calls.not_found("There's no such case.")
}

// A case's post, and what it was answering.
pub data Evidence { post: Post, topic_title: Text, in_reply_to: Text? }

pub fn evidence(db: State, _staff: Staff, case: Case) -> Evidence {
  flagged = saved_post(db, case.subject.post_id)
  is_reply = flagged.topic_id != case.subject.post_id
  Evidence {
    topic_title: saved_topic(db, flagged.topic_id).title,
    in_reply_to: if is_reply { saved_post(db, flagged.topic_id).text } else { none },
    post: flagged,
  }
}

pub fn flagged_text(db: State, _staff: Staff, case: Case) -> Text {
  db.posts.get(case.subject.post_id)?.text else panic("a post is never deleted")
}

// ## Settling

// The oldest comes first.
pub fn splits(db: State, staff: Staff) -> List<(Text, Case)> {
  claim if succeeds {
    every id: Text {
      result.map(it => it.0).has(id)
        == (db.cases.row(id)?.stage is some(:compared(both))
          and both.first.choice != both.second.choice)
    }
  }

  check_is_lead(staff)
  db.cases.all_by(it => it.needs_settling).to_list()
}

// Returns why the actor may not settle this case, or none if they may.
pub fn settling_refusal(actor: Actor, case: Case) -> Text? {
  claim (result is none)
    == (actor.rank == Role.lead.rank()
      and case.needs_settling()
      and not case.is_reviewed_by(actor.id))

  if actor.rank != Role.lead.rank() { return "Only the lead settles splits." }
  if case.settlement() is not none { return "This split has already been settled." }
  if not case.needs_settling() { return "There's no split to settle in this case." }
  if case.is_reviewed_by(actor.id) {
    return "You gave one of these verdicts, so another lead has to settle it."
  }

  none
}

pub fn case_to_settle(db: State, actor: Actor, id: Str) -> Case {
  case = saved_case(db, id)
  if settling_refusal(actor, case) is some(reason) { fail calls.forbidden(reason) }
  case
}

// A rule's settled splits and overturned appeals. The one that was decided last comes first.
pub fn noted_cases(db: State, _staff: Staff, rule_id: Str) -> List<(Text, Case)> {
  db.cases.all_by(it => it.noted).under(rule_id).reversed().to_list()
}

pub fn case_to_annotate(db: State, staff: Staff, id: Str) -> Case {
  check_is_lead(staff)
  saved_case(db, id)
}

// ## Appealing

// Members name a case by its post and its rule, since its id would show when it was flagged.
pub fn case_to_appeal(
  db: State,
  actor: Actor,
  post_id: Str,
  rule_id: Str,
  now: Moment,
) -> (Text, Case) {
  refusal = if saved_post(db, post_id).author_id == actor.id {
    removal_appeal_refusal(db, post_id, rule_id, now)
  } else {
    keep_appeal_refusal(db, post_id, rule_id)
  }

  if refusal is some(reason) { fail calls.forbidden(reason) }
  id = case_id_for(db, post_id, rule_id) else panic("that would have been refused")
  (id, saved_case(db, id))
}

// Returns why the post's author may not appeal, or none if they may.
pub fn removal_appeal_refusal(db: State, post_id: Str, rule_id: Str, now: Moment) -> Text? {
  // This is all that they learn of a case that's open, or that kept their post.
  not_removed = "You can only appeal your own post if it was removed under that rule."
  case = case_for(db, post_id, rule_id) else return not_removed
  if case.outcome() != :remove and not case.is_overturned() { return not_removed }
  if finality(case) is some(reason) { return reason }
  deadline = case.appeal_deadline() else panic("the moderators removed it")
  if now >= deadline { return "The 30 days for appealing this removal are over." }
  none
}

// When the author's time to appeal runs out. It's none unless they have a removal to appeal.
pub fn appeal_deadline(db: State, post_id: Str, rule_id: Str) -> Moment? {
  case = try case_for(db, post_id, rule_id)
  if case.appeal is none { case.appeal_deadline() } else { none }
}

// Returns why anyone else may not appeal, or none if they may.
pub fn keep_appeal_refusal(db: State, post_id: Str, rule_id: Str) -> Text? {
  if removed_under(db, post_id) is not none {
    return "That post has been removed, and only its author can appeal a removal."
  }

  rule = db.house_rules.get(rule_id) else return "There's no such house rule."
  if rule.is_retired { return "That rule has been retired." }

  // An open case looks like no case at all, however far it has got.
  undecided = "There's no decision to appeal under that rule."
  case = case_for(db, post_id, rule_id) else return undecided
  if case.outcome() is none { return undecided }
  finality(case)
}

// Returns why nobody can appeal a case's outcome, or none if someone can.
fn finality(case: Case) -> Text? {
  if case.settlement() is not none { return "A lead settled this case, so it can't be appealed." }
  if case.appeal is not none { return "This case has been appealed already." }
  none
}

fn case_for(db: State, post_id: Str, rule_id: Str) -> Case? {
  db.cases.get(try case_id_for(db, post_id, rule_id))
}

// All that an appellant may know of their appeal, but for its reason. It doesn't name the lead.
// Only `own_appeals` makes one, so whoever holds it is asking for its appellant.
pub type OwnAppeal {
  pub readonly case_id: Text,
  pub readonly made_at: Moment,
  pub readonly answer: Answer?,
  pub readonly note: Text?,
}

// The newest comes first.
pub fn own_appeals(db: State, user: User) -> List<OwnAppeal> {
  of_keeps = own_flag_rows(db, user).filter(flag => flag.is_appeal).map(flag => flag.case_id)
  own_post_ids = db.posts.all_with_key(it => it.author, user.id).keys()
  of_removals = own_post_ids
    .map(post_id => db.cases.all_with_key(it => it.appealed_removal, post_id).keys())
    .flat_map(case_ids => case_ids)
  var appeals = (of_keeps + of_removals).map(case_id => own_appeal(db, case_id))
  appeals.sort_by(it => (it.made_at, it.case_id[..]))
  appeals.reverse()
  appeals
}

fn own_appeal(db: State, case_id: Str) -> OwnAppeal {
  appeal = db.cases.get(case_id)?.appeal else panic("an appeal is never taken back")
  OwnAppeal {
    case_id,
    made_at: appeal.made_at,
    answer: appeal.decision?.answer,
    note: appeal.decision?.note,
  }
}

pub fn reason_for_appellant(db: State, appeal: OwnAppeal) -> Text {
  row = db.appeal_reasons.get(appeal.case_id) else panic("an appeal has a reason")
  row.read(private_rows.read_as(reason_owner)) else panic("that's every reason's owner")
}

// ## Deciding appeals

// The ids of their cases. The oldest appeal comes first.
pub fn waiting_appeals(db: State, staff: Staff) -> List<Text> {
  claim succeeds == (staff.role == Role.lead.rank())
  claim if succeeds {
    every id: Text {
      result.has(id) == (db.cases.row(id)?.appeal is some(appeal) and appeal.decision is none)
    }
  }

  check_is_lead(staff)
  db.cases.all_by(it => it.waiting_appeal).keys()
}

// Returns none for anyone but a lead, or if the case hasn't been appealed.
pub fn reason_for_lead(db: State, staff: Staff, case_id: Str) -> Text? {
  claim if result is not none { staff.role == Role.lead.rank() }

  if staff.role != Role.lead.rank() { return none }
  (try db.appeal_reasons.get(case_id)).read(private_rows.read_as(reason_owner))
}

// Returns why the actor may not decide this case's appeal, or none if they may. Having made it is
// no bar, since that would show who did.
pub fn deciding_refusal(db: State, actor: Actor, case: Case) -> Text? {
  if actor.rank != Role.lead.rank() { return "Only a lead decides appeals." }
  if case.appeal is none { return "This case hasn't been appealed." }
  if case.decision() is not none { return "This appeal has already been decided." }
  if case.is_reviewed_by(actor.id) {
    return "You gave a verdict on this case, so its appeal waits for another lead."
  }

  if db.posts.get(case.subject.post_id)?.author_id == actor.id {
    return "You wrote this post, so its appeal waits for another lead."
  }

  none
}

pub fn case_to_decide(db: State, actor: Actor, id: Str) -> Case {
  case = saved_case(db, id)
  if deciding_refusal(db, actor, case) is some(reason) { fail calls.forbidden(reason) }
  case
}

// ## Looking back

// A moderator who could still be asked for a verdict sees only the brief. The record would tell
// them whether they're the second.
fn may_see_record(staff: Staff, case: Case) -> Bool {
  staff.role == Role.lead.rank() or not case.needs_verdict() or case.is_reviewed_by(staff.id)
}

// The oldest comes first.
pub fn visible_cases(db: State, staff: Staff) -> List<(Text, Case)> {
  db.cases.all_by(it => it.number).to_list().filter(((_, case)) => may_see_record(staff, case))
}

pub fn visible_case(db: State, staff: Staff, id: Str) -> Case {
  case = saved_case(db, id)
  if not may_see_record(staff, case) { fail calls.forbidden("This case is still being reviewed.") }
  case
}

pub fn own_sealed_verdict(db: State, user: User, case_id: Str) -> Verdict? {
  own(user, try db.sealed_verdicts.get(case_id))
}

// The remarks that this person can read in a case's record. A sealed one is only for its moderator.
pub fn remarks(db: State, staff: Staff, case_id: Str, case: Case) -> List<Text> {
  if case.stage is not :sealed(_) { return case.verdicts().filter_map(verdict => verdict.remark) }
  own_remark = own_sealed_verdict(db, User.of_staff(staff), case_id)?.remark else return []
  [own_remark]
}
