// Who may see and do what. Queries and mutations get their rows from these functions, and don't
// test the user themselves.
import calls
import server/backend { User }
import server/private_rows { Private }
import ./cases { Choice, Subject }
import ./roles { Role }
import ./state { Flag, HouseRule, Post, State, Topic }

// ## Roles

pub fn check_is_lead(rank: Int) {
  if rank != Role.lead.rank() { fail calls.forbidden("Only the lead can do that.") }
}

// ## House rules

// Every member may read them. They come oldest first, with their ids.
pub fn house_rules(db: State, _user: User) -> List<(Text, HouseRule)> {
  db.house_rules.all().to_list()
}

pub fn rule_to_change(db: State, user: User, id: Str) -> HouseRule {
  check_is_lead(user.role)
  db.house_rules.get(id) else fail calls.not_found("There's no such house rule.")
}

// ## The forum

// The topic with the latest post comes first.
pub fn topics(db: State, _user: User) -> List<(Text, Topic)> {
  db.topics.all_by(it => it.last_post).reversed().to_list()
}

pub fn topic_title(db: State, _user: User, id: Str) -> Text { saved_topic(db, id).title }

pub fn topic_to_reply_to(db: State, _user: User, id: Str) -> Topic { saved_topic(db, id) }

fn saved_topic(db: State, id: Str) -> Topic {
  db.topics.get(id) else fail calls.not_found("There's no such topic.")
}

// The ids of a topic's posts, oldest first.
pub fn post_ids(db: State, _user: User, topic_id: Str) -> List<Text> {
  db.posts.all_with_key(it => it.topic, topic_id).keys()
}

pub fn post(db: State, _user: User, id: Str) -> Post {
  db.posts.get(id) else fail calls.not_found("There's no such post.")
}

// ## Flags

pub fn subject_to_flag(db: State, user: User, post_id: Str, rule_id: Str) -> Subject {
  if flag_refusal(db, user, post_id) is some(reason) { fail calls.forbidden(reason) }
  rule = db.house_rules.get(rule_id) else fail calls.invalid("Choose one of the house rules.")
  if rule.is_retired { fail calls.invalid("That rule has been retired.") }
  Subject { post_id, rule_id, wording: rule.wording }
}

// Returns why the user may not flag this post, or none if they may.
pub fn flag_refusal(db: State, user: User, post_id: Str) -> Text? {
  if post(db, user, post_id).author_id == user.id { return "You can't flag your own post." }
  none
}

// The oldest comes first.
pub fn own_flags(db: State, user: User) -> List<Flag> {
  db.flags.all().under(user.id).values().filter_map(row => own(user, row))
}

// This is the only way for a query to look inside a private row.
pub fn own<T: Copy + Owned>(user: User, row: Private<T>) -> T? {
  claim if result is not none { row.owner == user.id }

  row.read(private_rows.read_as(user.id))
}

// All that a member may know of a case.
pub data PublicCase { subject: Subject, outcome: Choice? }

pub fn public_case(db: State, id: Str) -> PublicCase {
  case = db.cases.get(id) else panic("a case is never deleted")
  PublicCase { subject: case.subject, outcome: case.outcome() }
}

pub fn case_id_for(db: State, subject: Subject) -> Text? {
  (id, _) = try db.cases.find(it => it.post_and_rule, (subject.post_id, subject.rule_id))
  id
}
