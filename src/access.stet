// Who may see and do what. Queries and mutations get their rows from these functions, and don't
// test the user themselves.
import calls
import server/backend { User }
import ./roles { Role }
import ./state { HouseRule, Post, State, Topic }

// ## Roles

pub fn check_is_lead(rank: Int) {
  if rank != Role.lead.rank() { fail calls.forbidden("Only the lead can do that.") }
}

// ## House rules

// Every member may read them. They come oldest first, with their ids.
pub fn house_rules(db: State, _user: User) -> List<(Text, HouseRule)> {
  db.house_rules.all().to_list()
}

pub fn rule_to_change(db: State, user: User, id: Str) -> HouseRule {
  check_is_lead(user.role)
  db.house_rules.get(id) else fail calls.not_found("There's no such house rule.")
}

// ## The forum

// The topic with the latest post comes first.
pub fn topics(db: State, _user: User) -> List<(Text, Topic)> {
  db.topics.all_by(it => it.last_post).reversed().to_list()
}

pub fn topic_title(db: State, _user: User, id: Str) -> Text { saved_topic(db, id).title }

pub fn topic_to_reply_to(db: State, _user: User, id: Str) -> Topic { saved_topic(db, id) }

fn saved_topic(db: State, id: Str) -> Topic {
  db.topics.get(id) else fail calls.not_found("There's no such topic.")
}

// The ids of a topic's posts, oldest first.
pub fn post_ids(db: State, _user: User, topic_id: Str) -> List<Text> {
  db.posts.all_with_key(it => it.topic, topic_id).keys()
}

pub fn post(db: State, _user: User, id: Str) -> Post {
  db.posts.get(id) else fail calls.not_found("There's no such post.")
}
