// What a member may read of the forum, where removed posts are hidden.
part of access

// The topics that haven't been removed. The one with the latest post comes first.
pub fn topics(db: State, _user: User) -> List<(Text, Topic)> {
  claim every id: Text {
    result.any(((listed_id, _)) => listed_id == id)
      == (db.topics.row(id) is not none and not removal.is_removed(db, id))
  }

  all = db.topics.all_by(it => it.last_post).reversed().to_list()
  all.filter(((id, _)) => removed_under(db, id) is none)
}

// A title is part of its topic's first post, and is hidden along with that.
pub fn topic_title(db: State, user: User, id: Str) -> Text? {
  claim if succeeds { (result is none) == removal.is_hidden_from(db, id, user.id) }

  topic = saved_topic(db, id)
  if post(db, user, id).text is none { none } else { topic.title }
}

pub fn topic_to_reply_to(db: State, _user: User, id: Str) -> Topic {
  claim succeeds == (db.topics.row(id) is not none and not removal.is_removed(db, id))

  topic = saved_topic(db, id)
  if removed_under(db, id) is not none {
    fail calls.forbidden("This topic has been removed, so it takes no more replies.")
  }

  topic
}

// The ids of a topic's posts, oldest first.
pub fn post_ids(db: State, _user: User, topic_id: Str) -> List<Text> {
  db.posts.all_with_key(it => it.topic, topic_id).keys()
}

pub fn count_posts_before(db: State, _user: User, topic_id: Str, post_id: Str) -> Size {
  db.posts.all_with_key(it => it.topic, topic_id).before(post_id).count()
}

// `text` is none if the post has been removed, unless it's the user's own.
pub data VisiblePost {
  topic_id: Text,
  author_id: Text,
  badge: Badge?,
  posted_at: Moment,
  text: Text?,
  removed_under: Text?,
}

pub fn post(db: State, user: User, id: Str) -> VisiblePost {
  claim if succeeds {
    (result.text is none) == (result.removed_under is not none and result.author_id != user.id)
  }

  claim if succeeds {
    removal.is_right_text(result.text, db, id, user.id)
      and (result.removed_under is not none) == removal.is_removed(db, id)
  }

  Post { topic_id, author_id, text, posted_at, badge } = saved_post(db, id)
  rule = removed_under(db, id)
  may_read = rule is none or author_id == user.id
  VisiblePost {
    topic_id,
    author_id,
    badge,
    posted_at,
    text: if may_read { text } else { none },
    removed_under: rule,
  }
}

// The title of the rule that a post was removed under, or none if it's still up.
fn removed_under(db: State, post_id: Str) -> Text? {
  claim (result is not none) == removal.is_removed(db, post_id)
  claim if result is some(title) { removal.is_removed_under(db, post_id, title) }

  db.cases.all_with_key(it => it.removed_post, post_id).values().first()?.subject.wording.title
}

// The newest comes first.
pub fn own_removed_post_ids(db: State, user: User) -> List<Text> {
  claim every post_id: Text {
    result.has(post_id)
      == (db.posts.row(post_id)?.author_id == user.id and removal.is_removed(db, post_id))
  }

  own_ids = db.posts.all_with_key(it => it.author, user.id).reversed().keys()
  own_ids.filter(id => removed_under(db, id) is not none)
}

// The cases that stand at removal. `post_id` is one of `own_removed_post_ids`.
pub fn removing_cases(db: State, post_id: Str) -> List<PublicCase> {
  db.cases.all_with_key(it => it.removed_post, post_id).values().map(case => as_public(case))
}

fn saved_topic(db: State, id: Str) -> Topic {
  db.topics.get(id) else fail calls.not_found("There's no such topic.")
}

fn saved_post(db: State, id: Str) -> Post {
  db.posts.get(id) else fail calls.not_found("There's no such post.")
}
