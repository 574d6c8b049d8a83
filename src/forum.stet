// Topics and their replies.
import text_search
import unicode
import server/backend { Now, Tx, User }
import ./access { PublicCase }
import ./account
import ./cases { Subject }
import ./limits
import ./paging { Paging, page_size }
import ./removal
import ./roles { Actor, Badge, Role }
import ./state { Post, State, Topic }
import ./texts { PostText, TopicTitle }

// ## The list of topics

pub data ListedTopic {
  key id: Text,
  title: Text,
  author: Text,
  badge: Badge?,
  excerpt: Text,
  reply_count: Int,
  last_post_at: Moment,
}

pub data TopicList { topics: List<ListedTopic>, paging: Paging }

// The topic with the latest post comes first.
export query topics(user: User, db: State, search: Text, page: Int) -> TopicList {
  claim if succeeds {
    every listed in result.topics { not removal.is_removed(db, listed.id) }
  }

  claim if succeeds {
    every listed in result.topics { has_badge(db, listed.id, listed.badge) }
  }

  // `text_search.contains` would fold the search again for each title.
  wanted = text_search.fold(unicode.trim(search))
  found =
    access.topics(db, user).filter(((_, topic)) => text_search.fold(topic.title).contains(wanted))
  paging = Paging(page, found.size)
  topics = paging.items(found).map(((id, topic)) => listed_topic(db, user, id, topic))
  TopicList { topics, paging }
}

fn listed_topic(db: State, user: User, id: Str, topic: Topic) -> ListedTopic {
  first = access.post(db, user, id)
  ListedTopic {
    id,
    title: topic.title,
    author: account.name_of(db, first.author_id),
    badge: first.badge,
    excerpt: first.text?.first_bytes(300) else "",
    reply_count: access.post_ids(db, user, id).size - 1,
    last_post_at: access.post(db, user, topic.last_post_id).posted_at,
  }
}

pub spec fn has_badge(db: State, post_id: Str, badge: Badge?) -> Bool {
  db.posts.row(post_id) is some(saved) and saved.badge == badge
}

// ## One topic

pub data ShownPost {
  key id: Text,
  author: Text,
  badge: Badge?,
  posted_at: Moment,
  text: Text?,
  removed_under: Text?,
  may_flag: Bool,
  is_flagged_by_me: Bool,
}

pub data Thread { title: Text, is_removed: Bool, posts: List<ShownPost>, paging: Paging }

export query thread(user: User, db: State, id: Text, page: Int) -> Thread {
  claim succeeds == (db.topics.row(id) is not none and db.posts.row(id) is not none)
  claim if succeeds {
    every shown in result.posts {
      removal.is_right_text(shown.text, db, shown.id, user.id)
        and (shown.removed_under is not none) == removal.is_removed(db, shown.id)
    }
  }

  claim if succeeds {
    every shown in result.posts { has_badge(db, shown.id, shown.badge) }
  }

  claim if succeeds {
    every shown in result.posts {
      if shown.removed_under is some(rule) { removal.is_removed_under(db, shown.id, rule) }
    }
  }

  claim if succeeds { result.is_removed == removal.is_removed(db, id) }
  claim if succeeds and removal.is_hidden_from(db, id, user.id) {
    result.title == "A removed topic"
  }

  title = access.topic_title(db, user, id) else "A removed topic"
  is_removed = access.post(db, user, id).removed_under is not none
  post_ids = access.post_ids(db, user, id)
  paging = Paging(page, post_ids.size)
  flagged =
    access.own_flags(db, user).map(flag => access.public_case(db, flag.case_id).subject.post_id)
  posts = paging.items(post_ids).map(post_id => shown_post(db, user, post_id, flagged.has(post_id)))
  Thread { title, is_removed, posts, paging }
}

fn shown_post(db: State, user: User, id: Str, is_flagged_by_me: Bool) -> ShownPost {
  post = access.post(db, user, id)
  ShownPost {
    id,
    author: account.name_of(db, post.author_id),
    badge: post.badge,
    posted_at: post.posted_at,
    text: post.text,
    removed_under: post.removed_under,
    may_flag: access.flag_refusal(db, user, id) is none,
    is_flagged_by_me,
  }
}

// Returns the topic's id, which is also its first post's.
export mutation start_topic(
  _: User,
  edit db: State,
  edit tx: Tx,
  title: TopicTitle,
  text: PostText,
) -> Text {
  // `State.rules` would hold if every post were refused.
  claim succeeds == may_post(old db, old tx)

  limits.check_may_post(db, Actor.of_tx(tx), tx.now)
  id = tx.new_id()
  db.topics.insert(id, Topic { title, last_post_id: id })
  db.posts.insert(id, new_post(tx, id, text))
  id
}

export mutation reply(
  user: User,
  edit db: State,
  edit tx: Tx,
  topic_id: Text,
  text: PostText,
) -> Place {
  spec is_open =
    (old db).topics.row(topic_id) is not none and not removal.is_removed(old db, topic_id)
  claim succeeds == (is_open and may_post(old db, old tx))

  topic = access.topic_to_reply_to(db, user, topic_id)
  limits.check_may_post(db, Actor.of_tx(tx), tx.now)
  id = tx.new_id()
  db.topics.put(topic_id, Topic { ..topic, last_post_id: id })
  db.posts.insert(id, new_post(tx, topic_id, text))
  place_of(db, user, id)
}

fn new_post(tx: Tx, topic_id: Text, text: PostText) -> Post {
  Post { topic_id, author_id: tx.user_id, text, posted_at: tx.now, badge: roles.badge_for(tx.role) }
}

spec fn may_post(db: State, tx: Tx) -> Bool {
  tx.role >= Role.moderator.rank() or limits.posts_left(db, tx.user_id, tx.now) > 0
}

// ## The user's own removed posts

// A case that has removed the post. `refusal` says why its author can't appeal it, and `deadline`
// is none if that isn't a matter of time.
pub data Removal {
  key rule_id: Text,
  rule: Text,
  is_on_appeal: Bool,
  deadline: Moment?,
  refusal: Text?,
}

// `topic_title` is none if the post is a reply in someone else's topic, and that's been removed
// too.
pub data RemovedPost { post: ShownPost, place: Place, topic_title: Text?, removals: List<Removal> }

pub data RemovedList { posts: List<RemovedPost>, paging: Paging }

// The newest comes first.
export query my_removed_posts(user: User, db: State, now: Now, page: Int) -> RemovedList {
  ids = access.own_removed_post_ids(db, user)
  paging = Paging(page, ids.size)
  RemovedList { posts: paging.items(ids).map(id => removed_post(db, user, id, now)), paging }
}

fn removed_post(db: State, user: User, id: Str, now: Moment) -> RemovedPost {
  place = place_of(db, user, id)
  RemovedPost {
    post: shown_post(db, user, id, is_flagged_by_me: false),
    topic_title: access.topic_title(db, user, place.topic_id),
    removals: access.removing_cases(db, id).map(case => removal_by(db, case, now)),
    place,
  }
}

fn removal_by(db: State, case: PublicCase, now: Moment) -> Removal {
  Subject { post_id, rule_id, wording } = case.subject
  Removal {
    rule_id,
    rule: wording.title,
    is_on_appeal: case.is_overturned,
    deadline: access.appeal_deadline(db, post_id, rule_id),
    refusal: access.removal_appeal_refusal(db, post_id, rule_id, now),
  }
}

// ## Links

// Where a link to a post leads.
pub data Place { topic_id: Text, page: Int }

pub fn place_of(db: State, user: User, post_id: Str) -> Place {
  topic_id = access.post(db, user, post_id).topic_id
  Place { topic_id, page: access.count_posts_before(db, user, topic_id, post_id) / page_size + 1 }
}
