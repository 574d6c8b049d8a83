// How much a member may post and flag in any 24 hours.
import calls { CallError, Edit }
import server/backend { Staff }
import server/private_rows { Private }
import server/store
import ../share/waiting { wait_code }
import ./access
import ./roles { Actor }
import ./state { Flag, Post, State }

pub type Limit = Int where 1 <= it <= 100_000, "Enter a whole number from 1 to 100,000."

pub data Limits { posts: Limit, flags: Limit }

export query current(staff: Staff, db: State) -> Limits {
  access.check_is_lead(staff)
  Limits { posts: db.post_limit, flags: db.flag_limit }
}

export mutation set(staff: Staff, edit db: State, change: Edit<Limits>) -> Limits {
  chosen = change.over(current(staff, db))
  db.post_limit = chosen.posts
  db.flag_limit = chosen.flags
  chosen
}

// ## What counts

const period = 24h

// One person's rows, oldest first.
type Counted<K: store.SavedKey, V: Copy + Owned> =
  store.Iter<K, V, store.InMemory, store.ByIndex<(Text, Moment)>>

fn counted_posts(db: State, user_id: Str, now: Moment) -> Counted<Text, Post> {
  from db

  db.posts.all_by(it => it.author_and_time).after((user_id, now - period)).through(user_id)
}

fn counted_flags(db: State, user_id: Str, now: Moment) -> Counted<(Text, Text), Private<Flag>> {
  from db

  db.flags.all_by(it => it.owner_and_time).after((user_id, now - period)).through(user_id)
}

// This holds whatever became of a post, and whether a flag opened its case or joined it.
pub proof fn just_the_last_24_hours_count(
  db: State,
  user_id: Str,
  now: Moment,
  any_index: store.Index<(Text, Moment)>,
) {
  claim every id: Text {
    counted_posts(db, user_id, now).keys().has(id)
      == (db.posts.row(id) is some(post)
        and post.author_id == user_id
        and post.posted_at > now - 24h)
  }

  claim every key: (Text, Text) {
    counted_flags(db, user_id, now).keys().has(key)
      == (db.flags.row(key) is some(flag)
        and flag.owner == user_id
        and flag.read_for_index(any_index).flagged_at > now - 24h)
  }
}

// Someone can have more than the limit, if it's been lowered or they've just left the team.
pub fn posts_left(db: State, user_id: Str, now: Moment) -> Int {
  max(0, db.post_limit - counted_posts(db, user_id, now).count())
}

pub fn flags_left(db: State, user_id: Str, now: Moment) -> Int {
  max(0, db.flag_limit - counted_flags(db, user_id, now).count())
}

// ## Refusing a member

pub fn check_may_post(db: State, actor: Actor, now: Moment) {
  if access.has_limits(actor) and posts_left(db, actor.id, now) == 0 {
    fail refusal("post", db.post_limit, counted_posts(db, actor.id, now))
  }
}

pub fn check_may_flag(db: State, actor: Actor, now: Moment) {
  if access.has_limits(actor) and flags_left(db, actor.id, now) == 0 {
    fail refusal("flag", db.flag_limit, counted_flags(db, actor.id, now))
  }
}

fn refusal<K: store.SavedKey, V: Copy + Owned>(
  word: Str,
  limit: Limit,
  take counted: Counted<K, V>,
) -> CallError {
  // They wait for the row that has `limit - 1` newer ones. Other writers wait for this walk, so it
  // starts at the nearer end.
  older = (copy counted).count() - limit
  awaited = if older < limit {
    (take counted).get(older)
  } else {
    counted.reversed().get(limit - 1)
  }

  (_, made_at) = (awaited else panic("they've reached the limit")).walk_key()
  until = made_at + period
  reason: Text = "You've reached the limit of {limit.with_noun(word)} in 24 hours."
  calls.forbidden("{reason} You can {word} again on {until}.").with_code("{wait_code}{until}")
}
