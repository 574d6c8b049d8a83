// The house rules, the posts and the flags that are saved, and how they may change.
part of state

pub data HouseRule { wording: Wording, is_retired: Bool = false }

// A topic has the same id as its first post.
pub data Topic { title: TopicTitle, last_post_id: Text }
pub data TopicIndexes { last_post: store.Index<Text> }

pub TopicIndexes is store.Indexes<Text, Topic> {
  fn add_keys(edit self, _id: Text, topic: Topic) { @last_post.add(topic.last_post_id) }
}

type Topics = store.Table<Text, Topic, store.InMemory, TopicIndexes>

pub data Post {
  topic_id: Text,
  author_id: Text,
  text: PostText,
  posted_at: Moment,
  badge: Badge? = none,  // A post that was saved before there were badges has none.
}

pub data PostIndexes {
  topic: store.Index<Text>,
  author: store.Index<Text>,
  author_and_time: store.Index<(Text, Moment)>,
}

pub PostIndexes is store.Indexes<Text, Post> {
  fn add_keys(edit self, _id: Text, post: Post) {
    @topic.add(post.topic_id)
    @author.add(post.author_id)
    @author_and_time.add((post.author_id, post.posted_at))
  }
}

type Posts = store.Table<Text, Post, store.InMemory, PostIndexes>

// An appeal of a keep is saved as a flag too. That counts it toward the limit, and is the only
// record of who made it.
pub data Flag { case_id: Text, flagged_at: Moment, is_appeal: Bool = false }
pub data FlagIndexes { owner_and_time: store.Index<(Text, Moment)> }

// An index isn't private, but this one says no more than a flag's key, whose id shows its time.
pub FlagIndexes is store.Indexes<(Text, Text), Private<Flag>> {
  fn add_keys(edit self, _key: (Text, Text), flag: Private<Flag>) {
    @owner_and_time.add((flag.owner, flag.read_for_index(@owner_and_time).flagged_at))
  }
}

type Flags = store.Table<(Text, Text), Private<Flag>, store.InMemory, FlagIndexes>

// ## Rules

fn guard_posts(before: State, topics: Topics, posts: Posts, edit tx: Tx) {
  own_posts = posts.all_new_values(before.posts, post => post.author_id, id => id == tx.user_id)
  kept_own_posts = tx.keeps_rule("nobody posts in someone else's name", own_posts)
  proved require kept_own_posts

  true_badges = posts.all_new_values(
    before.posts,
    post => post.badge,
    badge => {
      (badge == :lead) == (tx.role == Role.lead.rank())
        and (badge == :moderator) == (tx.role == Role.moderator.rank())
    },
  )

  kept_true_badges = tx.keeps_rule("a post has the badge of the role it's written in", true_badges)
  proved require kept_true_badges

  words_stay = posts.all_old_rows(before.posts, _ => false)
    and topics.all_changes(before.topics, (_, was, now) => was is none or was?.title == now?.title)
  kept_words_stay = tx.keeps_rule("a post is never edited or deleted", words_stay)
  proved require kept_words_stay
}

fn guard_flags(before: State, flags: Flags, edit tx: Tx) {
  own_flags = flags.all_old_rows(before.flags, _ => false)
    and flags.all_new_values(before.flags, flag => flag.owner, id => id == tx.user_id)
  kept_own_flags = tx.keeps_rule("nobody flags in someone else's name", own_flags)
  proved require kept_own_flags
}

fn guard_limits(before: State, posts: Posts, flags: Flags, edit tx: Tx) {
  dated_now = posts.all_new_values(before.posts, post => post.posted_at, at => at == tx.now)
    and flags.all_changes(before.flags, (_, _, flag) => {
      flag is some(row) and row.read(private_rows.read_as(row.owner))?.flagged_at == tx.now
    })

  kept_dated_now = tx.keeps_rule("a post or a flag is dated when it's made", dated_now)
  proved require kept_dated_now

  within_limits = tx.role >= Role.moderator.rank()
    or (posts.size() - before.posts.size() <= limits.posts_left(before, tx.user_id, tx.now)
      and flags.size() - before.flags.size() <= limits.flags_left(before, tx.user_id, tx.now))
  kept_within_limits = tx.keeps_rule("a member stays within the limits", within_limits)
  proved require kept_within_limits
}
