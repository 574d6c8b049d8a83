// What the server saves, and the rules that it follows. Rows are held in memory, and each change is
// synced to a log on disk before the reply is sent.
import server/members
import server/saved_state
import server/store
import ./roles { Role }
import ./texts { PostText, TopicTitle, UserName, Wording }

pub data HouseRule { wording: Wording, is_retired: Bool = false }

// A topic has the same id as its first post.
pub data Topic { title: TopicTitle, last_post_id: Text }
pub data TopicIndexes { last_post: store.Index<Text> }

pub TopicIndexes is store.Indexes<Text, Topic> {
  fn add_keys(edit self, _id: Text, topic: Topic) { @last_post.add(topic.last_post_id) }
}

pub data Post { topic_id: Text, author_id: Text, text: PostText, posted_at: Moment }
pub data PostIndexes { topic: store.Index<Text> }

pub PostIndexes is store.Indexes<Text, Post> {
  fn add_keys(edit self, _id: Text, post: Post) { @topic.add(post.topic_id) }
}

pub type State {
  // By user id. Show these to others, and not email addresses.
  pub names: store.Table<Text, UserName> = store.Table(),
  pub house_rules: store.Table<Text, HouseRule> = store.Table(),
  pub topics: store.Table<Text, Topic, store.InMemory, TopicIndexes> = store.Table(),
  pub posts: store.Table<Text, Post, store.InMemory, PostIndexes> = store.Table(),
}

pub State is store.Tables

pub const database = saved_state.Database<State>.new()

// Users sign in with an email address that they've shown is theirs. Their session is in a cookie.
pub const store_options: saved_state.Options = saved_state.Options {
  members: members.Options {
    token_transport: :cookie,
    names: :confirmed_emails,
    // This lets one lead remove another who has left.
    top_role: Role.lead.rank(),
  },
}

pub State is saved_state.Stored {
  keeps_members = true
  keeps_jobs = true
  staff_role = Role.moderator.rank()  // The lowest rank for an export that takes `Staff`.

  // This runs after every change, whichever mutation, job or sign-up made it. If a rule is broken,
  // nothing is saved. To add a rule, copy one of these, and test it in state.tests.
  fn rules(before: State, after: State, edit tx: saved_state.Tx) {
    // A new table won't compile until it's listed here. Give it a rule, or write `name: _`.
    State { names, house_rules, topics, posts } = after

    only_own_name = names.all_changes(before.names, (member_id, _, _) => member_id == tx.user_id)
    tx.guard_rule(
      "only the team can set someone else's name",
      only_own_name or tx.role >= Role.moderator.rank(),
    )

    only_lead = house_rules.all_changes(before.house_rules, (_, _, rule) => {
      tx.role == Role.lead.rank() and rule is not none
    })

    kept_only_lead =
      tx.keeps_rule("only a lead changes a house rule, and none is deleted", only_lead)
    proved require kept_only_lead

    own_posts = posts.all_new_values(before.posts, post => post.author_id, id => id == tx.user_id)
    kept_own_posts = tx.keeps_rule("nobody posts in someone else's name", own_posts)
    proved require kept_own_posts

    words_stay = posts.all_old_rows(before.posts, _ => false)
      and topics.all_changes(
        before.topics,
        (_, was, now) => was is none or was?.title == now?.title,
      )
    kept_words_stay = tx.keeps_rule("a post is never edited or deleted", words_stay)
    proved require kept_words_stay
  }
}
