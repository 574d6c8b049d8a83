// These tests break each rule in `State.rules` on purpose. The mutations never do, so nothing else
// would notice if a rule were weakened or removed. The same works for a rule that you add.

const wording = Wording { title: "Be kind", text: "No insults." }

pub fn post_by(author_id: Str, text: Str = "Help.") -> Post {
  Post { topic_id: "post", author_id, text, posted_at: Moment.epoch() }
}

// Returns whether the rules let `user_id` make this edit.
fn is_allowed(user_id: Str, role: Int = 0, make_edit: fn(edit State)) -> Bool {
  var before = State {}
  before.house_rules.insert("kind", HouseRule { wording })
  before.topics.insert("post", Topic { title: "Slugs", last_post_id: "post" })
  before.posts.insert("post", post_by("ann"))
  before.appeal_reasons.insert("case", Private(reason_owner, "Look again."))
  before.oustings.insert("lee", Ousting { count: 2 })
  var after = copy before, tx = saved_state.fake_tx(user_id, Moment.epoch(), role)
  make_edit(edit after)
  saved_state.run_rules(before, after, edit tx)
  tx.broken_rule is none  // It's an Error, whose text() is the rule's message, or else its name.
}

test "only the team can set someone else's name" {
  expect is_allowed("ann", current => current.names.put("ann", "Ann"))
  expect not is_allowed("bo", current => current.names.put("ann", "Ann"))
  expect is_allowed("bo", Role.moderator.rank(), current => current.names.put("ann", "Ann"))
}

test "an invitation is saved as its sender's, as of now" {
  invitation = Pending { sender_id: each("lee", "lou"), times_ousted: each(0, 2, 3) }
  expect is_allowed("lee", Role.lead.rank(), db => db.invitations.put("pat", invitation))
    == (invitation == Pending { sender_id: "lee", times_ousted: 2 })
}

test "an ousting is never forgotten" {
  (rank, count) = (Role.lead.rank(), each(1, 2, 3))
  expect is_allowed("lou", rank, db => db.oustings.put("lee", Ousting { count })) == (count >= 2)
  expect not is_allowed("lou", rank, db => db.oustings.remove("lee"))
}

test "only a lead changes a house rule, and none is deleted" {
  retired = HouseRule { wording, is_retired: true }
  id = each("kind", "new")
  expect is_allowed("lee", Role.lead.rank(), db => db.house_rules.put(id, retired))
  expect not is_allowed("mo", Role.moderator.rank(), db => db.house_rules.put(id, retired))
  expect not is_allowed("lee", Role.lead.rank(), db => db.house_rules.remove("kind"))
}

test "only a lead changes the limits" {
  role = each(Role.member, :moderator, :lead)
  expect is_allowed("ann", role.rank(), db => { db.post_limit = 51 }) == (role is :lead)
  expect is_allowed("ann", role.rank(), db => { db.flag_limit = 19 }) == (role is :lead)
}

test "nobody posts in someone else's name" {
  expect is_allowed("bo", db => db.posts.put("reply", post_by("bo")))
  expect not is_allowed("bo", db => db.posts.put("reply", post_by("ann")))
}

test "a post has the badge of the role it's written in, and keeps it" {
  role = each(Role.member, :moderator, :lead)
  badge: Badge? = each(none, :moderator, :lead)
  post = Post { ..post_by("ann"), badge }
  is_right = (badge?.name else "member") == role.name
  expect is_allowed("ann", role.rank(), db => db.posts.put("reply", post)) == is_right
  expect is_allowed("ann", role.rank(), db => db.posts.put("post", post)) == (badge is none)
}

test "a post is never edited or deleted" {
  expect not is_allowed("ann", db => db.posts.put("post", post_by("ann", "Other words.")))
  expect not is_allowed("ann", db => db.posts.remove("post"))
  expect not is_allowed("ann", db => db.topics.put("post", Topic {
    title: "Snails",
    last_post_id: "post",
  }))
}

test "nobody flags in someone else's name" {
  flag = Private("ann", Flag { case_id: "case", flagged_at: Moment.epoch() })
  expect is_allowed("ann", db => db.flags.put(("ann", "1"), flag))
  expect not is_allowed("bo", db => db.flags.put(("ann", "1"), flag))
}

test "an appeal's reason is never changed" {
  reason = Private<ReasonText>(reason_owner, "Other words.")
  expect not is_allowed("lee", Role.lead.rank(), db => db.appeal_reasons.put("case", reason))
  expect not is_allowed("lee", Role.lead.rank(), db => db.appeal_reasons.remove("case"))
}

test "a post or a flag is dated when it's made" {
  at = Moment.epoch() + each(-1ms, 1ms)
  expect not is_allowed("bo", db => db.posts.put("reply", Post { ..post_by("bo"), posted_at: at }))
  flag = Private("bo", Flag { case_id: "case", flagged_at: at })
  expect not is_allowed("bo", db => db.flags.put(("bo", "1"), flag))
}

// Ann has one post already, and no flags.
test "a member stays within the limits, however much one change adds" {
  role = each(Role.member, :moderator, :lead)
  (post_count, flag_count) = (each(0, 49, 50), each(0, 20, 21))
  flag = Private("ann", Flag { case_id: "case", flagged_at: Moment.epoch() })
  post = Post { ..post_by("ann"), badge: Badge.from_name(role.name) }
  is_accepted = is_allowed("ann", role.rank(), db => {
    for n in 0..post_count { db.posts.put("{n}", post) }
    for n in 0..flag_count { db.flags.put(("ann", "{n}"), flag) }
  })

  expect is_accepted == (role is not :member or (post_count < 50 and flag_count < 21))
}
