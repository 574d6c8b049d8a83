// These break each rule in `State.rules` on purpose, but for those in src/case_rules.tests. The
// mutations never do, so nothing else would notice if a rule were weakened or removed. Each names
// the rule that has to refuse the change, so that one rule can't cover for a slip in another.
import ./samples { editing, post_by, wording }

// Ann has started one topic, and Lee has been ousted twice.
fn small_forum() -> State {
  var db = State {}
  db.house_rules.insert("kind", HouseRule { wording })
  db.topics.insert("post", Topic { title: "Slugs", last_post_id: "post" })
  db.posts.insert("post", post_by("ann"))
  db.appeal_reasons.insert("case", Private(reason_owner, "Look again."))
  db.oustings.insert("lee", Ousting { count: 2 })
  db
}

fn trying(user_id: Str, role: Role, make_edit: fn(edit State)) -> Text? {
  editing(user_id, role, small_forum(), make_edit)
}

fn unless(is_allowed: Bool, rule: Str) -> Text? {
  if is_allowed { none } else { rule }
}

test "only the team can set someone else's name" {
  rule = "only the team can set someone else's name"
  expect trying("ann", :member, db => db.names.put("ann", "Ann")) is none
  expect trying("bo", :member, db => db.names.put("ann", "Ann")) == rule
  expect trying("bo", :moderator, db => db.names.put("ann", "Ann")) is none
}

// Lee has been ousted twice, so Pat's invitation has lapsed if it's from before the second time.
fn with_invitee(id: Str, times_ousted: Int) -> State {
  var db = small_forum()
  db.names.insert(id, "Pat")
  db.invitations.insert(id, Invitation { sender_id: "lee", times_ousted })
  db
}

fn clear(edit db: State, id: Str) {
  db.names.remove(id)
  db.invitations.remove(id)
}

test "outside the team, only the job removes someone else's name, along with a lapsed invitation" {
  rule = "only the team can set someone else's name"
  (job, lapsed, standing) = ("", with_invitee("pat", 1), with_invitee("pat", 2))
  expect editing(job, :member, lapsed, db => clear(edit db, "pat")) is none
  expect editing("mo", :moderator, standing, db => clear(edit db, "pat")) is none

  expect editing("bo", :member, lapsed, db => clear(edit db, "pat")) == rule
  expect editing(job, :member, standing, db => clear(edit db, "pat")) == rule
  expect editing(job, :member, lapsed, db => db.names.remove("pat")) == rule
  renaming = editing(job, :member, lapsed, db => {
    clear(edit db, "pat")
    db.names.put("pat", "Sam")
  })

  expect renaming == rule

  var departed = small_forum()
  departed.names.insert("pat", "Pat")
  expect editing(each(job, "bo"), :member, departed, db => db.names.remove("pat")) == rule
}

test "the job can't remove the name of an invitee who still has an account" {
  var tx = saved_state.fake_tx("", Moment.epoch())
  id = members.add_account(edit tx, "pat@example.com", members.no_password(), database).id
  before = with_invitee(id, 1)
  var after = copy before
  clear(edit after, id)
  saved_state.run_rules(before, after, edit tx)
  expect tx.broken_rule.map(rule => "{rule.text()}") == "only the team can set someone else's name"
}

test "an invitation is saved as its sender's, as of now" {
  rule = "an invitation is saved as its sender's, as of now"
  invitation = Invitation { sender_id: each("lee", "lou"), times_ousted: each(0, 2, 3) }
  expect trying("lee", :lead, db => db.invitations.put("pat", invitation))
    == unless(invitation == Invitation { sender_id: "lee", times_ousted: 2 }, rule)
}

test "an ousting is never forgotten" {
  rule = "an ousting is never forgotten"
  count = each(1, 2, 3)
  expect trying("lou", :lead, db => db.oustings.put("lee", Ousting { count }))
    == unless(count >= 2, rule)
  expect trying("lou", :lead, db => db.oustings.remove("lee")) == rule
}

test "only a lead changes a house rule, and none is deleted" {
  rule = "only a lead changes a house rule, and none is deleted"
  retired = HouseRule { wording, is_retired: true }
  id = each("kind", "new")
  expect trying("lee", :lead, db => db.house_rules.put(id, retired)) is none
  expect trying("mo", :moderator, db => db.house_rules.put(id, retired)) == rule
  expect trying("lee", :lead, db => db.house_rules.remove("kind")) == rule
}

test "only a lead changes the limits" {
  role = each(Role.member, :moderator, :lead)
  broken = unless(role is :lead, "only a lead changes the limits")
  expect trying("ann", role, db => { db.post_limit = 51 }) == broken
  expect trying("ann", role, db => { db.flag_limit = 19 }) == broken
}

test "nobody posts in someone else's name" {
  rule = "nobody posts in someone else's name"
  expect trying("bo", :member, db => db.posts.put("reply", post_by("bo"))) is none
  expect trying("bo", :member, db => db.posts.put("reply", post_by("ann"))) == rule
}

test "a post has the badge of the role it's written in, and keeps it" {
  rule = "a post has the badge of the role it's written in"
  role = each(Role.member, :moderator, :lead)
  badge: Badge? = each(none, :moderator, :lead)
  post = Post { ..post_by("ann"), badge }
  is_right = (badge?.name else "member") == role.name
  expect trying("ann", role, db => db.posts.put("reply", post)) == unless(is_right, rule)

  // The first post was saved with no badge, and can't be given even its author's present one.
  expect trying("ann", role, db => db.posts.put("post", post))
    == unless(badge is none, if is_right { "a post is never edited or deleted" } else { rule })
}

test "a post is never edited or deleted" {
  rule = "a post is never edited or deleted"
  expect trying("ann", :member, db => db.posts.put("post", post_by("ann", "Other words."))) == rule
  expect trying("ann", :member, db => db.posts.remove("post")) == rule
  retitled = Topic { title: "Snails", last_post_id: "post" }
  expect trying("ann", :member, db => db.topics.put("post", retitled)) == rule
}

test "nobody flags in someone else's name" {
  rule = "nobody flags in someone else's name"
  flag = Private("ann", Flag { case_id: "case", flagged_at: Moment.epoch() })
  expect trying("ann", :member, db => db.flags.put(("ann", "1"), flag)) is none
  expect trying("bo", :member, db => db.flags.put(("ann", "1"), flag)) == rule
}

test "an appeal's reason is never changed" {
  rule = "an appeal's reason is never changed"
  reason = Private<ReasonText>(reason_owner, "Other words.")
  expect trying("lee", :lead, db => db.appeal_reasons.put("case", reason)) == rule
  expect trying("lee", :lead, db => db.appeal_reasons.remove("case")) == rule
}

test "a post or a flag is dated when it's made" {
  rule = "a post or a flag is dated when it's made"
  at = Moment.epoch() + each(-1ms, 1ms)
  post = Post { ..post_by("bo"), posted_at: at }
  expect trying("bo", :member, db => db.posts.put("reply", post)) == rule
  flag = Private("bo", Flag { case_id: "case", flagged_at: at })
  expect trying("bo", :member, db => db.flags.put(("bo", "1"), flag)) == rule
}

// Ann has one post already, and no flags.
test "a member stays within the limits, however much one change adds" {
  role = each(Role.member, :moderator, :lead)
  (post_count, flag_count) = (each(0, 49, 50), each(0, 20, 21))
  flag = Private("ann", Flag { case_id: "case", flagged_at: Moment.epoch() })
  post = Post { ..post_by("ann"), badge: Badge.from_name(role.name) }
  broken = trying("ann", role, db => {
    for n in 0..post_count { db.posts.put("{n}", post) }
    for n in 0..flag_count { db.flags.put(("ann", "{n}"), flag) }
  })

  is_within = role is not :member or (post_count < 50 and flag_count < 21)
  expect broken == unless(is_within, "a member stays within the limits")
}
