import server/access_test { Customer }
import server/scenarios { anonymous }
import server/two_worlds
import ./main { play }
import ./people
import ./splits
import ./team { Team, add_rule }
import ./users { invited, joined, signed_in }

// This finds each export by itself, and fails if a user can see or change what's another's, or use
// what's only for the team. What's meant for everyone is listed as shared.
test "each route keeps users apart" with scenarios {
  set_time_limit(5m)
  access_test.run(play, set_up_users, [
    :shared("/_calls/account/join"),
    :shared("/_calls/reset/*"),
    :shared("/_calls/appeals/add"),
    :shared_reply("/_calls/appeals/mine"),  // It quotes the posts, and the lead's notes.
    :shared("/_calls/flags/add"),
    :shared_reply("/_calls/flags/mine"),  // It quotes the posts that were flagged.
    :shared("/_calls/forum/*"),
    :shared("/_calls/house_rules/list"),
  ])
}

// The test above lets a `:shared` route send anything. This one plays a scene twice, changing only
// a secret, and fails if any route then sends an outsider something different.
test "only the team can tell what a member's email address is" with scenarios {
  set_time_limit(5m)
  two_worlds.run(play, worlds => {
    (lead, (bo, _)) = (signed_in("lead"), invited("bo"))
    _ = worlds.secretly_either(
      owner: lead,
      outsiders: [bo, anonymous()],
      () => lead.post_call(Server.people.invite("Ann", "ann@example.com", :member)),
      () => lead.post_call(Server.people.invite("Ann", "amy@example.com", :member)),
    )
  })
}

// List what a lower role may use after `except`, so that a route that's added later is refused too.
const only_for_the_team = """
  /_calls/* except /_calls/account/* /_calls/reset/* /_calls/session /_calls/sign_out
  /_calls/forum/* /_calls/flags/* /_calls/appeals/* /_calls/house_rules/list
  """

const only_for_leads = """
  /_calls/people/* /_calls/house_rules/* /_calls/splits/* /_calls/staffing/* /_calls/notes/*
  /_calls/limits/* /_calls/appeal_queue/* except /_calls/people/list /_calls/people/invite
  /_calls/people/withdraw /_calls/people/set_disabled /_calls/house_rules/list
  /_calls/notes/for_rule
  """

// This is called for each of two users, on one server. If the test can't make an export work, it
// prints a line to add here, and a release waits for that.
fn set_up_users(name: Str) -> Customer {
  (user, signed_out, lead) = (joined(name), joined("old-{name}"), signed_in("lead"))
  expect signed_out.post("/_calls/sign_out", "").status() == 204
  ((moderator, _), (leaver, leaver_id)) =
    (invited("moderator-{name}", :moderator), invited("left-{name}", :moderator))

  // A verdict only works once, so it can only be tried by a lead who has no part in what follows.
  (idle_lead, _) = invited("idle-{name}", :lead)

  // These give the team's routes a settled case, a split, an appeal and an open case to work on.
  rule_id = add_rule(lead, "Rule {name.size}")
  team = Team { lead, mo: leaver, nia: moderator, ann: user, bo: lead, rule_id }
  settled = team.double_check(name, :keep, :remove)
  _ = team.double_check(name, :keep, :remove)
  team.appeal(user, team.double_check(name, :remove, :remove))
  _ = team.open_third_case(name)
  lead.send(Server.splits.settle(settled.id, :keep, "Close."))

  Customer {
    people: [user],
    staff: [copy lead, copy moderator],  // They may see every user's data.
    staff_only: [only_for_the_team],
    refused: [
      (signed_out, "/_calls/account/me"),
      (moderator, only_for_leads),
      (idle_lead, "/_calls/reviews/*"),
    ],
    leavers: [(leaver, lead.new_call(Server.people.set_disabled(leaver_id, true)))],
  }
}
