// How much a member may post and flag in 24 hours.
import calls { ExportCall }
import test_tabs { BrowserTab, css, open_blank_tab }
import extra/data_table { Query }
import server/scenarios { TestClient, kill, move_clock, start, wait }
import ./case_log
import ./flags
import ./forum
import ./main { play }
import ./people
import ./roles { Role }
import ./samples { post_by }
import ./team { Team, add_rule, judge, queued, set_limits }
import ./users { id_of, joined, sign_in_by_form, signed_in }

with scenarios

fn start_topic(author: TestClient, text: Str = "Hello") -> Text {
  author.send(Server.forum.start_topic("About {text}", text))
}

// `limit` is as the refusal words it, such as "50 posts".
fn expect_over<T: Owned>(limit: Str, client: TestClient, call: ExportCall<T>) {
  expect client.send(call) fails e
    and e.message.starts_with("You've reached the limit of {limit} in 24 hours.")
}

test "a member's 51st post is refused, also after a restart or a removal" {
  play(() => {
    team = Team()
    topic_id = start_topic(team.ann)
    for _ in 1..30 { _ = start_topic(team.ann) }
    wait(30m)
    for _ in 0..20 { _ = team.ann.send(Server.forum.reply(topic_id, "More.")) }
    reply_id = team.bo.send(Server.forum.thread(topic_id, 1)).posts[1].id

    for event in ["nothing", "a restart", "a removal"] {
      if event == "a restart" {
        kill()
        start([])
      }

      if event == "a removal" { judge(team.mo, team.flag(reply_id), :remove) }
      expect_over("50 posts", team.ann, Server.forum.start_topic("One more", "Please."))
      expect_over("50 posts", team.ann, Server.forum.reply(topic_id, "Please."))
    }

    expect team.bo.send(Server.forum.topics("One more", 1)).topics.is_empty()
    expect team.bo.send(Server.forum.thread(topic_id, 1)).posts.size == 21
    team.ann.send(Server.flags.add(start_topic(team.bo, "Bo's"), team.rule_id))
    expect queued(team.mo) == ["Bo's"]
  })
}

test "a member's 21st flag is refused, and opens no case" {
  play(() => {
    team = Team()
    for _ in 0..20 { _ = team.open_case("Hello") }
    expect_over("20 flags", team.bo, Server.flags.add(start_topic(team.ann), team.rule_id))
    expect queued(team.mo).size == 20
  })
}

test "a flag that joins a case counts, and one that's refused doesn't" {
  play(() => {
    team = Team()
    set_limits(team.lead, flags: 2)
    p = Server.flags.add(start_topic(team.ann, "P"), team.rule_id)
    q = Server.flags.add(start_topic(team.ann, "Q"), team.rule_id)
    r = Server.flags.add(start_topic(team.ann, "R"), team.rule_id)
    team.mo.send(p)
    team.bo.send(p)
    expect team.bo.send(p) fails e and e.message.starts_with("You've already flagged")
    team.bo.send(q)
    expect_over("2 flags", team.bo, r)
    expect team.bo.send(p) fails e and e.message.starts_with("You've already flagged")
    expect team.lead.send(Server.case_log.list(Query {})).total == 2
    team.nia.send(r)
    newest = team.lead.send(Server.case_log.list(Query {})).rows[0]
    expect newest.number == 3 and newest.text == "R"
    expect_over("2 flags", team.bo, r)
  })
}

test "the team has no limit, and someone who leaves it has their last 24 hours counted" {
  play(() => {
    team = Team()
    set_limits(team.lead, flags: 1)
    for _ in 0..60 { _ = start_topic(team.mo) }
    for _ in 0..51 {
      team.mo.send(Server.flags.add(start_topic(team.lead), team.rule_id))
    }

    team.lead.send(Server.people.set_role(id_of(team.lead, "Mo"), :member))
    expect_over("50 posts", team.mo, Server.forum.start_topic("One more", "Please."))
    expect_over("1 flag", team.mo, Server.flags.add(start_topic(team.ann), team.rule_id))
  })
}

// ## What the member sees

fn expect_told(tab: BrowserTab, limit: Str, verb: Str, time: Str) {
  expect tab.texts(css(".form-error"))
    == ["You've reached the limit of {limit} in 24 hours. You can {verb} again on {time}."]
}

// A scene starts less than a second after 09:00.
test "each post stops counting after 24 hours, and a refused reply is kept until then"
    with test_tabs {
  play(() => {
    (lead, ann) = (signed_in("lead"), joined("Ann"))
    set_limits(lead, posts: 2)
    id = start_topic(ann, "At nine")
    move_clock(6h)
    _ = ann.send(Server.forum.reply(id, "At three"))
    move_clock(17h + 59m)

    tab = ann.open_tab("/topics/{id}")
    tab.type("Your reply", "Next morning")
    tab.click("Reply")
    expect_told(tab, "2 posts", "post", "Mar 2, 2027, 9:00:01 AM")
    wait(1m)
    tab.click("Reply")
    expect tab.texts(css(".post p")) == ["At nine", "At three", "Next morning"]

    tab.type("Your reply", "Next afternoon")
    for pause in [0s, 5h + 59m] {
      move_clock(pause)
      tab.click("Reply")
      expect_told(tab, "2 posts", "post", "Mar 2, 2027, 3:00:01 PM")
    }

    wait(1m)
    tab.click("Reply")
    expect tab.texts(css(".post p")).last() == "Next afternoon"
  })
}

test "each form gives the time in the member's zone, and keeps what they entered" with test_tabs {
  play(() => {
    team = Team()
    set_limits(team.lead, posts: 1, flags: 1)
    _ = start_topic(team.bo)
    id = start_topic(team.mo)
    team.bo.send(Server.flags.add(id, team.rule_id))
    _ = add_rule(team.lead, "No spam")
    tab = open_blank_tab()
    tab.set_time_zone("America/New_York")
    tab.visit("/")
    sign_in_by_form(tab, "Bo", "a-password")
    in_new_york = "Mar 2, 2027, 4:00:01 AM"

    tab.click("New topic")
    tab.type("Title", "Slugs")
    tab.type("Your post", "They ate everything.")
    tab.click("Post")
    expect_told(tab, "1 post", "post", in_new_york)
    expect tab.value("Title") == "Slugs" and tab.value("Your post") == "They ate everything."
    tab.click("Cancel")

    tab.visit("/topics/{id}")
    tab.click("Flag")
    tab.click("Be kind")
    tab.click("Send flag")
    expect tab.texts(css(".form-error")) == ["You've already flagged this post under that rule."]
    tab.click("No spam")
    tab.click("Send flag")
    expect_told(tab, "1 flag", "flag", in_new_york)
    expect tab.is_checked("No spam")
    tab.click("Cancel")

    tab.type("Your reply", "Hello")
    tab.click("Reply")
    expect_told(tab, "1 post", "post", in_new_york)
    expect tab.value("Your reply") == "Hello"
  })
}

// ## A plain model

// A row that was made this many half days ago, give or take a millisecond. If that's below 0, the
// clock has been set back since.
data Made { is_anns: Bool, half_days: HalfDays, nudge: Nudge }
type HalfDays = Int where -1 <= it <= 3
type Nudge = Int where -1 <= it <= 1
type SmallLimit = Int where 1 <= it <= 4

test "a member is refused just while they're at the limit, and is told when that ends" (
  rows: List<Made>,
  limit: SmallLimit,
  is_flag: Bool,
) {
  now = Moment.epoch() + 1000h
  var db = State {}, anns = List<Moment>()
  if is_flag { db.flag_limit = limit } else { db.post_limit = limit }
  for i, made in rows {
    // The other id begins with Ann's, so that it's next to hers in an index.
    owner = if made.is_anns { "ann" } else { "anna" }
    at = now - 12h * made.half_days + 1ms * made.nudge
    if made.is_anns { anns.push(at) }
    if is_flag {
      db.flags.insert((owner, "{i}"), Private(owner, Flag { case_id: "case", flagged_at: at }))
    } else {
      db.posts.insert("{i}", Post { ..post_by(owner), posted_at: at })
    }
  }

  // Her count only falls when one of her rows turns 24 hours old.
  chances = anns.map(at => at + 24h).filter(at => at > now) + [now]
  first_chance = chances.filter(then => anns.count(at => then - at < 24h) < limit).min() else now
  expect refusal_for(db, :member, is_flag, first_chance) is none
  expect refusal_for(db, :moderator, is_flag, now) is none
  expect refusal_for(db, :lead, is_flag, now) is none
  expect refusal_for(db, :member, not is_flag, now) is none
  if first_chance == now { return }
  for then in [now, first_chance - 1ms] {
    expect refusal_for(db, :member, is_flag, then)?.ends_with("again on {first_chance}.") == true
  }
}

fn refusal_for(db: State, role: Role, is_flag: Bool, now: Moment) -> Text? {
  ann = Actor { id: "ann", rank: role.rank() }
  {
    if is_flag { check_may_flag(db, ann, now) } else { check_may_post(db, ann, now) }
  } catch refused {
    return refused.message
  }

  none
}

// ## Changing them

test "the lead sets each limit to a whole number from 1 to 100,000, and it's kept" with test_tabs {
  play(() => {
    lead = signed_in("lead")
    tab = lead.open_tab("/")
    tab.click("Your menu")
    tab.click("Limits")
    (posts_field, flags_field) = ("Posts, including replies", "Flags")
    expect tab.value(posts_field) == "50" and tab.value(flags_field) == "20"
    for field in [posts_field, flags_field] {
      for typed in ["0", "100001", "-1", "2.5", ""] {
        tab.type(field, typed)
        tab.click("Save limits")
        expect tab.count(css(".field-error")) == 1
      }

      tab.type(field, "7")
    }

    expect lead.send(Server.limits.current()) == Limits { posts: 50, flags: 20 }
    for (posts, flags) in [(1, 100_000), (100_000, 1)] {
      tab.type(posts_field, posts.with_commas())
      tab.type(flags_field, "{flags}")
      tab.click("Save limits")
      expect lead.send(Server.limits.current()) == Limits { posts, flags }
    }

    kill()
    start([])
    expect lead.send(Server.limits.current()) == Limits { posts: 100_000, flags: 1 }
  })
}

test "the server refuses a limit that's out of range, whatever the page does" {
  play(() => {
    lead = signed_in("lead")
    for (posts, flags) in [(0, 20), (100_001, 20), (50, 0), (50, 100_001), (1, 100_000)] {
      now: Text = `{"posts":` + "{posts}" + `,"flags":` + "{flags}" + "}"
      body: Text = `{"change":{"was":{"posts":50,"flags":20},"now":` + now + "}}"
      expect lead.post("/_calls/limits/set", body).status() == if posts == 1 { 200 } else { 400 }
    }
  })
}

test "neither a moderator nor a member can change a limit" with test_tabs {
  play(() => {
    team = Team()
    usual = Limits { posts: 50, flags: 20 }
    for client in [team.mo, team.ann] {
      change = Edit.of(usual, Limits { posts: 60, flags: 30 })
      expect client.send(Server.limits.set(change)) fails e and e.kind is :forbidden
      tab = client.open_tab("/")
      tab.click("Your menu")
      expect tab.is_visible("Your account") and not tab.is_visible("Limits")
    }

    expect team.lead.send(Server.limits.current()) == usual
  })
}
