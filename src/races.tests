// Several people act at once, and the server crashes.
import random
import tasks
import extra/data_table { Query }
import server/scenarios { Reply, TestClient, anonymous, kill, start }
import ./account
import ./appeal_queue
import ./appeals
import ./case_log
import ./cases { Answer, Choice }
import ./flags
import ./forum
import ./main { play }
import ./people
import ./reset
import ./reviews
import ./splits
import ./team { Team, judge, queued, remarks_in, set_limits }
import ./users { can_sign_in, email_of, id_of, invited, joined, send_invitation, signed_in }

with scenarios

// Makes the calls together, and returns their replies by number. `simulate` tries only a few orders
// of a scene as long as these, so this also starts the calls in each of many shuffled orders.
fn at_once(count: Size, call: concurrent fn(Int) -> Reply) -> List<Reply> {
  var order = List.filled_by(count, i => i), shuffler = random.new(each(0..16))
  shuffler.shuffle(edit order)
  replies = simulate(only: [], () => tasks.map(order, i => (i, call(i))))
  replies.sorted_by(it => it.0).map(it => it.1)
}

test "three moderators each answer a double check twice at once, and two different ones count" {
  set_time_limit(5m)
  play(() => {
    team = Team()
    (moderators, names) = ([team.mo, team.nia, invited("Oz", :moderator).0], ["Mo", "Nia", "Oz"])
    id = team.open_third_case("Rude").id
    replies = at_once(
      6,
      i => moderators[i / 2].post_call(
        Server.reviews.give_verdict(id, Choice.all[i % 2], remark: "{i}")
      ),
    )

    expect replies.count(reply => reply.status() == 200) == 2
    expect replies.count(reply => reply.status() == 403) == 4
    verdicts = team.lead.send(Server.case_log.one(id)).verdicts
    expect verdicts.size == 2 and verdicts[0].name != verdicts[1].name
    for i, reply in replies {
      is_saved = verdicts.any(it => it.name == names[i / 2] and it.choice == Choice.all[i % 2])
      expect is_saved == (reply.status() == 200)
      expect is_saved == verdicts.any(it => it.name == names[i / 2] and it.remark == "{i}")
    }
  })
}

test "two moderators answer a single case opposite ways as it's flagged again, and one counts" {
  set_time_limit(5m)
  play(() => {
    team = Team()
    case = team.open_case("Rude")
    replies = at_once(3, i => match i {
      0 => team.mo.post_call(Server.reviews.give_verdict(case.id, :keep))
      1 => team.nia.post_call(Server.reviews.give_verdict(case.id, :remove))
      else => team.lead.post_call(Server.flags.add(case.post_id, team.rule_id))
    })

    expect replies[..2].map(reply => reply.status()).sorted() == [200, 403]
    is_kept = replies[0].status() == 200
    expect team.is_up(case) == is_kept
    expect team.lead.send(Server.case_log.list(Query {})).total == 1
    was_in_time = not team.lead.send(Server.flags.mine(1)).flags.is_empty()
    expect replies[2].status() == if was_in_time { 200 } else if is_kept { 400 } else { 403 }
  })
}

test "two people flag three posts at once, and open three cases with one double check" {
  set_time_limit(5m)
  play(() => {
    team = Team()
    flaggers = [team.bo, team.lead]
    posts = ["a", "b", "c"].map(text => team.ann.send(Server.forum.start_topic(text, text)))
    replies =
      at_once(6, i => flaggers[i % 2].post_call(Server.flags.add(posts[i / 2], team.rule_id)))

    expect replies.all(reply => reply.status() == 200)
    rows = team.lead.send(Server.case_log.list(Query {})).rows
    expect rows.map(row => "{row.number} {row.check.name}") == ["3 pending", "2 single", "1 single"]
  })
}

test "a member sends ten topics at once, and only as many as the limit allows are saved" {
  set_time_limit(5m)
  play(() => {
    (lead, bo) = (signed_in("lead"), joined("Bo"))
    set_limits(lead, posts: 1)
    replies = at_once(10, i => bo.post_call(Server.forum.start_topic("{i}", "Hello")))
    expect replies.count(reply => reply.status() == 200) == 1
    expect replies.count(reply => reply.contains("the limit of 1 post in")) == 9
    expect bo.send(Server.forum.topics("", 1)).topics.size == 1

    set_limits(lead, posts: 2)
    statuses = [1, 2].map(_ => bo.post_call(Server.forum.start_topic("More", "Hello")).status())
    expect statuses == [200, 403]
  })
}

test "two members each flag three posts at once, and each has just two accepted" {
  set_time_limit(5m)
  play(() => {
    team = Team()
    set_limits(team.lead, flags: 2)
    flaggers = [team.ann, team.bo]
    posts = ["a", "b", "c"].map(text => team.lead.send(Server.forum.start_topic(text, text)))
    replies =
      at_once(6, i => flaggers[i / 3].post_call(Server.flags.add(posts[i % 3], team.rule_id)))

    for i, flagger in flaggers {
      expect replies[i * 3..i * 3 + 3].map(reply => reply.status()).sorted() == [200, 200, 403]
      expect flagger.send(Server.flags.mine(1)).flags.size == 2
    }
  })
}

test "two leads settle a split opposite ways at once, and only one of them does" {
  set_time_limit(5m)
  play(() => {
    team = Team()
    leads = [team.lead, invited("Lou", :lead).0]
    case = team.double_check("Rude", :keep, :remove)
    replies =
      at_once(2, i => leads[i].post_call(Server.splits.settle(case.id, Choice.all[i], "Mine.")))

    expect replies.map(reply => reply.status()).sorted() == [200, 403]
    expect team.is_up(case) == (replies[0].status() == 200)
  })
}

test "two leads decide an appeal opposite ways at once, and just one is saved" {
  set_time_limit(5m)
  play(() => {
    team = Team()
    leads = [team.lead, invited("Lou", :lead).0]
    case = team.decided_case("Rude", :remove)
    team.appeal(team.ann, case)
    replies = at_once(
      2,
      i => leads[i].post_call(Server.appeal_queue.decide(case.id, Answer.all[i], "Mine.")),
    )

    expect replies.map(reply => reply.status()).sorted() == [200, 403]
    expect replies.count(reply => reply.contains("already been decided")) == 1
    expect team.is_up(case) == (replies[1].status() == 200)
  })
}

test "two people appeal a keep at once, and only the one who is accepted uses up a flag" {
  set_time_limit(5m)
  play(() => {
    team = Team()
    (case, appellants) = (team.decided_case("Rude", :keep), [joined("Cy"), joined("Di")])
    set_limits(team.lead, flags: 1)
    flagging = Server.flags.add(team.ann.send(Server.forum.start_topic("Hi", "Hi")), team.rule_id)
    replies = at_once(
      2,
      i => appellants[i].post_call(Server.appeals.add(case.post_id, team.rule_id, "{i}")),
    )

    expect replies.map(reply => reply.status()).sorted() == [200, 403]
    winner = if replies[0].status() == 200 { 0 } else { 1 }
    expect team.lead.send(Server.appeal_queue.waiting(1)).appeals.map(it => it.reason)
      == ["{winner}"]
    expect appellants[winner].post_call(flagging).status() == 403
    expect appellants[1 - winner].post_call(flagging).status() == 200
  })
}

test "two leads remove each other at once, and one is left" {
  set_time_limit(5m)
  play(() => {
    (first, (lou, lou_id)) = (signed_in("lead"), invited("Lou", :lead))
    (leads, targets) = ([first, lou], [lou_id, id_of(lou, "lead")])
    replies = at_once(2, i => match i {
      0 => first.post_call(Server.people.set_role(targets[i], :member))
      else => lou.post_call(Server.people.set_disabled(targets[i], true))
    })

    expect replies.count(reply => reply.status() == 200) == 1
    winner = if replies[0].status() == 200 { 0 } else { 1 }
    expect leads[winner].send(Server.account.me()).role is :lead
  })
}

// What the first lead does to oust Lee.
fn post_ousting(lead: TestClient, lee_id: Text, is_demotion: Bool) -> Reply {
  if is_demotion {
    return lead.post_call(Server.people.set_role(lee_id, :moderator))
  }

  lead.post_call(Server.people.set_disabled(lee_id, true))
}

test "a lead is ousted as they invite someone and another accepts, and no invitation is left" {
  set_time_limit(5m)
  is_demotion = each(false, true)
  play(() => {
    (lead, (lee, lee_id)) = (signed_in("lead"), invited("Lee", :lead))
    code = send_invitation(lee, "Pat", :lead)
    replies = at_once(3, i => match i {
      0 => post_ousting(lead, lee_id, is_demotion)
      1 => anonymous().post_call(Server.reset.set_password(code, "a-password"))
      else => lee.post_call(Server.people.invite("Sam", email_of("Sam"), :lead))
    })

    expect replies[0].status() == 200
    everyone = lead.send(Server.people.list())
    expect not everyone.any(it => it.is_invited)
    expect everyone.any(it => it.name == "Pat") == (replies[1].status() == 200)
    expect can_sign_in("Pat") == (replies[1].status() == 200)
  })
}

test "through any crash, a lead is ousted just when their invitation lapses" {
  set_time_limit(2m)
  is_demotion = each(false, true)
  play(() => {
    (lead, (lee, lee_id)) = (signed_in("lead"), invited("Lee", :lead))
    _ = send_invitation(lee, "Pat", :lead)
    _ = simulate(() => post_ousting(lead, lee_id, is_demotion))
    everyone = lead.send(Server.people.list())
    is_in_place = everyone.any(it => it.id == lee_id and it.role is :lead and not it.is_disabled)
    expect everyone.any(it => it.name == "Pat") == is_in_place
  })
}

test "a sealed verdict is saved once through any crash, and a restart doesn't lose the count" {
  set_time_limit(2m)
  play(() => {
    team = Team()
    case = team.open_third_case("Rude")
    same_call = team.mo.with_header("idempotency-key", "first-verdict")
    _ = simulate(
      () => same_call.post_call(Server.reviews.give_verdict(case.id, :remove, remark: "Why."))
    )
    judge(same_call, case.id, :remove, "Why.")
    judge(team.mo, team.open_case("4").id, :keep)
    kill()
    start([])

    for text in ["5", "6"] { judge(team.mo, team.open_case(text).id, :keep) }
    expect queued(team.mo).is_empty() and queued(team.nia) == ["Rude", "6"]
    expect team.is_up(case)
    judge(team.nia, case.id, :remove)
    expect not team.is_up(case)
    expect remarks_in(team.lead, case.id) == [("Mo", "Why."), ("Nia", none)]
  })
}
