// Each of these plays a scene twice, changing only a secret. The outsiders then try every query and
// mutation, and the test fails if they're sent anything different.
import calls { Edit }
import server/scenarios { TestClient, anonymous }
import server/two_worlds
import ./appeal_queue
import ./appeals
import ./case_log
import ./cases { Choice }
import ./flags
import ./forum
import ./main { play }
import ./notes
import ./people
import ./reviews
import ./roles { Role }
import ./team { Team, judge, set_limits }
import ./users { email_of, id_of, invited }

with scenarios

// This is the one thing that's meant to reveal the first.
const second_verdict = "POST /_calls/reviews/give_verdict"

// The test can't make up this call by itself.
fn try_rewording(outsiders: [TestClient], case_id: Str) {
  for outsider in outsiders {
    _ = outsider.post_call(Server.notes.reword(case_id, Edit.of("a", "b")))
  }
}

// The team may make these calls, so they need a note and an invitation to work on.
fn try_team_writes(outsiders: [TestClient], settled_id: Str, lead: TestClient) {
  for i, outsider in outsiders {
    guest: Text = "Guest{i}"
    lead.send(Server.people.invite(guest, email_of(guest), :member))
    _ = outsider.post_call(Server.people.withdraw(id_of(lead, guest)))
    _ = outsider.post_call(Server.notes.reword(settled_id, Edit.of("Blunt is fine.", "It's fine.")))
  }
}

test "nobody else can tell what the first verdict of a double check was, or its remark" {
  set_time_limit(5m)
  two_worlds.run(play, except: [second_verdict], worlds => {
    team = Team()
    settled_id = team.settled_split("Blunt is fine.").id
    id = team.open_third_case("Rude").id
    outsiders = [team.nia, team.lead, team.ann, team.bo, anonymous()]
    _ = worlds.secretly_either(
      owner: team.mo,
      outsiders: outsiders,
      () => team.mo.post_call(Server.reviews.give_verdict(id, :keep)),
      () => team.mo.post_call(Server.reviews.give_verdict(id, :remove, remark: "Sarcasm")),
    )
    try_rewording(outsiders, id)
    try_team_writes(outsiders, settled_id, team.lead)
  })
}

test "a sealed verdict stays sealed when people change roles" {
  set_time_limit(10m)
  mos_role: Role = each(:member, :lead)
  two_worlds.run(play, except: [second_verdict], worlds => {
    (team, (lou, _)) = (Team(), invited("Lou", :lead))
    settled_id = team.settled_split("Blunt is fine.").id
    id = team.open_third_case("Rude").id
    outsiders = [team.nia, team.lead, team.ann]
    _ = worlds.secretly_either(
      owner: team.mo,
      outsiders: outsiders,
      () => team.mo.post_call(Server.reviews.give_verdict(id, :keep)),
      () => team.mo.post_call(Server.reviews.give_verdict(id, :remove, remark: "Sarcasm")),
    )
    expect team.mo.send(Server.case_log.one(id)).own_sealed_verdict is not none
    for (name, role) in [
      ("Mo", mos_role),
      ("Nia", :lead),
      ("lead", :moderator),
      ("Ann", :moderator),
    ] {
      lou.send(Server.people.set_role(id_of(lou, name), role))
    }

    try_rewording(outsiders, id)
    try_team_writes(outsiders, settled_id, lou)
  })
}

test "a moderator can't tell that a case in their queue has a verdict, and nor can a member" {
  set_time_limit(5m)
  two_worlds.run(play, except: [second_verdict], worlds => {
    team = Team()
    id = team.open_third_case("Rude").id
    _ = team.open_case("Blunt")  // This would show a change in the queue's order.
    outsiders = [team.nia, team.ann, team.bo]
    _ = worlds.secretly(
      owner: team.mo,
      outsiders: outsiders,
      () => team.mo.post_call(Server.reviews.give_verdict(id, :remove, remark: "Sarcasm")),
    )
    try_rewording(outsiders, id)
  })
}

test "neither the team nor the author can tell who flagged a post" {
  set_time_limit(5m)
  two_worlds.run(play, worlds => {
    (team, (cy, _)) = (Team(), invited("Cy"))
    post_id = team.ann.send(Server.forum.start_topic("Seeds", "Buy mine."))
    _ = worlds.secretly_either(
      owner: team.bo,
      outsiders: [team.mo, team.lead, team.ann],
      () => team.bo.post_call(Server.flags.add(post_id, team.rule_id)),
      () => cy.post_call(Server.flags.add(post_id, team.rule_id)),
    )
  })
}

test "nobody else can tell that a member has reached a limit" {
  set_time_limit(5m)
  two_worlds.run(play, worlds => {
    team = Team()
    set_limits(team.lead, posts: 1, flags: 1)
    p = team.nia.send(Server.forum.start_topic("P", "Hello"))
    q = team.nia.send(Server.forum.start_topic("Q", "Hello"))
    _ = team.bo.send(Server.forum.start_topic("Seeds", "Buy mine."))
    team.mo.send(Server.flags.add(p, team.rule_id))
    _ = worlds.secretly(owner: team.bo, outsiders: [team.mo, team.lead, team.ann], () => {
      joining = team.bo.post_call(Server.flags.add(p, team.rule_id))
      expect team.bo.post_call(Server.flags.add(q, team.rule_id)).contains("limit of 1 flag")
      expect team.bo.post_call(Server.forum.reply(q, "Hello")).contains("limit of 1 post")
      joining
    })
  })
}

test "a member can't tell which moderator removed a post" {
  set_time_limit(5m)
  two_worlds.run(play, worlds => {
    team = Team()
    id = team.open_case("Rude").id
    outsiders = [team.ann, team.bo]
    _ = worlds.secretly_either(
      owner: team.lead,
      outsiders: outsiders,
      () => team.mo.post_call(Server.reviews.give_verdict(id, :remove)),
      () => team.nia.post_call(Server.reviews.give_verdict(id, :remove)),
    )
    try_rewording(outsiders, id)
  })
}

test "a member can't tell what a removed topic said" {
  set_time_limit(5m)
  two_worlds.run(play, worlds => {
    team = Team()
    _ = worlds.secretly_either(
      owner: team.ann,
      outsiders: [team.bo],
      () => team.ann.post_call(Server.forum.start_topic("Seeds", "Buy mine.")),
      () => team.ann.post_call(Server.forum.start_topic("Fools", "All of you.")),
    )
    post_id = team.ann.send(Server.forum.topics("", 1)).topics[0].id
    judge(team.mo, team.flag(post_id), :remove)
  })
}

test "a member can't tell what a removed reply said, even in their own topic" {
  set_time_limit(5m)
  two_worlds.run(play, worlds => {
    (team, (cy, _)) = (Team(), invited("Cy"))
    topic_id = cy.send(Server.forum.start_topic("Slugs", "Help."))
    _ = worlds.secretly_either(
      owner: team.ann,
      outsiders: [cy, team.bo],
      () => team.ann.post_call(Server.forum.reply(topic_id, "Buy my pellets.")),
      () => team.ann.post_call(Server.forum.reply(topic_id, "Fool.")),
    )
    reply_id = team.ann.send(Server.forum.thread(topic_id, 1)).posts[1].id
    judge(team.mo, team.flag(reply_id), :remove)
  })
}

// ## Appeals

// Bo flagged the post and Cy didn't, so this would also show that an appellant was a flagger.
test "neither the team, the author nor another member can tell who appealed a keep" {
  set_time_limit(10m)
  is_decided = each(false, true)
  two_worlds.run(play, worlds => {
    (team, (cy, _), (di, _)) = (Team(), invited("Cy"), invited("Di"))
    settled_id = team.settled_split("Blunt is fine.").id
    case = team.decided_case("Rude", :keep)
    appealing = Server.appeals.add(case.post_id, team.rule_id, "It's spiteful.")
    outsiders = [team.mo, team.lead, team.ann, di]
    _ = worlds.secretly_either(
      owner: cy,
      outsiders: outsiders,
      () => cy.post_call(appealing),
      () => team.bo.post_call(appealing),
    )
    if is_decided { team.decide(case, :overturn, "a") }
    try_rewording(outsiders, case.id)
    try_team_writes(outsiders, settled_id, team.lead)
  })
}

test "only leads and the appellant can tell what an appeal's reason was" {
  set_time_limit(5m)
  choice = each(Choice.keep, Choice.remove)
  two_worlds.run(play, worlds => {
    team = Team()
    case = team.decided_case("Rude", choice)
    (appellant, other) = if choice is :keep { (team.bo, team.ann) } else { (team.ann, team.bo) }
    outsiders = [team.mo, team.nia, other]
    _ = worlds.secretly_either(
      owner: appellant,
      outsiders: outsiders,
      () => appellant.post_call(Server.appeals.add(case.post_id, team.rule_id, "Mo is biased.")),
      () => appellant.post_call(Server.appeals.add(case.post_id, team.rule_id, "Look again.")),
    )
    team.decide(case, :overturn)
    try_rewording(outsiders, case.id)
  })
}

test "a member can't tell which lead decided an appeal" {
  set_time_limit(5m)
  two_worlds.run(play, worlds => {
    (team, (lou, _)) = (Team(), invited("Lou", :lead))
    case = team.decided_case("Rude", :remove)
    team.appeal(team.ann, case)
    deciding = Server.appeal_queue.decide(case.id, :overturn, "Jokes are fine.")
    _ = worlds.secretly_either(
      owner: team.lead,
      outsiders: [team.ann, team.bo],
      () => team.lead.post_call(deciding),
      () => lou.post_call(deciding),
    )
    try_rewording([team.ann, team.bo], case.id)
  })
}

// ## Remarks

// Ann wrote the post and appeals, Bo flagged it, and Nia has left the team.
test "a member can't tell what a remark was, or that there was one" {
  set_time_limit(5m)
  is_decided = each(false, true)
  two_worlds.run(play, worlds => {
    team = Team()
    case = team.open_case("Rude")
    team.lead.send(Server.people.set_role(id_of(team.lead, "Nia"), :member))
    outsiders = [team.ann, team.bo, team.nia, anonymous()]
    _ = worlds.secretly_either(
      owner: team.mo,
      outsiders: outsiders,
      () => team.mo.post_call(Server.reviews.give_verdict(case.id, :remove, remark: "Sarcasm")),
      () => team.mo.post_call(Server.reviews.give_verdict(case.id, :remove)),
    )
    team.appeal(team.ann, case)
    if is_decided { team.decide(case, :overturn) }
    try_rewording(outsiders, case.id)
  })
}
