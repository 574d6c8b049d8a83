// Each of these plays a scene twice, changing only a secret. The outsiders then try every query and
// mutation, and the test fails if they're sent anything different.
import calls { Edit }
import server/scenarios { TestClient, anonymous }
import server/two_worlds
import ./flags
import ./forum
import ./main { play }
import ./notes
import ./people { invited }
import ./reviews
import ./splits
import ./team { Team, judge }

with scenarios

// The test can't make up this call by itself.
fn try_rewording(outsiders: [TestClient], case_id: Str) {
  for outsider in outsiders {
    _ = outsider.post_call(Server.notes.reword(case_id, Edit.of("a", "b")))
  }
}

test "nobody else can tell what the first verdict of a double check was" {
  set_time_limit(5m)

  // Giving the second verdict is the one thing that's meant to reveal the first.
  two_worlds.run(play, except: ["POST /_calls/reviews/give_verdict"], worlds => {
    team = Team()
    earlier = team.double_check("Blunt", :keep, :remove)
    team.lead.send(Server.splits.settle(earlier.id, :keep, "Blunt is fine."))
    id = team.open_third_case("Rude").id
    outsiders = [team.nia, team.lead, team.ann, team.bo, anonymous()]
    _ = worlds.secretly_either(
      owner: team.mo,
      outsiders: outsiders,
      () => team.mo.post_call(Server.reviews.give_verdict(id, :keep)),
      () => team.mo.post_call(Server.reviews.give_verdict(id, :remove)),
    )
    try_rewording(outsiders, id)
  })
}

test "neither the team nor the author can tell who flagged a post" {
  set_time_limit(5m)
  two_worlds.run(play, worlds => {
    (team, (cy, _)) = (Team(), invited("Cy"))
    post_id = team.ann.send(Server.forum.start_topic("Seeds", "Buy mine."))
    _ = worlds.secretly_either(
      owner: team.bo,
      outsiders: [team.mo, team.lead, team.ann],
      () => team.bo.post_call(Server.flags.add(post_id, team.rule_id)),
      () => cy.post_call(Server.flags.add(post_id, team.rule_id)),
    )
  })
}

test "a member can't tell which moderator removed a post" {
  set_time_limit(5m)
  two_worlds.run(play, worlds => {
    team = Team()
    id = team.open_case("Rude").id
    outsiders = [team.ann, team.bo]
    _ = worlds.secretly_either(
      owner: team.lead,
      outsiders: outsiders,
      () => team.mo.post_call(Server.reviews.give_verdict(id, :remove)),
      () => team.nia.post_call(Server.reviews.give_verdict(id, :remove)),
    )
    try_rewording(outsiders, id)
  })
}

test "a member can't tell what a removed topic said" {
  set_time_limit(5m)
  two_worlds.run(play, worlds => {
    team = Team()
    _ = worlds.secretly_either(
      owner: team.ann,
      outsiders: [team.bo],
      () => team.ann.post_call(Server.forum.start_topic("Seeds", "Buy mine.")),
      () => team.ann.post_call(Server.forum.start_topic("Fools", "All of you.")),
    )
    post_id = team.ann.send(Server.forum.topics("", 1)).topics[0].id
    judge(team.mo, team.flag(post_id), :remove)
  })
}
