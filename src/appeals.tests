import extra/data_table { Query }
import server/scenarios { TestClient, move_clock }
import ./account { joined, signed_in }
import ./case_log
import ./cases { Choice }
import ./flags
import ./forum
import ./house_rules { add_rule }
import ./limits { set_limits }
import ./main { play }
import ./splits
import ./team { Opened, Team, judge }
import ./reviews

with scenarios

const not_removed = "You can only appeal your own post if it was removed under that rule."
const only_the_author = "That post has been removed, and only its author can appeal a removal."
const undecided = "There's no decision to appeal under that rule."
const already_appealed = "This case has been appealed already."

// Returns none if the appeal is accepted.
fn refusal(team: Team, appellant: TestClient, case: Opened) -> Text? {
  team.appeal(appellant, case) catch refused { return refused.message }
  none
}

test "only the author appeals a removal, once, even under a retired rule, and it stands" {
  play(() => {
    team = Team()
    case = team.decided_case("Rude", :remove)
    team.lead.send(Server.house_rules.set_retired(team.rule_id, true))
    for other in [team.bo, team.mo, team.lead] {
      expect refusal(team, other, case) == only_the_author
    }

    team.appeal(team.ann, case)
    expect refusal(team, team.ann, case) == already_appealed
    expect not team.is_up(case)
    expect team.lead.send(Server.case_log.list(Query {})).total == 1
  })
}

test "a removal can be appealed until exactly 30 days after it" {
  play(() => {
    team = Team()
    (first, second) = (team.decided_case("P", :remove), team.decided_case("Q", :remove))
    move_clock(720h - 1m)
    ann = signed_in("Ann")
    team.appeal(ann, first)
    move_clock(1m)
    expect refusal(team, ann, second) == "The 30 days for appealing this removal are over."
  })
}

test "anyone but the author appeals a keep, once, while the post is up and the rule is current" {
  play(() => {
    (team, cy) = (Team(), joined("Cy"))
    (case, other) = (team.decided_case("P", :keep), team.decided_case("Q", :keep))
    appellant = [cy, team.bo, team.mo, team.lead][each(0..4)]
    expect refusal(team, team.ann, case) == not_removed

    team.lead.send(Server.house_rules.set_retired(team.rule_id, true))
    expect refusal(team, appellant, case) == "That rule has been retired."
    team.lead.send(Server.house_rules.set_retired(team.rule_id, false))
    team.appeal(appellant, case)
    expect team.is_up(case) and refusal(team, team.nia, case) == already_appealed
    expect refusal(team, team.ann, case) == not_removed

    spam_id = team.flag(other.post_id, add_rule(team.lead, "No spam"))
    for moderator in [team.mo, team.nia] { judge(moderator, spam_id, :remove) }
    expect refusal(team, appellant, other) == only_the_author
  })
}

test "an open case is refused as if there were none, whatever its first verdict was" {
  play(() => {
    (team, cy) = (Team(), joined("Cy"))
    case = team.open_third_case("Rude")
    unflagged = Opened { id: "", post_id: team.ann.send(Server.forum.start_topic("Hi", "Hello")) }
    for verdict in [none, some(each(Choice.keep, Choice.remove))] {
      if verdict is some(choice) { judge(team.mo, case.id, choice) }
      for target in [case, unflagged] {
        expect refusal(team, team.ann, target) == not_removed
        expect refusal(team, cy, target) == undecided
      }
    }
  })
}

test "nobody can appeal a split, before or after it's settled" {
  play(() => {
    team = Team()
    case = team.double_check("Rude", :remove, :keep)
    others = [team.bo, team.mo, team.nia, team.lead]
    expect refusal(team, team.ann, case) == not_removed
    for other in others { expect refusal(team, other, case) == undecided }

    choice: Choice = each(:keep, :remove)
    team.lead.send(Server.splits.settle(case.id, choice, "A close call."))
    settled = "A lead settled this case, so it can't be appealed."
    (to_author, to_others) = if choice is :keep {
      (not_removed, settled)
    } else {
      (settled, only_the_author)
    }

    expect refusal(team, team.ann, case) == to_author
    for other in others { expect refusal(team, other, case) == to_others }
  })
}

test "an appeal of a keep counts as a flag, and one of a removal counts toward no limit" {
  play(() => {
    (team, cy) = (Team(), joined("Cy"))
    set_limits(team.lead, posts: 2, flags: 1)
    post_id = team.ann.send(Server.forum.start_topic("Seeds", "Buy mine."))
    cy.send(Server.flags.add(post_id, team.rule_id))
    kept = Opened { id: team.mo.send(Server.reviews.queue()).oldest[0].id, post_id }
    judge(team.mo, kept.id, :keep)
    at_limit = "You've reached the limit of 1 flag in 24 hours."
    move_clock(24h - 1m)
    expect refusal(team, cy, kept)?.starts_with(at_limit) == true
    move_clock(1m)
    team.appeal(cy, kept)
    flagging = Server.flags.add(team.ann.send(Server.forum.start_topic("Hi", "Hi")), team.rule_id)
    expect cy.send(flagging) fails e and e.message.starts_with(at_limit)
    expect cy.send(Server.flags.mine(1)).flags.size == 1

    move_clock(12h)
    own_id = cy.send(Server.forum.start_topic("Fools", "All of you."))
    removed = Opened { id: team.flag(own_id), post_id: own_id }
    judge(team.mo, removed.id, :remove)
    team.appeal(cy, removed)
    _ = cy.send(Server.forum.start_topic("Sorry", "I take it back."))
    move_clock(12h)
    cy.send(flagging)
  })
}
