import calls { Edit }
import test_tabs { BrowserTab, css }
import server/scenarios { TestClient, move_clock }
import ./appeals
import ./cases { Answer }
import ./house_rules
import ./main { play }
import ./team { Team, add_rule, judge }
import ./texts { Wording }
import ./users { signed_in }

with scenarios

// Each row's name, how many were decided, and how many were overturned.
fn shown(tab: BrowserTab) -> List<Text> {
  tab.texts(css(".appeal-counts tbody td")).chunks(3).map(cells => cells.join(" "))
}

test "an overturned double check counts for its rule and both moderators, and not in agreement"
    with test_tabs {
  play(() => {
    team = Team()
    case = team.double_check("Rude", :remove, :remove)
    before = team.lead.send(Server.agreement.report(:all_time))
    team.appeal(team.ann, case)
    tab = team.mo.open_tab("/agreement")
    expect tab.is_visible("No appeal was decided in this period.")

    team.decide(case, :overturn)
    tab.reload()
    expect team.is_up(case) and team.lead.send(Server.agreement.report(:all_time)) == before
    expect tab.texts(css(".stats dd")) == ["100%", "1", "0", "1", "0"]
    expect shown(tab) == ["Be kind 1 1", "Mo 1 1", "Nia 1 1"]
    expect team.ann.send(Server.appeal_counts.report(:all_time)) fails e and e.kind is :forbidden
  })
}

test "an appeal is dated by its decision, and shown even if there are no double checks"
    with test_tabs {
  play(() => {
    team = Team()
    case = team.decided_case("Q", :keep)
    team.appeal(team.bo, case)
    move_clock(24h * 20)
    team.decide(case, :uphold)

    // This looks 29, 31, 89 and 91 days after the decision.
    for (days, periods) in [(29, 3), (2, 2), (58, 2), (2, 1)] {
      move_clock(24h * days)
      tab = signed_in("lead").open_tab("/agreement", browser: "after {days} {periods}")
      expect tab.is_visible("There's nothing to compare yet.")
      for i, period in ["All time", "90 days", "30 days"] {
        tab.click(period)
        expect shown(tab).join(", ") == if i < periods { "Be kind 1 0, Mo 1 0" } else { "" }
      }

      tab.close()
    }
  })
}

fn appeal_removal(team: Team, rule_id: Text, judges: [TestClient], answer: Answer?) {
  case = team.open_case("Rude", rule_id)
  for moderator in judges { judge(moderator, case.id, :remove) }
  team.ann.send(Server.appeals.add(case.post_id, rule_id, "Look again."))
  if answer is some(given) { team.decide(case, given) }
}

test "the counts are those that were worked out by hand, under each rule's present title"
    with test_tabs {
  play(() => {
    team = Team()
    ads = add_rule(team.lead, "Ads")
    appeal_removal(team, team.rule_id, [team.mo], :overturn)
    appeal_removal(team, ads, [team.nia], :uphold)
    appeal_removal(team, ads, [team.nia, team.mo], :overturn)
    appeal_removal(team, ads, [team.mo], :overturn)
    appeal_removal(team, team.rule_id, [team.nia], none)
    appeal_removal(team, team.rule_id, [team.mo, team.nia], :uphold)

    wording = team.lead.send(Server.house_rules.list())[1].wording
    _ = team.lead.send(Server.house_rules.reword(ads, Edit.of(wording, Wording {
      ..wording,
      title: "Spam",
    })))

    expect shown(team.lead.open_tab("/agreement"))
      == ["Spam 3 2", "Be kind 2 1", "Mo 4 3", "Nia 3 1"]
  })
}
