import test_tabs { css }
import server/scenarios
import ./forum
import ./main { play }
import ./people
import ./team { Team, judge }
import ./users { id_of, invited, signed_in }

with scenarios

test "a new forum tells its lead what it needs" with test_tabs {
  play(() => {
    // Someone who hasn't accepted their invitation can't judge anything yet.
    lead = signed_in("lead")
    lead.send(Server.people.invite("Mo", "mo@example.com", :moderator))
    expect lead.open_tab("/").texts(css(".alert span")) == [
      "Nothing can be flagged until there's a house rule.",
      "A double check takes two moderators, and you have 0.",
    ]
  })
}

test "a double check waits for a second moderator, and the lead is told if there's none"
    with test_tabs {
  play(() => {
    team = Team()
    case = team.open_third_case("Rude")
    judge(team.mo, case.id, :remove)
    _ = team.open_case("Needs only one")
    expect team.lead.send(Server.staffing.status()) == Staffing { moderators: 2, stuck: 0 }

    team.lead.send(Server.people.set_disabled(id_of(team.lead, "Nia"), true))
    expect team.lead.open_tab("/splits").texts(css(".alert span"))
      == ["1 case can't be finished without another moderator."]
    expect team.is_up(case)
    judge(invited("Oz", :moderator).0, case.id, :remove)
    expect not team.is_up(case)
  })
}

test "a double check of a moderator's own post takes two others" {
  play(() => {
    team = Team()
    for _ in 0..3 {
      _ = team.flag(team.mo.send(Server.forum.start_topic("Mine", "By Mo")))
    }

    expect team.lead.send(Server.staffing.status()).stuck == 1
  })
}
