import server/scenarios { wait }
import ./account { signed_in }
import ./main { play }
import ./splits
import ./team { Team, judge }

with scenarios

// This signs in afresh, since a session only lasts 30 days.
fn leads_report(period: Period = :all_time) -> Report {
  signed_in("lead").send(Server.agreement.report(period))
}

test "a double check counts once both verdicts are in, whoever answered first" {
  play(() => {
    team = Team()
    id = team.open_third_case("Rude").id
    judge(team.nia, id, :keep)
    expect leads_report().total.total() == 0
    judge(team.mo, id, :remove)
    _ = team.double_check("Ruder", :remove, :keep)

    [row] = leads_report().by_rule[0].rows else panic("there's one pair")
    expect (row.left, row.right, row.tally) == ("Mo", "Nia", Tally { left_stricter: 2 })
    expect team.bo.send(Server.agreement.report(:all_time)) fails e and e.kind is :forbidden
  })
}

test "the report is the same, whatever the lead decides" {
  play(() => {
    team = Team()
    id = team.double_check("Rude", :remove, :keep).id
    before = leads_report()
    team.lead.send(Server.splits.settle(id, each(:keep, :remove), "A close call."))
    expect leads_report() == before
  })
}

test "a double check is dated by its second verdict" {
  play(() => {
    team = Team()
    id = team.open_third_case("Rude").id
    judge(team.mo, id, :remove)
    wait(24h * 5)
    judge(team.nia, id, :keep)
    wait(24h * 20)
    team.lead.send(Server.splits.settle(id, :keep, "A close call."))

    // This looks 29, 31, 60, 89 and 91 days after the second verdict.
    for (days, counts) in [
      (9, [1, 1, 1]),
      (2, [1, 1, 0]),
      (29, [1, 1, 0]),
      (29, [1, 1, 0]),
      (2, [1, 0, 0]),
    ] {
      wait(24h * days)
      expect Period.all.map(period => leads_report(period).total.total()) == counts
    }
  })
}
