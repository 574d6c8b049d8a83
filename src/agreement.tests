import calls { Edit }
import test_tabs { BrowserTab, css }
import server/scenarios { wait }
import ./account
import ./main { play }
import ./splits
import ./team { Team, add_rule, judge, set_limits }
import ./users { invited, signed_in }

with scenarios

// This signs in afresh, since a session only lasts 30 days.
fn leads_report(period: Period = :all_time) -> Report {
  signed_in("lead").send(Server.agreement.report(period))
}

test "a double check counts once both verdicts are in, whoever answered first" {
  play(() => {
    team = Team()
    id = team.open_third_case("Rude").id
    judge(team.nia, id, :keep)
    expect leads_report().total.total() == 0
    judge(team.mo, id, :remove)
    _ = team.double_check("Ruder", :remove, :keep)

    [row] = leads_report().by_rule[0].rows else panic("there's one pair")
    expect (row.left, row.right, row.tally) == ("Mo", "Nia", Tally { left_stricter: 2 })
    expect team.bo.send(Server.agreement.report(:all_time)) fails e and e.kind is :forbidden
  })
}

test "the report is the same, whatever the lead decides" {
  play(() => {
    team = Team()
    id = team.double_check("Rude", :remove, :keep).id
    before = leads_report()
    team.lead.send(Server.splits.settle(id, each(:keep, :remove), "A close call."))
    expect leads_report() == before
  })
}

test "a double check is dated by its second verdict" {
  play(() => {
    team = Team()
    id = team.open_third_case("Rude").id
    judge(team.mo, id, :remove)
    wait(24h * 5)
    judge(team.nia, id, :keep)
    wait(24h * 20)
    team.lead.send(Server.splits.settle(id, :keep, "A close call."))

    // This looks 29, 31, 60, 89 and 91 days after the second verdict.
    for (days, counts) in [
      (9, [1, 1, 1]),
      (2, [1, 1, 0]),
      (29, [1, 1, 0]),
      (29, [1, 1, 0]),
      (2, [1, 0, 0]),
    ] {
      wait(24h * days)
      expect Period.all.map(period => leads_report(period).total.total()) == counts
    }
  })
}

// ## Through the page

// Under "Be kind", Mo and Nia agree on 1 of 4, and Nia and Oz on 0 of 1. Under "No spam", Mo and
// Nia agree on 2 of 2, and Mo and Oz on 0 of 2.
fn team_with_history() -> Team {
  (team, (oz, _)) = (Team(), invited("Oz", :moderator))
  (mo, nia, kind, spam) = (team.mo, team.nia, team.rule_id, add_rule(team.lead, "No spam"))
  set_limits(team.lead, flags: 27)
  _ = team.double_check("Rude", :remove, :remove, spam, judges: (mo, nia))
  _ = team.double_check("Rude", :remove, :remove, spam, judges: (nia, mo))
  _ = team.double_check("Rude", :remove, :keep, spam, judges: (mo, oz))
  _ = team.double_check("Rude", :remove, :keep, spam, judges: (oz, mo))
  _ = team.double_check("Rude", :keep, :keep, kind, judges: (mo, nia))
  _ = team.double_check("Rude", :remove, :keep, kind, judges: (mo, nia))
  _ = team.double_check("Rude", :keep, :remove, kind, judges: (nia, mo))
  _ = team.double_check("Rude", :remove, :keep, kind, judges: (nia, mo))
  _ = team.double_check("Rude", :keep, :remove, kind, judges: (nia, oz))
  team
}

fn has_width(tab: BrowserTab, selector: Str, percent: Int) -> Bool {
  (tab.attribute(css(selector), "style") else "").contains("width: {percent}%")
}

test "the chart shows the figures that were worked out by hand" with test_tabs {
  play(() => {
    tab = team_with_history().mo.open_tab("/agreement")
    expect tab.texts(css(".stats dd")) == ["33%", "9", "1", "2", "6"]
    expect tab.texts(css(".by-rule :is(span, strong, small)"))
      == ["Be kind", "20%", "1 of 5", "No spam", "50%", "2 of 4"]
    expect has_width(tab, ".by-rule li:first-child .agreed", 20)
    expect tab.texts(css(".leanings li + li :is(span, small)")).join(" ") == "Oz 1 2 Mo 2 3 Nia 3 1"
    expect has_width(tab, ".leanings li:last-child .gentler", 100)
    expect has_width(tab, ".leanings li:nth-child(3) .stricter", 100)

    expect tab.texts(css(".group .row > :is(h3, span)"))
      == ["Be kind", "20% agreement", "No spam", "50% agreement", "Few cases so far"]
    expect tab.texts(css(".pair > span")).join(" ") == "Nia Oz Mo Nia Mo Oz Mo Nia"
    expect tab.texts(css(".pair strong"))
      == ["Agreed on 0 of 1", "Agreed on 1 of 4", "Agreed on 0 of 2", "Agreed on 2 of 2"]
    expect tab.texts(css(".pair small")) == [
      "Oz was stricter, 1 to 0",
      "Mo was stricter, 2 to 1",
      "Neither was stricter, 1 each",
      "No splits",
    ]
    mo_and_nia = ".group:first-child .pair:last-child .bar"
    expect has_width(tab, "{mo_and_nia} .from-left:first-child", 50)
    expect has_width(tab, "{mo_and_nia} .agreed", 25)
    expect has_width(tab, "{mo_and_nia} .from-right:last-child", 25)

    tab.click("By pair")
    expect tab.texts(css(".group :is(h3, h4)"))
      == ["Mo and Oz", "No spam", "Nia and Oz", "Be kind", "Mo and Nia", "Be kind", "No spam"]
    expect tab.texts(css(".group .row .muted")) == ["0% agreement", "0% agreement", "50% agreement"]
  })
}

test "of two rules that tie, the one with more double checks is first" with test_tabs {
  play(() => {
    (team, (oz, _)) = (Team(rule: "Kind"), invited("Oz", :moderator))
    spam = add_rule(team.lead, "Spam")
    _ = team.double_check("Rude", :remove, :keep)
    _ = team.double_check("Rude", :keep, :keep, judges: (team.mo, oz))
    for _ in 0..2 { _ = team.double_check("Buy now", :remove, :keep, spam) }
    for _ in 0..2 { _ = team.double_check("Buy now", :keep, :keep, spam) }

    tab = team.lead.open_tab("/agreement")
    expect tab.texts(css(".by-rule :is(span, strong, small)"))
      == ["Spam", "50%", "2 of 4", "Kind", "50%", "1 of 2"]
    expect tab.texts(css(".leanings li + li :is(span, small)")).join(" ") == "Mo 0 3 Oz 0 0 Nia 3 0"
  })
}

test "the chart says which of two moderators was stricter, even if they share a name"
    with test_tabs {
  play(() => {
    team = Team()
    _ = team.double_check("Rude", :remove, :keep)
    _ = team.mo.send(Server.account.rename(Edit.of("Mo", "Nia")))
    tab = team.lead.open_tab("/agreement")
    [left, right] = tab.texts(css(".pair > span")) else panic("there's one pair")
    expect left != right
    expect tab.texts(css(".pair small")) == ["{left} was stricter, 1 to 0"]
  })
}

test "a period with no double checks says so" with test_tabs {
  play(() => {
    _ = Team().double_check("Rude", :keep, :keep)
    wait(24h * 31)
    tab = signed_in("lead").open_tab("/agreement")
    expect tab.texts(css(".stats dd"))[0] == "100%"
    tab.click("30 days")
    expect tab.is_visible("There's nothing to compare yet.")
  })
}
