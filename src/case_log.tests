import calls { Edit }
import test_tabs { css }
import server/scenarios { wait }
import ./appeals
import ./flags
import ./house_rules
import ./main { play }
import ./notes
import ./people
import ./splits
import ./team { Team, add_rule, found_by, judge, verdicts_on }
import ./texts { Wording }
import ./users { id_of }

with scenarios

test "the table shows how far each case has got, and can be narrowed" with test_tabs {
  play(() => {
    team = Team()
    spam = add_rule(team.lead, "No spam")
    _ = team.double_check("Rude", :remove, :keep)
    _ = team.double_check("Buy now", :remove, :remove, spam)
    _ = team.open_case("Blunt")

    tab = team.lead.open_tab("/cases")
    expect tab.texts(css("tbody tr:nth-of-type(1) td"))
      == ["7", "Blunt", "Be kind", "None", "Needs a verdict", "None"]
    tab.visit("/cases?filter={Query {}.with_filter_value("check", "split").filter}")
    expect tab.texts(css("tbody td")) == ["3", "Rude", "Be kind", "Split", "With the lead", "None"]
    tab.visit("/cases?search=harmless&sort=number")
    expect tab.texts(css("tbody td:first-child")) == ["1", "2", "4", "5"]
    tab.visit("/cases?search=spam+6")
    expect tab.texts(css("tbody a")) == ["Buy now"]
    tab.visit("/cases?filter={Query {}.with_filter_value("status", "needs_verdict").filter}")
    expect tab.texts(css("tbody a")) == ["Blunt"]
    tab.visit("/agreement")
    tab.click("Cases under No spam")
    expect tab.texts(css("tbody td")) == ["6", "Buy now", "No spam", "Agreed", "Removed", "None"]
  })
}

test "a number in a search finds just the case that has that whole number" {
  play(() => {
    team = Team(rule: "Kind")
    for _ in 0..12 { _ = team.open_case("Hello") }
    expect found_by(team.lead, "1") == [1] and found_by(team.lead, "12") == [12]
    expect found_by(team.lead, "kind 1") == [1] and found_by(team.lead, "1 2").is_empty()
  })
}

test "a case keeps its rule's old title, while the filter and the chart take the new one"
    with test_tabs {
  play(() => {
    team = Team(rule: "Kind")
    post_id = team.ann.send(Server.forum.start_topic("Hello", "Hello"))
    team.mo.send(Server.flags.add(post_id, team.rule_id))
    judge(team.mo, team.mo.send(Server.reviews.queue()).oldest[0].id, :remove)
    expect team.mo.open_tab("/activity").texts(css(".flags .badge")) == ["Removed"]
    _ = team.decided_case("Hello", :keep)
    _ = team.double_check("Hello", :keep, :keep)

    was = team.lead.send(Server.house_rules.list())[0].wording
    change = Edit.of(was, Wording { ..was, title: "Gentle" })
    _ = team.lead.send(Server.house_rules.reword(team.rule_id, change))
    expect team.bo.open_tab("/topics/{post_id}").texts(css(".removal")) == ["Removed under “Kind”."]
    expect found_by(team.lead, "kind") == [1, 2, 3] and found_by(team.lead, "gentle").is_empty()

    tab = team.lead.open_tab("/agreement")
    expect tab.texts(css(".by-rule span")) == ["Gentle"]
    tab.click("Cases under Gentle")
    expect tab.texts(css("tbody td:first-child")) == ["3", "2", "1"]
  })
}

test "until both verdicts are in, only its moderator sees the first" with test_tabs {
  play(() => {
    team = Team()
    id = team.open_third_case("Rude").id
    judge(team.mo, id, :remove)
    sealed = "The first verdict is sealed until the second is in."
    expect team.mo.open_tab("/cases/{id}").texts(css(".verdict")) == ["You said remove. {sealed}"]
    expect team.lead.open_tab("/cases/{id}").texts(css(".verdict")) == [sealed]
    expect team.nia.open_tab("/cases/{id}").is_visible("This case is still being reviewed.")
    expect team.nia.send(Server.case_log.list(Query {})).rows.map(row => row.number) == [2, 1]
    expect team.bo.send(Server.case_log.one(id)) fails e and e.kind is :forbidden
  })
}

test "a settled case still shows both original verdicts" with test_tabs {
  play(() => {
    team = Team()
    _ = team.settled_split("Jokes are fine.")
    tab = team.nia.open_tab("/rules")
    tab.click("Case 3")
    expect tab.has_text(css("main"), "Posted by Ann")
    expect tab.texts(css("hgroup .badge, p.note")) == ["Kept", "Jokes are fine."]
    expect tab.texts(css(".verdict :is(strong, .badge)")).join(" ")
      == "Mo Remove Nia Keep Lead Keep"
  })
}

test "once the seal is broken, the record has its moderator's verdict once, and then the lead's"
    with test_tabs {
  play(() => {
    team = Team()
    id = team.open_third_case("Rude").id
    judge(team.mo, id, :remove, "Too sharp")
    tab = team.mo.open_tab("/cases/{id}")
    expect tab.has_text(css(".verdict"), "You said remove.")
    expect tab.texts(css(".remark")) == ["Too sharp"]

    judge(team.nia, id, :keep)
    team.lead.send(Server.splits.settle(id, :keep, "Blunt is fine."))
    tab.reload()
    expect not tab.screen().contains("You said")
    expect team.mo.send(Server.case_log.one(id)).own_sealed_verdict is none
    expect verdicts_on(tab) == ["Mo", "Remove", "Too sharp", "Nia", "Keep", "Lead", "Keep"]
    expect tab.texts(css(".verdicts + h2, .verdicts + h2 + * :is(strong, .badge), p.note"))
      == ["How the lead settled it", "Lead", "Keep", "Blunt is fine."]
    expect team.lead.open_tab("/cases/{id}").count(css("main button")) == 0
  })
}

test "a demoted moderator's open table is sent no more cases" with test_tabs {
  play(() => {
    team = Team()
    tab = team.mo.open_tab("/cases")
    judge(team.nia, team.open_case("Before").id, :remove)
    wait(3s)
    expect tab.texts(css("tbody a")) == ["Before"]

    team.lead.send(Server.people.set_role(id_of(team.lead, "Mo"), :member))
    judge(team.nia, team.open_case("Afterward").id, :remove)
    wait(3s)
    expect tab.count(css("tbody a")) == 0 and not tab.received_text().contains("Afterward")
  })
}

test "the table can be narrowed by appeal, and shows each outcome as it stands" with test_tabs {
  play(() => {
    team = Team()
    (upheld, overturned) = (team.decided_case("P", :remove), team.decided_case("Q", :remove))
    waiting = team.double_check("R", :remove, :remove)
    _ = team.decided_case("S", :remove)
    for case in [upheld, overturned, waiting] { team.appeal(team.ann, case) }
    team.decide(upheld, :uphold)
    team.decide(overturned, :overturn)

    tab = team.nia.open_tab("/cases")
    for (status, row) in [
      ("unappealed", "S Removed None"),
      ("waiting", "R Removed Waiting"),
      ("upheld", "P Removed Upheld"),
      ("overturned", "Q Kept Overturned"),
    ] {
      tab.visit("/cases?filter={Query {}.with_filter_value("appeal", status).filter}")
      expect tab.texts(css("tbody td:is(:nth-child(2), :nth-child(n+5))")).join(" ") == row
    }
  })
}

test "an appealed case keeps its verdict, and only a lead reads the reason or rewords the note"
    with test_tabs {
  play(() => {
    team = Team()
    case = team.decided_case("Rude", :remove)
    team.appeal(team.ann, case, "It was a joke.")
    tab = team.nia.open_tab("/cases/{case.id}")
    expect tab.has_text(css("main"), "It's waiting for a lead.")

    answer = each(cases.Answer.uphold, cases.Answer.overturn)
    team.decide(case, answer, "Draft")
    leads_tab = team.lead.open_tab("/cases/{case.id}")
    expect leads_tab.texts(css(".reason")) == ["It was a joke."]
    leads_tab.click("Reword the note")
    leads_tab.type("Note", "Final")
    leads_tab.click("Save note")
    expect team.ann.send(Server.appeals.mine(1)).appeals[0].progress.note == "Final"

    tab.reload()
    expect tab.texts(css("hgroup .badge, .verdict :is(strong, .badge), .verdict + .note")).join(" ")
      == if answer is :uphold {
        "Removed Mo Remove Lead Upheld Final"
      } else {
        "Kept Mo Remove Lead Overturned Final"
      }

    expect not tab.received_text().contains("It was a joke.")
    expect team.nia.send(Server.notes.reword(case.id, Edit.of("Final", "Mine"))) fails e
      and e.kind is :forbidden
  })
}
