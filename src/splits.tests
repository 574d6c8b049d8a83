import test_tabs { css }
import server/scenarios
import ./main { play }
import ./people
import ./team { Team, judge }
import ./users { id_of }

with scenarios

test "the lead sees both verdicts, and settles the split with a note" with test_tabs {
  play(() => {
    team = Team()
    _ = team.double_check("Agreed", :keep, :keep)
    case = team.double_check("Rude", :remove, :keep)
    tab = team.lead.open_tab("/splits")
    expect tab.texts(css("nav .count, section > h2, blockquote")) == ["1", "Case 6", "Rude"]
    expect tab.texts(css(".verdict :is(strong, .badge)")) == ["Mo", "Remove", "Nia", "Keep"]

    decision = each("Keep", "Remove")
    tab.click(css("[aria-label={decision}]"))
    tab.type("A note for next time", " ")
    tab.click("Settle case 6")
    expect tab.is_visible("Write a note of up to 400 characters.") and team.is_up(case)
    tab.type("A note for next time", "Look at who it's aimed at.")
    tab.click("Settle case 6")
    expect tab.is_visible("There's nothing to settle.")
    expect team.is_up(case) == (decision == "Keep")
  })
}

test "only a split can be settled, only by the lead, and only once" {
  play(() => {
    team = Team()
    agreed = Server.splits.settle(team.double_check("Fine", :keep, :keep).id, :remove, "No.")
    expect team.lead.send(agreed) fails e and e.message.starts_with("There's no split")

    case = team.open_third_case("Rude")
    removing = Server.splits.settle(case.id, :remove, "Too much.")
    judge(team.mo, case.id, :remove)
    expect team.lead.send(removing) fails e and e.message.starts_with("There's no split")
    judge(team.nia, case.id, :keep)
    for other in [team.mo, team.bo] {
      expect other.send(removing) fails e and e.kind is :forbidden
      expect other.send(Server.splits.waiting()) fails e and e.kind is :forbidden
    }

    team.lead.send(Server.splits.settle(case.id, :keep, "It's a joke."))
    expect team.lead.send(removing) fails e and e.message == "This split has already been settled."
    expect team.is_up(case)
  })
}

test "a moderator who becomes a lead can't settle their own split" with test_tabs {
  play(() => {
    team = Team()
    settling = Server.splits.settle(team.double_check("Rude", :remove, :keep).id, :remove, "Mine.")
    team.lead.send(Server.people.set_role(id_of(team.lead, "Mo"), :lead))
    tab = team.mo.open_tab("/splits")
    expect tab.has_text(css(".alert"), "another lead") and not tab.is_visible("Settle case 3")
    expect team.mo.send(settling) fails e and e.message.contains("another lead")
    team.lead.send(settling)
  })
}
