import test_tabs { css }
import server/scenarios
import ./house_rules { add_rule }
import ./main { play }
import ./splits
import ./team { Team }

with scenarios

// Returns the case's id.
fn leave_note(team: Team, note: NoteText, rule_id: Text? = none) -> Text {
  id = team.double_check("Rude", :remove, :keep, rule_id).id
  team.lead.send(Server.splits.settle(id, :keep, note))
  id
}

test "a moderator sees the latest notes on the rule that they're judging by" with test_tabs {
  play(() => {
    team = Team()
    for number in 1..=4 { _ = leave_note(team, "Note {number}") }
    _ = leave_note(team, "About spam", add_rule(team.lead, "No spam"))
    tab = team.mo.open_tab("/queue/{team.open_case("Blunt").id}")
    expect tab.texts(css(".note p")) == ["Note 4", "Note 3", "Note 2"]
    expect tab.texts(css(".note small"))[0] == "Case 12 · kept"
    tab.click("Show all 4 notes")
    expect tab.texts(css(".note p"))[3] == "Note 1"
  })
}

test "only the lead can reword a note, and a member can't read it" with test_tabs {
  play(() => {
    team = Team()
    id = leave_note(team, "Draft")
    tab = team.lead.open_tab("/rules")
    tab.click("Reword the note on case 3")
    tab.type("Note", "Jokes are fine.")
    tab.click("Save note")
    expect team.mo.open_tab("/rules").texts(css(".note :is(p, button)")) == ["Jokes are fine."]

    rewording = Server.notes.reword(id, Edit.of("Draft", "Late"))
    expect team.lead.send(rewording) fails e and e.code == "changed_elsewhere"
    expect team.mo.send(rewording) fails e and e.kind is :forbidden
    expect team.bo.send(Server.notes.for_rule(team.rule_id)) fails e and e.kind is :forbidden
  })
}
