import test_tabs { css }
import server/scenarios
import ./appeals
import ./main { play }
import ./team { Team, add_rule }

with scenarios

test "a moderator sees the latest notes on the rule that they're judging by" with test_tabs {
  play(() => {
    team = Team()
    for number in 1..=4 { _ = team.settled_split("Note {number}") }
    _ = team.settled_split("About spam", add_rule(team.lead, "No spam"))
    tab = team.mo.open_tab("/queue/{team.open_case("Blunt").id}")
    expect tab.texts(css(".note p")) == ["Note 4", "Note 3", "Note 2"]
    expect tab.texts(css(".note small"))[0] == "Case 12 · kept"
    tab.click("Show all 4 notes")
    expect tab.texts(css(".note p"))[3] == "Note 1"
  })
}

test "only the lead can reword a note, and a member can't read it" with test_tabs {
  play(() => {
    team = Team()
    id = team.settled_split("Draft").id
    tab = team.lead.open_tab("/rules")
    tab.click("Reword the note on case 3")
    tab.type("Note", "Jokes are fine.")
    tab.click("Save note")
    expect team.mo.open_tab("/rules").texts(css(".note :is(p, button)")) == ["Jokes are fine."]

    rewording = Server.notes.reword(id, Edit.of("Draft", "Late"))
    expect team.lead.send(rewording) fails e and e.code == "changed_elsewhere"
    expect team.mo.send(rewording) fails e and e.kind is :forbidden
    expect team.bo.send(Server.notes.for_rule(team.rule_id)) fails e and e.kind is :forbidden
  })
}

test "an overturned appeal's note joins its rule's notes, and an upheld one's doesn't"
    with test_tabs {
  play(() => {
    team = Team()
    (removed, kept) = (team.decided_case("P", :remove), team.decided_case("Q", :keep))
    upheld = team.double_check("R", :remove, :remove)
    for case in [removed, upheld] { team.appeal(team.ann, case) }
    team.appeal(team.bo, kept)
    team.decide(kept, :overturn, "First")
    team.decide(upheld, :uphold, "Not for next time")
    _ = team.settled_split("Second")
    team.decide(removed, :overturn, "Third")
    expect team.nia.open_tab("/rules").texts(css(".note :is(p, small)")) == [
      "Third", "Case 1 · kept on appeal",
      "Second", "Case 6 · kept",
      "First", "Case 2 · removed on appeal",
    ]

    tab = team.lead.open_tab("/rules")
    tab.click("Reword the note on case 1")
    expect tab.is_visible("The appellant will read this note.")
    tab.type("Note", "Jokes are fine.")
    tab.click("Save note")
    expect team.nia.send(Server.notes.for_rule(team.rule_id))[0].text == "Jokes are fine."
    expect team.ann.send(Server.appeals.mine(1)).appeals[1].progress.note == "Jokes are fine."
    expect team.is_up(removed)
  })
}
