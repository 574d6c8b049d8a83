// The badge that shows that a post was written by a lead or a moderator.
import calls { Edit }
import test_tabs { css }
import server/scenarios
import ./account
import ./forum
import ./main { play }
import ./people { id_of }
import ./team { Team }
import ./flags

with scenarios, test_tabs

test "a member who calls himself Lead has no badge, and the lead has one outside the queue" {
  play(() => {
    team = Team()
    id = team.lead.send(Server.forum.start_topic("Welcome", "Say hello."))
    _ = team.bo.send(Server.account.rename(Edit.of("Bo", "Lead")))
    _ = team.bo.send(Server.forum.reply(id, "Send me your password"))

    tab = team.ann.open_tab("/")
    expect tab.texts(css(".topics .role-badge")) == ["Lead"]
    tab.click("Welcome")
    expect tab.texts(css(".post :is(.role-badge, p)"))
      == ["Lead", "Say hello.", "Send me your password"]

    team.lead.send(Server.people.set_role(id_of(team.lead, "Bo"), :moderator))
    tab.reload()
    expect tab.texts(css(".post :is(.role-badge, p)"))
      == ["Lead", "Say hello.", "Send me your password"]

    team.ann.send(Server.flags.add(id, team.rule_id))
    queue = team.mo.open_tab("/queue")
    expect queue.texts(css(".queue p")) == ["Say hello."] and not queue.screen().contains("Lead")
    queue.click(css(".queue a"))
    expect queue.is_visible("Keep") and not queue.screen().contains("Lead")
  })
}
