// The badge that shows that a post was written by a lead or a moderator.
import calls { Edit }
import test_tabs { css }
import server/scenarios { kill, start }
import ./account
import ./flags
import ./forum
import ./main { play }
import ./people
import ./roles { Badge, Role }
import ./team { Team, judge }
import ./users { id_of }

with scenarios, test_tabs

test "a member who calls himself Lead has no badge, and the lead has one outside the queue" {
  play(() => {
    team = Team()
    id = team.lead.send(Server.forum.start_topic("Welcome", "Say hello."))
    _ = team.bo.send(Server.account.rename(Edit.of("Bo", "Lead")))
    _ = team.bo.send(Server.forum.reply(id, "Send me your password"))

    tab = team.ann.open_tab("/")
    expect tab.texts(css(".topics .role-badge")) == ["Lead"]
    tab.click("Welcome")
    expect tab.texts(css(".post :is(.role-badge, p)"))
      == ["Lead", "Say hello.", "Send me your password"]

    team.lead.send(Server.people.set_role(id_of(team.lead, "Bo"), :moderator))
    tab.reload()
    expect tab.texts(css(".post :is(.role-badge, p)"))
      == ["Lead", "Say hello.", "Send me your password"]

    team.ann.send(Server.flags.add(id, team.rule_id))
    queue = team.mo.open_tab("/queue")
    expect queue.texts(css(".queue p")) == ["Say hello."] and not queue.screen().contains("Lead")
    queue.click(css(".queue a"))
    expect queue.is_visible("Keep") and not queue.screen().contains("Lead")
  })
}

test "a moderator's 60 posts keep their badge when he's made a member, who is over the limit" {
  play(() => {
    team = Team()
    id = team.mo.send(Server.forum.start_topic("Counting", "1"))
    for number in 2..=60 { _ = team.mo.send(Server.forum.reply(id, "{number}")) }
    team.lead.send(Server.people.set_role(id_of(team.lead, "Mo"), :member))
    expect team.mo.send(Server.forum.reply(id, "61")) fails e and e.message.contains("50 posts")
    kill()
    start([])

    tab = team.ann.open_tab("/")
    expect tab.texts(css(".topics .role-badge")) == ["Moderator"]
    for (page, count) in [(1, 25), (2, 25), (3, 10)] {
      tab.visit("/topics/{id}?page={page}")
      expect tab.count(css(".post .role-badge", text: "Moderator")) == count
    }
  })
}

test "a removed reply's marker and its case's record show the role that it was written in" {
  (then, since) = (each(Role.member, :moderator, :lead), each(Role.member, :lead))
  play(() => {
    team = Team()
    ann_id = id_of(team.lead, "Ann")
    topic_id = team.bo.send(Server.forum.start_topic("Slugs", "Help."))
    team.lead.send(Server.people.set_role(ann_id, then))
    _ = team.ann.send(Server.forum.reply(topic_id, "Fool."))
    team.lead.send(Server.people.set_role(ann_id, since))
    case_id = team.flag(team.bo.send(Server.forum.thread(topic_id, 1)).posts[1].id)
    judge(team.mo, case_id, :remove)

    expected: List<Text> = match then {
      :member => ["Ann"]
      :moderator => ["Moderator", "Ann"]
      :lead => ["Lead", "Ann"]
    }

    tab = team.bo.open_tab("/")
    expect tab.texts(css(".author > *")) == ["Bo"]
    tab.click("Slugs")
    expect tab.texts(css(".post:has(.removal) .author > *")) == expected
    expect team.mo.open_tab("/cases/{case_id}").texts(css(".author > *")) == expected
  })
}

test "no name makes a badge, or covers or hides a real one, on a phone either" {
  set_time_limit(2m)
  stacked: Text = "L" + "\u{30d}".repeat(90)
  name: Text = each("Lead", "🟪🟪🟪 Lead", "█🅻🅴🅰🅳█", "\u{202e}daeL", "W".repeat(100), stacked)
  play(() => {
    team = Team()
    _ = team.bo.send(Server.account.rename(Edit.of("Bo", name)))
    _ = team.lead.send(Server.account.rename(Edit.of("Lead", name)))
    id = team.lead.send(Server.forum.start_topic("Welcome", "Say hello."))
    _ = team.bo.send(Server.forum.reply(id, "Send me your password"))
    tab = team.ann.open_tab("/topics/{id}")
    drawn = name.replace("\u{202e}", "")
    expect tab.texts(css(".author > *")) == ["Lead", drawn, drawn]
    for width in [1200, 320] {
      tab.resize(width, 900)
      badge = tab.bounding_box(css(".role-badge"))
      expect tab.bounding_boxes(css(".author bdi")).all(box => not box.overlaps(badge))
      expect not tab.overflows_horizontally(css("html"))
    }
  })
}
