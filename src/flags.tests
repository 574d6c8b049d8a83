import test_tabs { css }
import server/scenarios
import ./house_rules
import ./main { play }
import ./team { Team, add_rule, judge, queued, set_limits }
import ./users { joined, signed_in }

with scenarios

test "a member flags a post under a current rule, and only they see that" with test_tabs {
  play(() => {
    (lead, ann, bo) = (signed_in("lead"), joined("ann"), joined("bo"))
    for title in ["Be kind", "No spam"] { _ = add_rule(lead, title) }
    lead.send(Server.house_rules.set_retired(add_rule(lead, "No puns"), true))
    id = ann.send(Server.forum.start_topic("Seeds", "Buy mine."))
    tab = bo.open_tab("/topics/{id}")
    tab.click("Flag")
    expect tab.texts(css(".option strong")) == ["Be kind", "No spam"]
    tab.click("No spam")
    tab.click("Send flag")
    _ = ann.send(Server.forum.reply(id, "Please."))
    tab.reload()
    expect tab.texts(css(".post :is(.badge, p)")) == ["You flagged this", "Buy mine.", "Please."]
    tab.click("Activity")
    expect tab.texts(css(".flags :is(a, p, .badge)"))
      == ["Flagged under “No spam”", "Buy mine.", "In review"]

    author = ann.open_tab("/topics/{id}")
    expect not author.is_visible("You flagged this") and not author.is_visible("Flag")
    expect ann.send(Server.flags.mine(1)).flags.is_empty()
  })
}

test "a flag is refused for one's own post, a retired or unknown rule, or a second time" {
  play(() => {
    (lead, ann, bo) = (signed_in("lead"), joined("ann"), joined("bo"))
    (rule, post) = (add_rule(lead, "No spam"), ann.send(Server.forum.start_topic("Seeds", "Buy.")))
    flagging = Server.flags.add(post, rule)
    expect ann.send(flagging) fails e and e.message == "You can't flag your own post."
    expect bo.send(Server.flags.add(post, "")) fails e
      and e.message == "Choose one of the house rules."
    bo.send(flagging)
    expect bo.send(flagging) fails e and e.message.starts_with("You've already flagged")
    lead.send(Server.house_rules.set_retired(rule, true))
    expect lead.send(flagging) fails e and e.message == "That rule has been retired."
  })
}

test "flags and removed posts come a page at a time, and each links to its post's page"
    with test_tabs {
  play(() => {
    team = Team()
    set_limits(team.lead, flags: 26)
    _ = team.ann.send(Server.forum.start_topic("Earlier", "This isn't in the topic."))
    topic_id = team.bo.send(Server.forum.start_topic("Counting", "1"))
    for number in 2..=27 {
      page = team.ann.send(Server.forum.reply(topic_id, "{number}")).page
      posts = team.ann.send(Server.forum.thread(topic_id, page)).posts
      case_id = team.flag(posts[posts.size - 1].id)
      judge(team.mo, case_id, :remove)
      if not queued(team.nia).is_empty() { judge(team.nia, case_id, :remove) }
    }

    for (client, list) in [(team.bo, ".flags"), (team.ann, ".removed")] {
      tab = client.open_tab("/activity")
      expect tab.count(css("{list} li")) == 25
      for (row, page) in [(1, 2), (2, 2), (3, 1)] {
        link = css("{list} li:nth-child({row}) a")
        expect tab.attribute(link, "href") == "/topics/{topic_id}?page={page}"
      }

      tab.click(css("main nav button", text: "2"))
      expect tab.count(css("{list} li")) == 1
    }

    expect team.ann.send(Server.forum.my_removed_posts(2)).posts[0].post.text == "2"
  })
}
