import calls { Edit }
import test_tabs { css }
import server/scenarios { wait }
import ./flags
import ./forum
import ./house_rules
import ./main { play }
import ./team { Team, add_rule, judge, queued, set_limits }
import ./users { invited }

with scenarios

test "every third case goes on to another moderator, who gets just what the first did" {
  play(() => {
    team = Team()
    for number in 1..=7 { _ = team.open_case("{number}") }
    briefs = team.mo.send(Server.reviews.queue()).oldest
    for shown in briefs { judge(team.mo, shown.id, :remove) }
    expect queued(team.mo).is_empty()
    expect queued(team.nia) == ["3", "6"]
    expect team.nia.send(Server.reviews.queue()).oldest[0] == briefs[2]
  })
}

test "a moderator can't answer twice, and a third can't answer at all" {
  play(() => {
    (team, (oz, _)) = (Team(), invited("Oz", :moderator))
    id = team.open_third_case("Rude").id
    judge(team.mo, id, :keep)
    expect judge(team.mo, id, :remove) fails e
      and e.message == "You've given your verdict on this case."
    judge(team.nia, id, :remove)
    expect judge(oz, id, :keep) fails e and e.message.starts_with("Another moderator has already")
  })
}

test "neither a member, the lead nor the post's author can give a verdict" {
  play(() => {
    team = Team()
    id = team.flag(team.mo.send(Server.forum.start_topic("Mine", "By Mo")))
    expect queued(team.mo).is_empty() and queued(team.nia) == ["By Mo"]
    expect judge(team.mo, id, :keep) fails e and e.message == "You can't judge your own post."
    for outsider in [team.bo, team.lead] {
      expect judge(outsider, id, :keep) fails e and e.kind is :forbidden
      expect queued(outsider) fails e and e.kind is :forbidden
    }
  })
}

test "a second flag joins the open case, unless it's under another rule" {
  play(() => {
    team = Team()
    case = team.open_case("Rude")
    team.lead.send(Server.flags.add(case.post_id, team.rule_id))
    expect queued(team.mo) == ["Rude"]

    judge(team.mo, case.id, :keep)
    expect team.lead.send(Server.flags.mine(1)).flags[0].outcome == :keep
    expect team.nia.send(Server.flags.add(case.post_id, team.rule_id)) fails e
      and e.message.contains("already kept")
    _ = team.flag(case.post_id, add_rule(team.lead, "No spam"))
    expect team.mo.send(Server.reviews.queue()).oldest.map(it => it.rule.title) == ["No spam"]
  })
}

test "a case keeps its rule's wording, even if that's reworded and retired" {
  play(() => {
    team = Team()
    id = team.open_case("Rude").id
    was = team.lead.send(Server.house_rules.list())[0].wording
    change = Edit.of(was, Wording { title: "Be civil", text: "New words." })
    _ = team.lead.send(Server.house_rules.reword(team.rule_id, change))
    team.lead.send(Server.house_rules.set_retired(team.rule_id, true))
    expect team.mo.send(Server.reviews.one(id)) is :open(shown) and shown.rule == was
    judge(team.mo, id, :keep)
  })
}

// ## Through the page

test "a moderator works through the queue, oldest first" with test_tabs {
  play(() => {
    team = Team()
    rude = team.open_case("Rude")
    reply = team.ann.send(Server.forum.reply(rude.post_id, "Blunt"))
    _ = team.flag(team.bo.send(Server.forum.thread(reply.topic_id, 1)).posts[1].id)
    tab = team.mo.open_tab("/queue")
    expect tab.texts(css(".queue p")) == ["Rude", "Blunt"] and tab.texts(css("nav .count")) == ["2"]

    tab.click("Start reviewing")
    expect tab.texts(css("aside h2, blockquote")) == ["Be kind", "Rude"]
    tab.click("Remove")
    tab.click("Give verdict")
    expect tab.texts(css("figcaption, blockquote")) == ["A reply in About Rude", "Blunt"]
    tab.click("How the topic began")
    expect tab.texts(css("details p")) == ["Rude"]
    expect not tab.is_checked("Remove") and not tab.is_checked("Keep")
    tab.click("Keep")
    tab.click("Give verdict")
    expect tab.is_visible("You're all caught up.") and tab.count(css("nav .count")) == 0
    expect team.bo.open_tab("/activity").texts(css(".flags .badge"))
      == ["Kept under this rule", "Removed"]
  })
}

test "a moderator is told if someone else decides the case that they're reading" with test_tabs {
  play(() => {
    team = Team()
    id = team.open_case("Rude").id
    tab = team.nia.open_tab("/queue/{id}")
    tab.click("Remove")
    tab.set_network(:late_request(2s))
    tab.click("Give verdict")
    judge(team.mo, id, :keep)
    wait(10s)
    expect tab.has_text(css("main"), "Another moderator has already answered this case.")
    expect team.bo.send(Server.flags.mine(1)).flags[0].outcome == :keep
  })
}

test "a verdict counts once, whatever the network does" with test_tabs {
  play(() => {
    team = Team()
    tab = team.mo.open_tab("/queue/{team.open_third_case("Rude").id}")
    tab.click("Remove")
    tab.set_network(each(:lost_request(1), :lost_reply(1), :repeat(5s)))
    tab.click("Give verdict")
    wait(45s)
    expect tab.is_visible("You're all caught up.") and queued(team.nia) == ["Rude"]
  })
}

test "a long queue lists its oldest cases, and counts them all" with test_tabs {
  play(() => {
    team = Team()
    set_limits(team.lead, posts: 52, flags: 52)
    for number in 1..=52 { _ = team.open_case("{number}") }
    tab = team.mo.open_tab("/queue")
    expect tab.texts(css(".queue p")).last() == "50" and tab.texts(css("nav .count")) == ["52"]
    expect tab.is_visible("These are the oldest 50 of 52.")
  })
}
