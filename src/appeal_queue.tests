import calls { Edit }
import test_tabs { css }
import server/scenarios { TestClient, kill, start, wait }
import ./account
import ./appeals
import ./forum
import ./house_rules
import ./main { play }
import ./people
import ./team { Opened, Team, add_rule, judge, set_limits }
import ./users { id_of, invited, joined }

with scenarios

test "an overturned removal is listed in its old place, takes a reply, and is final" {
  play(() => {
    team = Team()
    _ = team.ann.send(Server.forum.start_topic("Earlier", "Hello"))
    case = team.decided_case("Rude", :remove)
    _ = team.ann.send(Server.forum.start_topic("Later", "Hello"))
    overturning = Server.appeal_queue.decide(case.id, :overturn, "It's a joke.")
    expect team.lead.send(overturning) fails e and e.message == "This case hasn't been appealed."
    team.appeal(team.ann, case)
    kill()
    start([])
    expect not team.is_up(case)
    expect team.nia.send(overturning) fails e and e.message == "Only a lead decides appeals."
    expect team.nia.send(Server.appeal_queue.waiting(1)) fails e and e.kind is :forbidden

    team.lead.send(overturning)
    expect team.bo.send(Server.forum.topics("", 1)).topics.map(it => it.title)
      == ["Later", "About Rude", "Earlier"]
    expect team.bo.send(Server.forum.thread(case.post_id, 1)).title == "About Rude"
    _ = team.bo.send(Server.forum.reply(case.post_id, "Welcome back."))
    expect team.decide(case, :uphold) fails e
      and e.message == "This appeal has already been decided."
    for client in [team.ann, team.bo] {
      expect team.appeal(client, case) fails e and e.message.contains("appealed already")
    }
  })
}

test "a reply that was removed under two rules is back once both are overturned" {
  play(() => {
    team = Team()
    ads = add_rule(team.lead, "Ads")
    topic_id = team.bo.send(Server.forum.start_topic("Slugs", "Help."))
    _ = team.ann.send(Server.forum.reply(topic_id, "Buy my pellets, fool."))
    _ = team.bo.send(Server.forum.reply(topic_id, "No."))
    thread = Server.forum.thread(topic_id, 1)
    post_id = team.bo.send(thread).posts[1].id
    both = [team.rule_id, ads].map(rule_id => Opened { id: team.flag(post_id, rule_id), post_id })
    for case in both { judge(team.mo, case.id, :remove) }
    team.lead.send(Server.house_rules.set_retired(ads, true))
    for rule_id in [team.rule_id, ads] {
      team.ann.send(Server.appeals.add(post_id, rule_id, "Look again."))
    }

    team.decide(both[0], :overturn)
    hidden = team.bo.send(thread).posts[1]
    expect hidden.text is none and hidden.removed_under == "Ads"
    team.decide(both[1], :overturn)
    expect team.bo.send(thread).posts.map(it => it.text else "")
      == ["Help.", "Buy my pellets, fool.", "No."]
  })
}

test "an appeal of a keep goes on after a removal under another rule, and its lead may decide it" {
  play(() => {
    team = Team()
    (case, ads) = (team.decided_case("Rude", :keep), add_rule(team.lead, "Ads"))
    team.appeal(team.lead, case)
    removal = Opened { ..case, id: team.flag(case.post_id, ads) }
    judge(team.mo, removal.id, :remove)
    team.decide(case, :overturn)
    team.ann.send(Server.appeals.add(case.post_id, ads, "It's no ad."))
    team.decide(removal, :overturn)
    expect team.bo.send(Server.forum.thread(case.post_id, 1)).posts[0].removed_under == "Be kind"
  })
}

// Why they can't decide each waiting appeal.
fn refusals(lead: TestClient) -> List<Text> {
  lead.send(Server.appeal_queue.waiting(1)).appeals.map(it => it.refusal else "")
}

test "a lead who judged the case or wrote the post is told that it waits for another"
    with test_tabs {
  play(() => {
    team = Team()
    post_id = team.lead.send(Server.forum.start_topic("Welcome", "Behave."))
    leads = Opened { id: team.flag(post_id), post_id }
    judge(team.mo, leads.id, :remove)
    anns = team.decided_case("Rude", :remove)
    team.appeal(team.lead, leads)
    team.appeal(team.ann, anns)
    for name in ["Mo", "Nia"] {
      team.lead.send(Server.people.set_role(id_of(team.lead, name), :lead))
    }

    judged = "You gave a verdict on this case, so its appeal waits for another lead."
    wrote = "You wrote this post, so its appeal waits for another lead."
    expect refusals(team.mo) == [judged, judged] and refusals(team.lead) == [wrote, ""]
    tab = team.lead.open_tab("/appeals")
    expect tab.texts(css("main :is(.alert, button)")) == [wrote, "Decide case 2"]
    for case in [leads, anns] {
      expect team.mo.send(Server.appeal_queue.decide(case.id, :uphold, "Mine.")) fails e
        and e.message == judged
    }

    expect team.decide(leads, :overturn) fails e and e.message == wrote
    team.decide(anns, :uphold)
    team.nia.send(Server.appeal_queue.decide(leads.id, :overturn, "It's fine."))
    restored = team.bo.send(Server.forum.thread(post_id, 1)).posts[0]
    expect restored.text == "Behave." and restored.badge == :lead and not team.is_up(anns)
  })
}

// ## The screen

test "the lead sees each appeal's post, rule, verdicts and reason, and decides it" with test_tabs {
  play(() => {
    team = Team()
    blunt = team.decided_case("Blunt", :keep)
    rude = team.double_check("Rude", :remove, :remove)
    team.appeal(team.ann, rude, "It was a joke.")
    tab = team.lead.open_tab("/")
    tab.click(css("nav a[href='/appeals']"))
    expect tab.texts(css("nav .count, section > h2, aside h2, blockquote, .reason"))
      == ["1", "Case 3", "Be kind", "Rude", "It was a joke."]
    expect tab.texts(css(".verdict :is(strong, .badge)")) == ["Mo", "Remove", "Nia", "Remove"]
    expect tab.has_text(css("form"), "The appellant will read this note")

    answer = each("Uphold", "Overturn")
    tab.click(css("[aria-label={answer}]"))
    for note in [" ", "a".repeat(401)] {
      tab.type("Your note", note)
      tab.click("Decide case 3")
      expect tab.is_visible("Write a note of up to 400 characters.")
    }

    team.appeal(team.bo, blunt, "It's no joke.")
    wait(3s)
    expect tab.texts(css("nav .count, section > h2")) == ["2", "Case 3", "Case 1"]
    tab.type(css("[aria-label='Case 3'] textarea"), "Jokes are fine.")
    tab.click("Decide case 3")
    expect tab.texts(css("nav .count, section > h2")) == ["1", "Case 1"]
    expect team.is_up(rude) == (answer == "Overturn")
    expect not team.mo.open_tab("/").is_visible("Appeals")
  })
}

test "a lead who answers second is told" with test_tabs {
  play(() => {
    team = Team()
    case = team.decided_case("Rude", :remove)
    team.appeal(team.ann, case)
    tab = invited("Lou", :lead).0.open_tab("/appeals")
    tab.click(css("[aria-label=Overturn]"))
    tab.type("Your note", "Jokes are fine.")

    // If Lou's answer is slow, her list is brought up to date before it's refused.
    is_slow = each(false, true)
    if is_slow { tab.set_network(:late_request(5s)) } else { team.decide(case, :uphold) }
    tab.click("Decide case 1")
    if is_slow {
      tab.set_network(:ok)
      team.decide(case, :uphold)
    }

    wait(6s)
    expect tab.is_visible("No appeals are waiting.")
    expect tab.screen().contains("This appeal has already been decided.") and not team.is_up(case)
  })
}

test "the waiting appeals come a page at a time" with test_tabs {
  play(() => {
    team = Team()
    set_limits(team.lead, flags: 26)
    for number in 1..=26 {
      case = team.decided_case("{number}", :remove)
      if number % 3 == 0 { judge(team.nia, case.id, :remove) }
      team.appeal(team.ann, case)
    }

    tab = team.lead.open_tab("/appeals")
    expect tab.texts(css("nav .count")) == ["26"] and tab.count(css("blockquote")) == 25
    tab.click(css("main nav button", text: "2"))
    expect tab.texts(css("blockquote")) == ["26"]
  })
}

test "the lead's menus fit the window, with both counts and a long name" with test_tabs {
  set_time_limit(2m)
  play(() => {
    team = Team()
    team.appeal(team.ann, team.decided_case("Rude", :remove))
    _ = team.double_check("Blunt", :keep, :remove)
    _ = team.lead.send(Server.account.rename(Edit.of("Lead", "W".repeat(100))))
    tab = team.lead.open_tab("/appeals")
    for width in [320, 360, 767, 768, 769, 800, 831, 832, 900, 1024, 1100, 1200] {
      tab.resize(width, 900)
      expect not tab.overflows_horizontally(css("html"))
      expect not tab.overflows_horizontally(css("nav[aria-label=Main]"))
    }
  })
}
