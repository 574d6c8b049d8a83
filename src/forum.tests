import test_tabs { css }
import server/scenarios { anonymous, wait }
import ./case_log
import ./cases { Choice }
import ./flags
import ./main { play }
import ./team { Team, add_rule, judge }
import ./users { joined }

with scenarios

test "a reply shows in its topic, and brings that to the top of the list" with test_tabs {
  play(() => {
    (tab, bo) = (joined("ann").open_tab("/"), joined("bo"))
    expect tab.is_visible("Nobody has posted yet.")
    tab.click("New topic")
    tab.type("Title", "Slugs")
    tab.type("Your post", "They ate everything.")
    tab.click("Post")
    _ = bo.send(Server.forum.start_topic("Beans", "Which kind?"))
    tab.close()
    wait(2h)

    other = bo.open_tab("/")
    expect other.texts(css(".topics a")) == ["Beans", "Slugs"]
    other.click("Slugs")
    other.type("Your reply", " ")
    other.click("Reply")
    expect other.is_visible("Write a post of up to 5,000 characters.")
    other.type("Your reply", "Try copper tape.")
    other.click("Reply")
    expect other.texts(css(".post strong, .post p"))
      == ["ann", "They ate everything.", "bo", "Try copper tape."]

    other.click("All topics")
    expect other.texts(css(".topics a")) == ["Slugs", "Beans"]
    details = other.texts(css(".topics small"))
    expect details == ["ann · 1 reply · now", "bo · 0 replies · 2 hours ago"]
    other.type("Search titles", "bean")
    wait(1s)
    expect other.texts(css(".topics a")) == ["Beans"]
  })
}

test "spaces around a search make no difference" with test_tabs {
  play(() => {
    ann = joined("ann")
    for title in ["Slugs", "Beans"] { _ = ann.send(Server.forum.start_topic(title, "Help.")) }
    tab = ann.open_tab("/")
    for (typed, titles) in [("slugs ", "Slugs"), ("\u{3000}bean", "Beans"), (" ", "Beans, Slugs")] {
      tab.type("Search titles", typed)
      wait(1s)
      expect tab.texts(css(".topics a")).join(", ") == titles
    }
  })
}

test "a page of topics that doesn't exist gives the nearest one that does" {
  play(() => {
    ann = Team().ann
    for number in 1..=26 { _ = ann.send(Server.forum.start_topic("{number}", "Hello")) }
    expect ann.send(Server.forum.topics("", 99)).topics.map(it => it.title) == ["1"]
    for page in [0, -3] {
      expect ann.send(Server.forum.topics("", page)).topics.map(it => it.title)
        == List.filled_by(25, i => "{26 - i}")
    }
  })
}

test "a reply that starts a new page takes its writer there" with test_tabs {
  play(() => {
    ann = joined("ann")
    id = ann.send(Server.forum.start_topic("Counting", "1"))
    for number in 2..=25 {
      expect ann.send(Server.forum.reply(id, "{number}")).page == 1
    }

    tab = ann.open_tab("/topics/{id}?page=-3")
    expect tab.count(css(".post")) == 25
    tab.type("Your reply", "26")
    tab.click("Reply")
    expect tab.texts(css(".post p")) == ["26"]
    expect ann.send(Server.forum.thread(id, Int.max_value())).paging.page == 2
  })
}

test "a visitor can neither read nor post" {
  play(() => {
    id = joined("ann").send(Server.forum.start_topic("Slugs", "Help."))
    expect anonymous().send(Server.forum.thread(id, 1)) fails e and e.kind is :signed_out
    expect anonymous().send(Server.forum.reply(id, "Hello")) fails e and e.kind is :signed_out
  })
}

// ## Removal

test "a removed topic leaves the list, and only its author can still read it" with test_tabs {
  play(() => {
    team = Team()
    case = team.open_case("Rude")
    judge(team.mo, case.id, :remove)

    tab = team.bo.open_tab("/")
    expect tab.count(css(".topics li")) == 0
    tab.visit("/topics/{case.post_id}")
    expect tab.texts(css("h1, .post p")) == ["A removed topic", "Removed under “Be kind”."]
    expect not tab.is_visible("Reply") and not tab.is_visible("Flag")
    tab.click("Activity")
    expect not tab.received_text().contains("Rude")
    expect team.bo.send(Server.forum.reply(case.post_id, "Hi")) fails e and e.kind is :forbidden
    expect team.lead.send(Server.flags.add(case.post_id, team.rule_id)) fails e
      and e.message == "That post has already been removed."
    expect team.ann.open_tab("/activity").texts(css(".removed :is(a, .excerpt)"))
      == ["Your topic “About Rude”", "Rude"]
  })
}

test "a removed reply leaves a marker and is still counted, and the team can read it"
    with test_tabs {
  play(() => {
    team = Team()
    topic_id = team.bo.send(Server.forum.start_topic("Slugs", "Help."))
    _ = team.ann.send(Server.forum.reply(topic_id, "Fool."))
    case_id = team.flag(team.bo.send(Server.forum.thread(topic_id, 1)).posts[1].id)
    judge(team.mo, case_id, :remove)

    tab = team.bo.open_tab("/")
    expect tab.texts(css(".topics small")) == ["Bo · 1 reply · now"]
    tab.click("Slugs")
    expect tab.texts(css(".post strong, .post p"))
      == ["Bo", "Help.", "Ann", "Removed under “Be kind”."]
    expect team.nia.send(Server.case_log.one(case_id)).brief.text == "Fool."
  })
}

test "Activity heads a removed reply by its topic, unless that's hidden too" with test_tabs {
  play(() => {
    team = Team()
    topic_id = team.lead.send(Server.forum.start_topic("Slugs", "Help."))
    _ = team.ann.send(Server.forum.reply(topic_id, "Fool."))
    judge(team.mo, team.flag(team.bo.send(Server.forum.thread(topic_id, 1)).posts[1].id), :remove)
    expect team.ann.open_tab("/activity").texts(css(".removed a")) == ["Your reply in “Slugs”"]

    judge(team.mo, team.flag(topic_id), :remove)
    tab = team.ann.open_tab("/activity", browser: "phone")  // The other was sent the title.
    expect tab.texts(css(".removed a")) == ["Your reply in a removed topic"]
    expect not tab.received_text().contains("Slugs")
  })
}

test "a removed topic's replies can still be read at its address" {
  play(() => {
    team = Team()
    case = team.open_case("Rude")
    _ = team.lead.send(Server.forum.reply(case.post_id, "Steady on."))
    judge(team.mo, case.id, :remove)
    [first, answer] =
      team.bo.send(Server.forum.thread(case.post_id, 1)).posts else panic("it has two")
    expect first.text is none and answer.text == "Steady on."
  })
}

test "a double-checked post stays up until both moderators have said to remove it" {
  play(() => {
    team = Team()
    case = team.open_third_case("Rude")
    judge(team.mo, case.id, :remove)
    expect team.is_up(case) and team.bo.send(Server.flags.mine(1)).flags[0].outcome is none

    second: Choice = each(:keep, :remove)
    judge(team.nia, case.id, second)
    expect team.is_up(case) == (second is :keep)
  })
}

test "keeping a post under one rule doesn't undo its removal under another" {
  play(() => {
    team = Team()
    case = team.open_case("Rude")
    other_id = team.flag(case.post_id, add_rule(team.lead, "No spam"))
    judge(team.mo, case.id, :remove)
    judge(team.nia, other_id, :keep)
    expect not team.is_up(case)
  })
}
