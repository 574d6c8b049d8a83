import test_tabs { css }
import server/scenarios
import ./account { joined, signed_in }
import ./house_rules { add_rule }
import ./main { play }

with scenarios

test "a member flags a post under a current rule, and only they see that" with test_tabs {
  play(() => {
    (lead, ann, bo) = (signed_in("lead"), joined("ann"), joined("bo"))
    for title in ["Be kind", "No spam"] { _ = add_rule(lead, title) }
    lead.send(Server.house_rules.set_retired(add_rule(lead, "No puns"), true))
    id = ann.send(Server.forum.start_topic("Seeds", "Buy mine."))
    tab = bo.open_tab("/topics/{id}")
    tab.click("Flag")
    expect tab.texts(css(".option strong")) == ["Be kind", "No spam"]
    tab.click("No spam")
    tab.click("Send flag")
    _ = ann.send(Server.forum.reply(id, "Please."))
    tab.reload()
    expect tab.texts(css(".post :is(.badge, p)")) == ["You flagged this", "Buy mine.", "Please."]
    tab.click("Activity")
    expect tab.texts(css(".flags :is(a, p, .badge)")) == ["No spam", "Buy mine.", "In review"]

    author = ann.open_tab("/topics/{id}")
    expect not author.is_visible("You flagged this") and not author.is_visible("Flag")
    expect ann.send(Server.flags.mine()).is_empty()
  })
}

test "a flag is refused for one's own post, a retired or unknown rule, or a second time" {
  play(() => {
    (lead, ann, bo) = (signed_in("lead"), joined("ann"), joined("bo"))
    (rule, post) = (add_rule(lead, "No spam"), ann.send(Server.forum.start_topic("Seeds", "Buy.")))
    flagging = Server.flags.add(post, rule)
    expect ann.send(flagging) fails e and e.message == "You can't flag your own post."
    expect bo.send(Server.flags.add(post, "")) fails e
      and e.message == "Choose one of the house rules."
    bo.send(flagging)
    expect bo.send(flagging) fails e and e.message.starts_with("You've already flagged")
    lead.send(Server.house_rules.set_retired(rule, true))
    expect lead.send(flagging) fails e and e.message == "That rule has been retired."
  })
}
