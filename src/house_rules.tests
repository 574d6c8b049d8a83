import calls { CallError }
import test_tabs { css, open_tab }
import server/backend
import server/scenarios { TestClient }
import ./forum
import ./main { play }
import ./team { Team, add_rule, queued }
import ./unseen { blanks, invisibles }
import ./users { invited, join_by_form, joined, signed_in }

test "a new forum has no house rules" with scenarios, test_tabs {
  play(() => {
    tab = open_tab("/rules")
    join_by_form(tab, "ann")
    expect tab.is_visible("There are no house rules yet.")
  })
}

test "the lead adds, rewords and retires rules, and a member reads them" with scenarios, test_tabs {
  play(() => {
    tab = signed_in("lead").open_tab("/rules")
    for title in ["No spam", "Be nice"] {
      tab.click("New rule")
      tab.type("Title", title)
      tab.type("What it means", "Just that.")
      tab.click("Add rule")
    }

    tab.click("Reword Be nice")
    tab.type("Title", "NO SPAM")
    tab.click("Save")
    expect tab.is_visible("There's already a rule with that title.")
    tab.type("Title", "Be kind")
    tab.click("Save")
    tab.click("Retire No spam")

    member = joined("ann").open_tab("/rules")
    expect member.texts(css(".rule h2, .rule .badge")) == ["Be kind", "No spam", "Retired"]
    expect member.count(css("main button")) == 0
  })
}

test "a retired rule takes no flags until the lead restores it" with scenarios, test_tabs {
  play(() => {
    team = Team(rule: "Kind")
    post_id = team.ann.send(Server.forum.start_topic("Hello", "Hello"))
    office = team.lead.open_tab("/rules")
    office.click("Retire Kind")
    expect office.texts(css(".rule .badge")) == ["Retired"]
    tab = team.bo.open_tab("/topics/{post_id}")
    expect tab.count(css(".post")) == 1 and not tab.is_visible("Flag")

    office.click("Restore Kind")
    expect office.count(css(".rule .badge")) == 0
    tab.reload()
    tab.click("Flag")
    tab.click(css("[aria-label=Kind]"))
    tab.press("escape")
    expect tab.count(css("dialog")) == 0 and queued(team.mo).is_empty()

    tab.click("Flag")
    tab.click(css("[aria-label=Kind]"))
    tab.click("Send flag")
    expect queued(team.mo) == ["Hello"]
  })
}

test "neither a member nor a moderator can change the house rules" with scenarios {
  play(() => {
    id = add_rule(signed_in("lead"), "No spam")
    (other, _) = invited("ann", each(:member, :moderator))
    (was, now) =
      (other.send(Server.house_rules.list())[0].wording, Wording { title: "a", text: "b" })
    expect other.send(Server.house_rules.add(now)) fails e and e.kind is :forbidden
    expect other.send(Server.house_rules.reword(id, Edit.of(was, now))) fails e
      and e.kind is :forbidden
    expect other.send(Server.house_rules.set_retired(id, true)) fails e and e.kind is :forbidden
  })
}

// ## Titles

const taken = "There's already a rule with that title."

fn change_wording(lead: TestClient, id: Text, title: Str, text: Str = "Just that.") {
  rule = lead.send(Server.house_rules.list()).first_where(it => it.id == id) else panic("no rule")
  _ = lead.send(Server.house_rules.reword(id, Edit.of(rule.wording, Wording { title, text })))
}

test "a title that differs only in its blanks or invisible characters is taken" with scenarios {
  is_retired = each(false, true)
  play(() => {
    lead = signed_in("lead")
    (kind, spam) = (add_rule(lead, "Kind"), add_rule(lead, "No spam"))
    lead.send(Server.house_rules.set_retired(spam, is_retired))
    for twin in ["No  spam", "No\u{a0}spam", "No spam\u{200b}", "NO\u{2800}SPAM"] {
      expect add_rule(lead, twin) fails CallError(e) and e.message == taken
      expect change_wording(lead, kind, twin) fails CallError(e) and e.message == taken
    }

    for title in ["Nospam", "No spám"] { _ = add_rule(lead, title) }
    change_wording(lead, spam, "No Spam")
    expect lead.send(Server.house_rules.list()).map(it => it.wording.title)
      == ["Kind", "No Spam", "Nospam", "No spám"]
  })
}

// Whether the rule `id` may take this title, when the saved rules "0", "1", … have `titles`.
fn is_free(titles: [Text], id: Str, title: Str) -> Bool {
  var db = State {}
  for i, saved in titles {
    db.house_rules.insert("{i}", HouseRule {
      wording: Wording { title: saved, text: "Just that." },
    })
  }

  check_title_is_free(db, backend.fake_user("lead"), id, title) catch _ { return false }
  true
}

test "any run of blanks is one space, or none at an end, and any invisible character is nothing" {
  saved: List<Text> = ["No sp\u{e1}m"]
  for blank in blanks() {
    for twin in ["No{blank}sp\u{e1}m", "{blank}NO {blank}\u{200b}{blank}SP\u{c1}M{blank}"] {
      expect not is_free(saved, "new", twin) and not is_free([twin], "new", saved[0])
    }

    expect is_free(saved, "new", "No sp{blank}\u{e1}m")
  }

  for unseen in invisibles() {
    expect not is_free(saved, "new", "{unseen}No {unseen} spa{unseen}\u{301}m {unseen}")
    expect is_free(saved, "new", "No{unseen}sp\u{e1}m")
  }
}

test "a twin that was saved earlier can keep its title or take a free one, but no other twin's" {
  twins: List<Text> = ["No spam", "No  spam", "Kind"]
  expect is_free(twins, "0", "No spam") and is_free(twins, "1", "No  spam")
  expect is_free(twins, "1", "No ads")
  expect not is_free(twins, "1", "No spam") and not is_free(twins, "1", "No   spam")
  expect not is_free(twins, "2", "No  spam")
}
