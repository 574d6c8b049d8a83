import test_tabs { css, open_blank_tab }
import extra/data_table { Query }
import server/scenarios { TestClient, move_clock, wait }
import ./appeal_queue
import ./case_log
import ./cases { Answer }
import ./flags
import ./house_rules
import ./main { play }
import ./reviews
import ./splits
import ./team { Opened, Team, add_rule, judge, set_limits }
import ./users { invited, joined, sign_in_by_form, signed_in }

with scenarios

const not_removed = "You can only appeal your own post if it was removed under that rule."
const only_the_author = "That post has been removed, and only its author can appeal a removal."
const undecided = "There's no decision to appeal under that rule."
const already_appealed = "This case has been appealed already."

// Returns none if the appeal is accepted.
fn refusal(team: Team, appellant: TestClient, case: Opened) -> Text? {
  team.appeal(appellant, case) catch refused { return refused.message }
  none
}

test "only the author appeals a removal, once, even under a retired rule, and it stands" {
  play(() => {
    team = Team()
    case = team.decided_case("Rude", :remove)
    team.lead.send(Server.house_rules.set_retired(team.rule_id, true))
    for other in [team.bo, team.mo, team.lead] {
      expect refusal(team, other, case) == only_the_author
    }

    team.appeal(team.ann, case)
    expect refusal(team, team.ann, case) == already_appealed
    expect not team.is_up(case)
    expect team.lead.send(Server.case_log.list(Query {})).total == 1
  })
}

test "a removal can be appealed until exactly 30 days after it" {
  play(() => {
    team = Team()
    (first, second) = (team.decided_case("P", :remove), team.decided_case("Q", :remove))
    move_clock(720h - 1m)
    ann = signed_in("Ann")
    team.appeal(ann, first)
    move_clock(1m)
    expect refusal(team, ann, second) == "The 30 days for appealing this removal are over."
  })
}

test "anyone but the author appeals a keep, once, while the post is up and the rule is current" {
  play(() => {
    (team, cy) = (Team(), joined("Cy"))
    (case, other) = (team.decided_case("P", :keep), team.decided_case("Q", :keep))
    appellant = [cy, team.bo, team.mo, team.lead][each(0..4)]
    expect refusal(team, team.ann, case) == not_removed

    team.lead.send(Server.house_rules.set_retired(team.rule_id, true))
    expect refusal(team, appellant, case) == "That rule has been retired."
    team.lead.send(Server.house_rules.set_retired(team.rule_id, false))
    team.appeal(appellant, case)
    expect team.is_up(case) and refusal(team, team.nia, case) == already_appealed
    expect refusal(team, team.ann, case) == not_removed

    spam_id = team.flag(other.post_id, add_rule(team.lead, "No spam"))
    for moderator in [team.mo, team.nia] { judge(moderator, spam_id, :remove) }
    expect refusal(team, appellant, other) == only_the_author
  })
}

test "an open case is refused as if there were none, whatever its first verdict was" {
  play(() => {
    (team, cy) = (Team(), joined("Cy"))
    case = team.open_third_case("Rude")
    unflagged = Opened { id: "", post_id: team.ann.send(Server.forum.start_topic("Hi", "Hello")) }
    for verdict in [none, some(each(Choice.keep, Choice.remove))] {
      if verdict is some(choice) { judge(team.mo, case.id, choice) }
      for target in [case, unflagged] {
        expect refusal(team, team.ann, target) == not_removed
        expect refusal(team, cy, target) == undecided
      }
    }
  })
}

test "nobody can appeal a split, before or after it's settled" {
  play(() => {
    team = Team()
    case = team.double_check("Rude", :remove, :keep)
    others = [team.bo, team.mo, team.nia, team.lead]
    expect refusal(team, team.ann, case) == not_removed
    for other in others { expect refusal(team, other, case) == undecided }

    choice: Choice = each(:keep, :remove)
    team.lead.send(Server.splits.settle(case.id, choice, "A close call."))
    settled = "A lead settled this case, so it can't be appealed."
    (to_author, to_others) = if choice is :keep {
      (not_removed, settled)
    } else {
      (settled, only_the_author)
    }

    expect refusal(team, team.ann, case) == to_author
    for other in others { expect refusal(team, other, case) == to_others }
  })
}

test "an appeal of a keep counts as a flag, and one of a removal counts toward no limit" {
  play(() => {
    (team, cy) = (Team(), joined("Cy"))
    set_limits(team.lead, posts: 2, flags: 1)
    post_id = team.ann.send(Server.forum.start_topic("Seeds", "Buy mine."))
    cy.send(Server.flags.add(post_id, team.rule_id))
    kept = Opened { id: team.mo.send(Server.reviews.queue()).oldest[0].id, post_id }
    judge(team.mo, kept.id, :keep)
    at_limit = "You've reached the limit of 1 flag in 24 hours."
    move_clock(24h - 1m)
    expect refusal(team, cy, kept)?.starts_with(at_limit) == true
    move_clock(1m)
    team.appeal(cy, kept)
    flagging = Server.flags.add(team.ann.send(Server.forum.start_topic("Hi", "Hi")), team.rule_id)
    expect cy.send(flagging) fails e and e.message.starts_with(at_limit)
    expect cy.send(Server.flags.mine(1)).flags.size == 1

    move_clock(12h)
    own_id = cy.send(Server.forum.start_topic("Fools", "All of you."))
    removed = Opened { id: team.flag(own_id), post_id: own_id }
    judge(team.mo, removed.id, :remove)
    team.appeal(cy, removed)
    _ = cy.send(Server.forum.start_topic("Sorry", "I take it back."))
    move_clock(12h)
    cy.send(flagging)
  })
}

// ## Appealing a removal from Activity

test "the author appeals with a reason of 1 to 1,000 characters, and a refusal keeps it"
    with test_tabs {
  play(() => {
    team = Team()
    _ = team.decided_case("Rude", :remove)
    expect not team.bo.open_tab("/activity").is_visible("Appeal")
    tab = team.ann.open_tab("/activity")
    tab.click("Appeal")
    expect tab.is_visible("Only you and the leads can read your reason.")
    for reason in [" \u{3000}\n", "é".repeat(1_001)] {
      tab.type("Your reason", reason)
      tab.click("Send appeal")
      expect tab.is_visible("Give a reason of up to 1,000 characters.")
      expect tab.value("Your reason") == reason
    }

    tab.type("Your reason", "é".repeat(1_000))
    tab.click("Send appeal")
    expect tab.texts(css(".removal")) == ["Removed under “Be kind”. {already_appealed}"]
    expect team.lead.send(Server.appeal_queue.waiting(1)).appeals[0].reason == "é".repeat(1_000)
  })
}

test "the server refuses a reason that's blank or too long, whatever the page does" {
  play(() => {
    team = Team()
    post_id = team.decided_case("Rude", :remove).post_id
    for reason in ["", " ", "a".repeat(1_001), "a"] {
      body: Text =
        "\{\"post_id\":\"{post_id}\",\"rule_id\":\"{team.rule_id}\",\"reason\":\"{reason}\"}"
      expect team.ann.post("/_calls/appeals/add", body).status()
        == if reason == "a" { 200 } else { 400 }
    }
  })
}

// A scene starts less than a second after 09:00, and New York's clocks go forward on March 14.
test "Activity gives each removal's deadline by the author's clock, and refuses a late appeal"
    with test_tabs {
  play(() => {
    team = Team()
    case = team.open_case("Rude")
    ads_id = team.flag(case.post_id, add_rule(team.lead, "Ads"))
    judge(team.mo, case.id, :remove)
    move_clock(48h)
    judge(team.mo, ads_id, :remove)
    move_clock(672h - 1m)

    tab = open_blank_tab()
    tab.set_time_zone("America/New_York")
    tab.visit("/activity")
    sign_in_by_form(tab, "Ann", "a-password")
    under_ads = "Removed under “Ads”. You can appeal until Apr 2, 2027, 5:00:00 AM."
    expect tab.texts(css(".removal p"))
      == ["Removed under “Be kind”. You can appeal until Mar 31, 2027, 5:00:00 AM.", under_ads]
    tab.click(css(".removal:first-of-type button"))
    tab.type("Your reason", "It was a joke.")
    move_clock(1m)
    tab.click("Send appeal")
    expect tab.texts(css(".form-error")) == ["The 30 days for appealing this removal are over."]
    expect tab.value("Your reason") == "It was a joke."

    tab.click("Cancel")
    tab.reload()
    expect tab.texts(css(".removal :is(p, button)")) == [
      "Removed under “Be kind”. The time to appeal ran out on Mar 31, 2027, 5:00:00 AM.",
      under_ads,
      "Appeal",
    ]
  })
}

// ## Appealing a keep

test "someone who tries to flag a kept post is offered an appeal, and the next is told of it"
    with test_tabs {
  play(() => {
    (team, cy) = (Team(), joined("Cy"))
    post_id = team.ann.send(Server.forum.start_topic("Seeds", "Buy mine."))
    team.mo.send(Server.flags.add(post_id, team.rule_id))
    case = Opened { id: team.mo.send(Server.reviews.queue()).oldest[0].id, post_id }
    judge(team.mo, case.id, :keep)
    [first, second] =
      [cy, team.bo].map(it => it.open_tab("/topics/{post_id}")) else panic("there are two")
    for tab in [first, second] {
      tab.click("Flag")
      tab.click("Be kind")
    }

    first.click("Send flag")
    expect first.has_text(css("dialog"), "already kept this post under “Be kind”.")
    expect first.has_text(css("dialog"), "Only you and the leads can read your reason.")
    first.type("Your reason", "It's spiteful.")
    first.click("Send appeal")
    expect first.count(css("dialog[open]")) == 0 and not first.is_visible("You flagged this")
    second.click("Send flag")
    expect second.texts(css(".form-error"))
      == ["The moderators have already kept this post under that rule. {already_appealed}"]

    leads_tab = team.lead.open_tab("/appeals")
    expect leads_tab.texts(css(".reason")) == ["It's spiteful."]
    team.decide(case, :overturn)
    expect not team.is_up(case) and refusal(team, team.ann, case) == already_appealed
    expect team.ann.open_tab("/activity").texts(css(".removal"))
      == ["Removed on appeal under “Be kind”. That's final."]
    expect team.mo.open_tab("/activity").texts(css(".flags :is(.sequel, .badge)"))
      == ["The outcome changed on appeal.", "Removed"]
    expect team.lead.send(Server.case_log.list(Query {})).total == 1
  })
}

test "a flagger appeals from their flag, and keeps their reason if they're refused" with test_tabs {
  play(() => {
    team = Team()
    (p, _) = (team.decided_case("P", :keep), team.decided_case("Q", :keep))
    _ = team.open_case("R")
    set_limits(team.lead, flags: 3)
    tab = team.bo.open_tab("/activity")
    expect tab.texts(css(".flags :is(.excerpt, button)")) == ["R", "Q", "Appeal", "P", "Appeal"]
    tab.click(css(".flags li:last-child button"))
    tab.type("Your reason", "It's spiteful.")
    tab.click("Send appeal")
    expect tab.texts(css(".form-error")) == [
      "You've reached the limit of 3 flags in 24 hours. You can flag again on Mar 2, 2027, 9:00:01 AM.",
    ]

    set_limits(team.lead, flags: 4)
    team.appeal(team.nia, p)
    wait(3s)
    tab.click("Send appeal")
    expect tab.texts(css(".form-error")) == [already_appealed]
    expect tab.value("Your reason") == "It's spiteful."
    tab.click("Cancel")

    tab.click("Appeal")
    expect tab.value("Your reason") == ""
    tab.type("Your reason", "So is this.")
    tab.click("Send appeal")
    expect tab.texts(css(".flags .sequel")) == [already_appealed, already_appealed]
    expect team.lead.send(Server.appeal_queue.waiting(1)).appeals.map(it => it.brief.text)
      == ["P", "Q"]
  })
}

test "a restored post can be flagged again only under another rule, and its flagger is told"
    with test_tabs {
  play(() => {
    (team, cy) = (Team(), joined("Cy"))
    case = team.decided_case("Rude", :remove)
    team.appeal(team.ann, case)
    tab = team.bo.open_tab("/activity")
    expect tab.texts(css(".flags :is(p, .badge)")) == ["Removed"]
    team.decide(case, :overturn)
    tab.reload()
    expect tab.texts(css(".flags :is(p, .badge)"))
      == ["Rude", "The outcome changed on appeal.", "Kept under this rule"]

    expect cy.send(Server.flags.add(case.post_id, team.rule_id)) fails e
      and e.message.starts_with("This post was restored on appeal")
      and e.code != "may_appeal"
    expect refusal(team, cy, case) == already_appealed
    cy.send(Server.flags.add(case.post_id, add_rule(team.lead, "Ads")))
    expect team.lead.send(Server.case_log.list(Query {})).rows.map(it => "{it.number} {it.rule}")
      == ["2 Ads", "1 Be kind"]
  })
}

// ## Following an appeal

fn appeal_rows(client: TestClient) -> List<Text> {
  client.open_tab("/activity").texts(css(".appeals :is(a, p, .badge)"))
}

test "the author sees their appeal wait, and then the decision and its note" with test_tabs {
  play(() => {
    team = Team()
    case = team.decided_case("Rude", :remove)
    team.appeal(team.ann, case, "A joke.")
    start: List<Text> = ["Appealed under “Be kind”", "Rude", "Your reason: A joke."]
    expect appeal_rows(team.ann) == start + ["The removal stands until a lead decides.", "Waiting"]

    (lou, answer) = (invited("Louisa", :lead).0, each(Answer.uphold, Answer.overturn))
    lou.send(Server.appeal_queue.decide(case.id, answer, "It's close."))
    note = "The lead's note: It's close."
    expect appeal_rows(team.ann)
      == start + match answer {
        :uphold => ["A lead upheld the removal.", note, "Upheld"]
        :overturn => [
          "The outcome changed on appeal: the removal was overturned.",
          note,
          "Overturned",
        ]
      }

    tab = team.ann.open_tab("/activity")
    expect tab.count(css(".removed li")) == if answer is :uphold { 1 } else { 0 }
    expect not tab.received_text().contains("Louisa")
    for other in [team.bo, team.mo, team.lead] { expect appeal_rows(other).is_empty() }
  })
}

test "a keep that's appealed a year later is upheld, and only its appellant reads the note"
    with test_tabs {
  play(() => {
    (team, _) = (Team(), joined("Cy"))
    case = team.decided_case("Q", :keep)
    move_clock(24h * 365)
    later = Team { ..team, lead: signed_in("lead"), ann: signed_in("Ann"), bo: signed_in("Bo") }
    cy = signed_in("Cy")
    later.appeal(cy, case)
    expect appeal_rows(cy)[3..] == ["The keep stands until a lead decides.", "Waiting"]
    later.decide(case, :uphold, "It's fine.")
    expect appeal_rows(cy)[3..]
      == ["A lead upheld the decision to keep it.", "The lead's note: It's fine.", "Upheld"]
    expect later.is_up(case)
      and appeal_rows(later.ann).is_empty()
      and appeal_rows(later.bo).is_empty()
    for client in [cy, later.bo, later.lead] {
      expect refusal(later, client, case) == already_appealed
    }
  })
}

test "the appellant of a keep can't read the post once it's removed, or its author their appeal"
    with test_tabs {
  play(() => {
    team = Team()
    case = team.decided_case("Rude", :keep)
    team.appeal(team.bo, case)
    team.decide(case, :overturn)
    expect appeal_rows(team.bo)[1..3]
      == ["Your reason: Look again.", "The outcome changed on appeal: the post was removed."]
    expect not team.bo.open_tab("/activity").received_text().contains("Rude")
    expect appeal_rows(team.ann).is_empty()
  })
}

test "an author whose post is still removed under another rule is told so" with test_tabs {
  play(() => {
    team = Team()
    case = team.open_case("Rude")
    ads_id = team.flag(case.post_id, add_rule(team.lead, "Ads"))
    for id in [case.id, ads_id] { judge(team.mo, id, :remove) }
    team.appeal(team.ann, case)
    team.decide(case, :overturn)
    expect appeal_rows(team.ann)[3].ends_with("The post is hidden, since it's removed under “Ads”.")
  })
}

test "a member's appeals of both kinds come newest first, a page at a time" with test_tabs {
  play(() => {
    team = Team()
    set_limits(team.lead, flags: 26)
    var opened = List<Opened>()
    for number in 1..=26 {
      (author, choice) = if number % 2 == 0 {
        (team.ann, Choice.remove)
      } else {
        (team.lead, Choice.keep)
      }

      post_id = author.send(Server.forum.start_topic("Counting", "{number}"))
      id = team.flag(post_id)
      judge(team.mo, id, choice)
      if number % 3 == 0 { judge(team.nia, id, choice) }
      opened.push(Opened { id, post_id })
    }

    for case in reverse opened { team.appeal(team.ann, case) }
    tab = team.ann.open_tab("/activity")
    expect tab.texts(css(".appeals .excerpt")) == List.filled_by(25, i => "{i + 1}")
    tab.click(css("main nav button", text: "2"))
    expect tab.texts(css(".appeals .excerpt")) == ["26"]
  })
}
