// A moderator's remark, from the verdict's form to the screens that show it.
import test_tabs { BrowserTab, css }
import server/scenarios { kill, start, wait }
import ../share/tally { Tally }
import ./agreement
import ./forum
import ./main { play }
import ./notes
import ./people
import ./team { Opened, Team, found_by, judge, queued, remarks_in, verdicts_on }
import ./users { id_of }

with scenarios

test "a remark is saved as it was typed, and a blank one counts as none" {
  play(() => {
    team = Team()
    for typed in ["", "   ", "\n\t\u{200B}", " ".repeat(281)] {
      id = team.open_third_case("Rude").id
      judge(team.mo, id, :keep, typed)
      judge(team.nia, id, :keep, " Just\n\nblunt. ")
      expect remarks_in(team.lead, id) == [("Mo", none), ("Nia", " Just\n\nblunt. ")]
    }
  })
}

test "the server refuses a verdict whose remark has over 280 characters" {
  play(() => {
    team = Team()
    id = team.open_case("Rude").id
    letter = each("a", "é", "😀")
    body = `{"id":"` + id + `","choice":"remove","remark":"` + letter.repeat(281) + `"}`
    reply = team.mo.post("/_calls/reviews/give_verdict", body)
    expect reply.status() == 400 and reply.contains("up to 280 characters")
    expect queued(team.mo) == ["Rude"]
    judge(team.mo, id, :remove, letter.repeat(280))
    expect remarks_in(team.lead, id) == [("Mo", letter.repeat(280))]
  })
}

test "a remark can't be added to a verdict later, and a sealed one outlasts a restart" {
  play(() => {
    team = Team()
    (single, double) = (team.decided_case("Rude", :keep).id, team.open_third_case("Blunt").id)
    judge(team.mo, double, :keep, "First.")
    for id in [single, double] {
      expect judge(team.mo, id, :keep, "Later.") fails e and e.kind is :forbidden
    }

    kill()
    start([])
    judge(team.nia, double, :keep)
    expect remarks_in(team.lead, single) == [("Mo", none)]
    expect remarks_in(team.lead, double) == [("Mo", "First."), ("Nia", none)]
  })
}

// ## The form

const remark_field = "Remark (optional)"

fn give(tab: BrowserTab, choice: Str, remark: Str) {
  tab.click(choice)
  tab.type(remark_field, remark)
  tab.click("Give verdict")
}

test "the form starts empty for each case, and its remark outlasts a restart" with test_tabs {
  play(() => {
    team = Team()
    (first, second) = (team.open_case("Rude").id, team.open_case("Blunt").id)
    tab = team.mo.open_tab("/queue/{first}")
    expect tab.has_text(css("form"), "Your remark is for the team, and members can't read it.")
    give(tab, "Remove", "Name-calling.")
    expect tab.is_visible("Blunt") and tab.value(remark_field) == ""
    give(tab, "Keep", "   ")
    kill()
    start([])

    for reader in [team.lead, team.nia] {
      expect verdicts_on(reader.open_tab("/cases/{first}")) == ["Mo", "Remove", "Name-calling."]
      expect verdicts_on(reader.open_tab("/cases/{second}")) == ["Mo", "Keep"]
    }
  })
}

test "a remark that's too long refuses the verdict, and the form keeps both" with test_tabs {
  set_time_limit(2m)
  play(() => {
    team = Team()
    id = team.open_case("Rude").id
    tab = team.mo.open_tab("/queue/{id}")
    tab.resize(320, 800)
    give(tab, "Remove", "é".repeat(281))
    expect tab.is_visible("A remark can have up to 280 characters.")
    expect tab.is_checked("Remove") and tab.value(remark_field) == "é".repeat(281)
    expect queued(team.mo) == ["Rude"] and queued(team.nia) == ["Rude"]

    // A browser could count an emoji or a line break as two.
    longest = each("é".repeat(280), "😀\n".repeat(140))
    tab.type(remark_field, longest)
    tab.click("Give verdict")
    expect remarks_in(team.lead, id) == [("Mo", longest)]
    tab.visit("/cases/{id}")
    expect tab.texts(css(".remark")) == [longest.replace("\n", " ").trim()]
    expect_fits(tab)
  })
}

test "a remark that comes too late is dropped, and doesn't follow to the next case" with test_tabs {
  play(() => {
    team = Team()
    (id, _) = (team.open_case("Rude").id, team.open_case("Blunt"))
    (mos_tab, tab) = (team.mo.open_tab("/queue/{id}"), team.nia.open_tab("/queue/{id}"))
    tab.set_network(:late_request(2s))
    give(tab, "Remove", "Spiteful.")
    give(mos_tab, "Keep", "Fine.")
    tab.set_network(:ok)
    wait(10s)
    expect tab.has_text(css("main"), "Another moderator has already answered this case.")
    expect remarks_in(team.lead, id) == [("Mo", "Fine.")]
      and found_by(team.nia, "spiteful").is_empty()
    tab.click("Carry on")
    expect tab.is_visible("Blunt") and tab.value(remark_field) == ""
  })
}

// ## Reading them

// `texts` turns a line break into a space, so this measures the remark against a name's one line.
fn remark_lines(tab: BrowserTab) -> Int? {
  line_height = tab.bounding_box(css(".verdict strong")).height
  (tab.bounding_box(css(".remark")).height / line_height).round().to_int()
}

test "the lead reads both remarks on Splits, and they outlast the settling" with test_tabs {
  play(() => {
    team = Team()
    id = team.open_third_case("Rude").id
    judge(team.mo, id, :remove, "Aimed at Bo.")
    judge(team.nia, id, :keep, "Old friends teasing.")
    both: List<Text> = ["Mo", "Remove", "Aimed at Bo.", "Nia", "Keep", "Old friends teasing."]
    tab = team.lead.open_tab("/splits")
    expect verdicts_on(tab) == both
    tab.click("Keep")
    tab.type("A note for next time", "Teasing is fine.")
    tab.click("Settle case 3")

    tab.visit("/cases/{id}")
    expect verdicts_on(tab) == both + ["Lead", "Keep"]
    tab.visit("/rules")
    expect tab.texts(css(".note p")) == ["Teasing is fine."]
    [row] = team.lead.send(Server.agreement.report(:all_time)).by_rule[0].rows
      else panic("there's one pair")
    expect (row.left, row.right, row.tally) == ("Mo", "Nia", Tally { left_stricter: 1 })
  })
}

test "the lead reads a remark on Appeals as it was typed, and no member is sent it" with test_tabs {
  set_time_limit(2m)
  play(() => {
    team = Team()
    (case, typed) = (team.open_case("Rude"), "<b>Threat</b>\nSee the last word.")
    members_tabs = [team.ann.open_tab("/activity"), team.bo.open_tab("/activity")]
    judge(team.mo, case.id, :remove, typed)
    team.appeal(team.ann, case)
    look_around(members_tabs, case)

    tab = team.lead.open_tab("/appeals")
    expect tab.texts(css(".verdict strong")) == ["Mo"] and tab.count(css(".remark *")) == 0
    expect tab.texts(css(".remark")) == ["<b>Threat</b> See the last word."]
      and remark_lines(tab) == 2
    tab.click("Overturn")
    tab.type("Your note", "It was a joke.")
    tab.click("Decide case 1")
    expect team.is_up(case) and remarks_in(team.lead, case.id) == [("Mo", typed)]
    expect team.mo.send(Server.notes.for_rule(team.rule_id)).map(it => it.text)
      == ["It was a joke."]

    look_around(members_tabs, case)
    for members_tab in members_tabs {
      sent = members_tab.received_text()
      expect sent.contains("Rude")
        and not sent.contains("Threat")
        and not sent.contains("last word")
    }
  })
}

fn look_around(tabs: [BrowserTab], case: Opened) {
  for tab in tabs {
    for path in [
      "/",
      "/topics/{case.post_id}",
      "/activity",
      "/rules",
      "/appeals",
      "/cases/{case.id}",
    ] {
      tab.visit(path)
    }
  }
}

test "until both verdicts are in, only its moderator reads the first one's remark" with test_tabs {
  play(() => {
    team = Team()
    id = team.open_third_case("Rude").id
    judge(team.mo, id, :remove, "Aimed at Bo.")
    expect team.mo.open_tab("/cases/{id}").texts(css(".remark")) == ["Aimed at Bo."]
    for tab in [team.lead.open_tab("/cases/{id}"), team.nia.open_tab("/queue/{id}")] {
      expect tab.is_visible("Rude") and not tab.received_text().contains("Aimed")
    }

    judge(team.nia, id, :remove)
    expect verdicts_on(team.mo.open_tab("/cases/{id}"))
      == ["Mo", "Remove", "Aimed at Bo.", "Nia", "Remove"]
  })
}

test "a moderator who becomes a member can no longer read their remark" with test_tabs {
  play(() => {
    team = Team()
    is_sealed = each(false, true)
    id = if is_sealed { team.open_third_case("Rude").id } else { team.open_case("Rude").id }
    judge(team.mo, id, :keep, "Fine.")
    tab = team.mo.open_tab("/cases/{id}")
    expect tab.texts(css(".remark")) == ["Fine."]

    team.lead.send(Server.people.set_role(id_of(team.lead, "Mo"), :member))
    wait(3s)
    expect not tab.screen().contains("Fine.")
    expect remarks_in(team.mo, id) fails e and e.kind is :forbidden
    expect found_by(team.mo, "fine") fails e and e.kind is :forbidden
    if is_sealed { judge(team.nia, id, :keep) }
    expect remarks_in(team.nia, id)[0] == ("Mo", "Fine.")
  })
}

test "the longest remarks keep their lines and fit a phone, on each screen" with test_tabs {
  set_time_limit(2m)
  play(() => {
    team = Team()
    (appealed, sealed) = (team.open_case("Rude"), team.open_third_case("Sealed").id)
    judge(team.mo, appealed.id, :remove, "One\nTwo\nThree")
    team.appeal(team.ann, appealed)
    judge(team.mo, sealed, :remove, "W".repeat(280))
    expect_fits(team.mo.open_tab("/cases/{sealed}"))

    judge(team.nia, sealed, :keep, "é".repeat(280))
    tab = team.lead.open_tab("/splits")
    for path in ["/splits", "/cases/{sealed}", "/appeals"] {
      tab.visit(path)
      expect_fits(tab)
    }

    expect remark_lines(tab) == 3
  })
}

fn expect_fits(tab: BrowserTab) {
  tab.resize(320, 800)
  expect tab.count(css(".remark")) > 0 and not tab.overflows_horizontally(css("html"))
  expect not tab.overflows_horizontally(css(".verdict:first-of-type:has(.remark)"))
}

// ## Searching

test "the search on Cases looks in the remarks, and the search of the topics doesn't"
    with test_tabs {
  play(() => {
    team = Team()
    judge(team.mo, team.open_case("Lovely tomatoes").id, :keep, "Just SARCASM, café talk")
    _ = team.decided_case("Sarcasm suits you", :remove)
    for searcher in [team.lead, team.nia] {
      tab = searcher.open_tab("/cases")
      for (search, numbers) in [
        ("sarcasm", "2 1"), ("cafe", "1"), ("tomatoes+cafe", "1"), ("suits+cafe", ""),
      ] {
        tab.visit("/cases?search={search}")
        expect tab.texts(css("tbody tr:has(a) td:first-child")).join(" ") == numbers
      }
    }

    expect team.ann.send(Server.forum.topics("tomatoes", 1)).topics.size == 1
    expect team.ann.send(Server.forum.topics("cafe", 1)).topics.is_empty()
  })
}

test "only its moderator finds a sealed remark, and then each word may be in either remark" {
  play(() => {
    team = Team()
    id = team.open_third_case("Rude").id
    judge(team.mo, id, :remove, "Plain\nsarcasm")
    expect found_by(team.mo, "sarcasm") == [3]
    expect found_by(team.lead, "sarcasm").is_empty() and found_by(team.nia, "sarcasm").is_empty()

    judge(team.nia, id, :keep, "Teasing")
    for searcher in [team.lead, team.mo, team.nia] {
      expect found_by(searcher, "TÉAS sarcasm rude kind 3") == [3]
      expect found_by(searcher, "sarcasmteasing").is_empty()
    }
  })
}
