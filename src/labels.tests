import calls { Edit }
import test_tabs { css }
import server/scenarios { TestClient }
import ./agreement
import ./case_log
import ./main { play }
import ./people
import ./splits
import ./team { Team }
import ./unseen { blanks, chars_with, invisibles }
import ./users { email_of, rename }

with scenarios

// Names that a reader would take for the same one have the same `reads_as`.
table Spelling | text: Str             | reads_as: Str {
  plain        | "Zo\u{eb} Li"         | "Zoe"
  capitals     | "ZO\u{cb} LI"         | "Zoe"
  spaced       | " Zo\u{eb}  Li "      | "Zoe"
  decomposed   | "Zoe\u{308} Li"       | "Zoe"
  invisible    | "Z\u{200b}o\u{eb} Li" | "Zoe"
  another      | "Zak"                 | "Zak"
}

// What the list of people calls whoever has this address.
fn listed_name(team: Team, mailbox: Str) -> Text {
  everyone = team.lead.send(Server.people.list())
  copy (everyone.first_where(it => it.email == email_of(mailbox)) else panic("not listed")).name
}

test "whatever people call themselves, each name that the team sees leads to one account" (
  spellings: [Spelling; 4],
) {
  set_time_limit(5m)
  play(() => {
    team = Team()
    id = team.double_check("Rude", :remove, :keep).id
    for i, person in [team.mo, team.nia, team.ann, team.lead] { rename(person, spellings[i].text) }
    names = ["Mo", "Nia", "Ann", "lead"].map(mailbox => listed_name(team, mailbox))
    for i, own in spellings {
      is_shared = spellings.count(it => it.reads_as == own.reads_as) > 1
      expect names[i].starts_with(own.text) and (names[i] != own.text) == is_shared
    }

    expect Set.of(names).size == 4
    [mo, nia, ann, lead] = names else panic("there are four")
    expect team.lead.send(Server.splits.waiting())[0].verdicts.map(it => it.name) == [mo, nia]

    team.lead.send(Server.splits.settle(id, :keep, "Close."))
    case = team.lead.send(Server.case_log.one(id))
    expect case.verdicts.map(it => it.name) == [mo, nia]
    expect case.author == ann and case.settlement?.name == lead

    report = team.lead.send(Server.agreement.report(:all_time))
    expect report.leanings.map(it => it.name) == [mo, nia]
    expect report.by_rule[0].rows.map(it => (it.left, it.right)) == [(mo, nia)]
    expect report.by_pair[0].title == "{mo} and {nia}"
  })
}

test "copying what the team calls someone doesn't pass for them" {
  play(() => {
    team = Team()
    rename(team.ann, "Nia")
    rename(team.mo, listed_name(team, "Nia"))
    expect listed_name(team, "Mo") != listed_name(team, "Nia")
  })
}

test "a blank Braille cell hides no namesake, and an override turns no name round" with test_tabs {
  play(() => {
    team = Team()
    id = team.double_check("Rude", :remove, :keep).id
    rename(team.ann, "Bo\u{2800}")
    (anns, bos) = (listed_name(team, "Ann"), listed_name(team, "Bo"))
    expect anns.has('#') and bos.has('#') and anns.cut('#').1 != bos.cut('#').1
    tab = team.lead.open_tab("/cases/{id}")
    expect tab.texts(css(".author")) == [anns]

    rename(team.ann, "\u{202e}aiN")
    rename(team.mo, "Mo\u{202e}")
    rename(team.bo, "דנה")
    tab.visit("/people")
    expect tab.texts(css("tbody tr > :first-child")) == ["Lead", "Mo", "Nia", "aiN", "דנה"]
    tab.visit("/agreement")
    expect tab.texts(css(".pair small")) == ["Mo was stricter, 1 to 0"]
  })
}

// ## Characters that can't be seen

test "no blank or invisible character, wherever it is, tells one name from another" {
  for char in blanks() + invisibles() {
    for name in ["{char}Zo\u{eb}", "Zoe{char}\u{308}", "Zo\u{eb}{char}"] {
      expect likeness_key(name) == likeness_key("Zo\u{eb}")
    }
  }
}

test "every screen is the same, whatever characters in a name would set the direction of writing"
    with test_tabs {
  set_time_limit(2m)
  play(() => {
    team = Team()
    (settled, overturned) = (team.settled_split("Close."), team.decided_case("Rude", :remove))
    team.appeal(team.ann, overturned)
    team.decide(overturned, :overturn)
    team.appeal(team.ann, team.decided_case("Curt", :remove))
    _ = team.double_check("Gruff", :keep, :remove)
    addresses: List<Text> = [
      "/", "/topics/{settled.post_id}", "/cases", "/cases/{settled.id}", "/cases/{overturned.id}",
      "/splits", "/appeals", "/agreement", "/agreement?group=pair", "/rules", "/people", "/account",
    ]

    // The Persian name needs its non-joiner, which isn't about direction.
    people = [(team.lead, "Lee"), (team.mo, "דנה"), (team.nia, "علی\u{200c}رضا"), (team.ann, "Bo")]
    var screens = List<List<Text>>()
    for marks in ["", chars_with("Bidi_Control").map(char => "{char}").join("")] {
      for (person, name) in people { rename(person, "{marks}{name}{marks}") }
      tab = team.lead.open_tab("/")
      var seen = List<Text>()
      for address in addresses {
        tab.visit(address)
        seen.push(tab.screen())
      }

      screens.push(seen)
    }

    for i, plain in screens[0] { expect screens[1][i] == plain }
    expect listed_name(team, "Mo") == "דנה" and listed_name(team, "Nia") == "علی\u{200c}رضا"
  })
}

test "a name that only sets the direction of writing breaks no screen, and can be changed"
    with test_tabs {
  play(() => {
    team = Team()
    rename(team.ann, "\u{202e}")
    _ = team.open_case("Rude")
    tab = team.ann.open_tab("/")
    expect tab.is_visible("About Rude")
    tab.visit("/account")
    tab.type("What others see", "Ann\u{202e}")
    tab.click("Change name")
    expect tab.value("What others see") == "Ann"
    tab.type("What others see", "Annie")
    tab.click("Change name")
    expect listed_name(team, "Ann") == "Annie"
  })
}
