// Each figure on the chart is drawn whole, or left out. These tests need a real browser's layout.
import test_tabs { BrowserTab, css }
import server/scenarios
import ./cases { Choice }
import ./main { play }
import ./team { Team, add_rule, set_limits }

with scenarios, test_tabs

// Has Mo and Nia make this many double checks of each kind, under one rule.
fn add_checks(team: Team, rule_id: Text, mo_stricter: Int, agreed: Int, nia_stricter: Int) {
  set_limits(team.lead, posts: 100_000, flags: 100_000)
  kinds: List<(Int, Choice, Choice)> = [
    (mo_stricter, :remove, :keep),
    (agreed, :keep, :keep),
    (nia_stricter, :keep, :remove),
  ]
  for (count, by_mo, by_nia) in kinds {
    for _ in 0..count { _ = team.double_check("Rude", by_mo, by_nia, rule_id) }
  }
}

fn is_any_figure_cut(tab: BrowserTab) -> Bool { tab.overflows_horizontally(css(".bar > *")) }

test "13 of 300 isn't cut down to 1 on a phone" {
  set_time_limit(5m)
  play(() => {
    team = Team()
    add_checks(team, team.rule_id, 13, 255, 32)
    tab = team.lead.open_tab("/agreement")
    for grouping in ["By rule", "By pair"] {
      tab.click(grouping)
      for width in [360, 1200] {
        tab.resize(width, 900)
        expect not is_any_figure_cut(tab)
        expect tab.texts(css(".pair small")) == ["Nia was stricter, 32 to 13"]
      }

      expect tab.texts(css(".bar > *"))[1..] == ["255", "32"]
    }
  })
}

test "at any width, each figure is whole or left out, and one that has room is shown" {
  set_time_limit(5m)
  play(() => {
    team = Team()

    // The chart puts these in this order, since each has more agreement than the last.
    bars = [[100, 1, 10], [11, 10, 9], [1, 20, 2]]
    for i, counts in bars {
      add_checks(team, add_rule(team.lead, "Rule {i}"), counts[0], counts[1], counts[2])
    }

    counts = bars.flat_map(it => it[..].map(count => "{count}"))
    tab = team.lead.open_tab("/agreement")
    for width in 280..1400 by 37 {
      tab.resize(width, 900)
      expect not is_any_figure_cut(tab)
      expect not tab.overflows_horizontally(css("main, .stats dd, li :is(strong, small)"))
      name = tab.bounding_box(css(".leanings span", text: "Nia"))
      expect tab.bounding_box(css(".to-keep small", text: "112")).x > name.x + name.width + 4.0

      parts = tab.bounding_boxes(css(".bar > *"))
      for i, figure in tab.texts(css(".bar > *")) {
        expect figure == counts[i] or (figure == "" and parts[i].width < 30.0)
      }
    }
  })
}
