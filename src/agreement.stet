// The figures for the chart.
import server/backend { Now, Staff, User }
import ../share/tally { Tally }
import ./access
import ./account
import ./counting { Pairing }
import ./state { State }

pub type Period = all_time | last_90_days | last_30_days

// One rule and one pair of moderators.
pub data Row { pairing: Pairing, rule: Text, left: Text, right: Text, tally: Tally }

// The rows of one rule, or of one pair.
pub data Group { key id: Text, title: Text, total: Tally, rows: List<Row> }

// How many of a moderator's splits they were on each side of.
pub data Leaning { key id: Text, name: Text, stricter: Int = 0, gentler: Int = 0 }

// In each list of groups or rows, the one with the least agreement comes first.
pub data Report {
  total: Tally,
  by_rule: List<Group>,
  by_pair: List<Group>,
  leanings: List<Leaning>,
}

export query report(staff: Staff, db: State, now: Now, period: Period) -> Report {
  counted = access.compared_cases(db, staff, start_of(period, now))
  titles =
    Map.of(access.house_rules(db, User.of_staff(staff)), ((id, rule)) => (id, rule.wording.title))
  var rows = counting.tallies(counted).map((pairing, counts) => Row {
    pairing,
    rule: titles.get(pairing.rule_id) else panic("a rule is never deleted"),
    left: account.name_of(db, pairing.left_id),
    right: account.name_of(db, pairing.right_id),
    tally: counts,
  })

  rows.sort_by(row => least_agreement_first(row.tally))
  Report {
    total: total_of(rows),
    by_rule: grouped(rows, row => (row.pairing.rule_id, row.rule)),
    by_pair: grouped(
      rows,
      row => ("{row.pairing.left_id} {row.pairing.right_id}", "{row.left} and {row.right}"),
    ),
    leanings: leanings(rows),
  }
}

fn start_of(period: Period, now: Moment) -> Moment {
  match period {
    :all_time => Moment.epoch()
    :last_90_days => now - 24h * 90
    :last_30_days => now - 24h * 30
  }
}

// Of two that agree equally often, the one with more cases says more.
fn least_agreement_first(counts: Tally) -> (Int, Int) {
  (counts.percent_agreed() else 100, -counts.total())
}

fn total_of(rows: [Row]) -> Tally { tally.sum(rows.map(row => row.tally)) }

fn grouped(rows: [Row], id_and_title: fn(Row) -> (Text, Text)) -> List<Group> {
  var members = Map<(Text, Text), List<Row>>()
  for row in rows { members.get_or_insert(id_and_title(row), []).push(row) }
  groups =
    members.map((name, own) => Group { id: name.0, title: name.1, total: total_of(own), rows: own })
  groups.sorted_by(group => least_agreement_first(group.total))
}

// The strictest moderator comes first.
fn leanings(rows: [Row]) -> List<Leaning> {
  var found = Map<Text, Leaning>()
  for row in rows {
    Tally { left_stricter, right_stricter, .. } = row.tally
    add_splits(edit found, row.pairing.left_id, row.left, left_stricter, right_stricter)
    add_splits(edit found, row.pairing.right_id, row.right, right_stricter, left_stricter)
  }

  found.values().sorted_by(leaning => -percent_stricter(leaning))
}

// Someone who has had no splits leans neither way.
fn percent_stricter(leaning: Leaning) -> Int {
  splits = leaning.stricter + leaning.gentler
  if splits == 0 { 50 } else { leaning.stricter * 100 / splits }
}

fn add_splits(edit found: Map<Text, Leaning>, id: Str, name: Str, stricter: Int, gentler: Int) {
  edit leaning = found.get_or_insert(id, Leaning { id, name })
  leaning.stricter += stricter
  leaning.gentler += gentler
}
