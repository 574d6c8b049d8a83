// The figures for the chart.
part proofs/agreement

import server/backend { Now, Staff, User }
import ../share/tally { Tally }
import ./access
import ./account
import ./cases { Case }
import ./counting { Pairing, belongs_to, came_out, is_total }
import ./state { State }

pub type Period = all_time | last_90_days | last_30_days

// One rule and one pair of moderators.
pub data Row { pairing: Pairing, rule: Text, left: Text, right: Text, tally: Tally }

// The rows of one rule, or of one pair.
pub data Group { key id: Text, title: Text, total: Tally, rows: List<Row> }

// How many of a moderator's splits they were on each side of.
pub data Leaning { key id: Text, name: Text, stricter: Int = 0, gentler: Int = 0 }

// In each list of groups or rows, the one with the least agreement comes first.
pub data Report {
  total: Tally,
  by_rule: List<Group>,
  by_pair: List<Group>,
  leanings: List<Leaning>,
}

export query report(staff: Staff, db: State, now: Now, period: Period) -> Report {
  spec checks = checks_in(db, period, now)
  claim succeeds and is_total(result.total, checks)

  counted = access.compared_cases(db, staff, start_of(period, now))
  rows = rows_for(db, staff, counted)
  prove is_permutation(counted, checks)
  prove are_rows_for(rows, checks)
  total = total_of(rows)
  proof rows_add_up(rows, checks, total)
  Report {
    total,
    by_rule: grouped(rows, row => (row.pairing.rule_id, row.rule)),
    by_pair: grouped(
      rows,
      row => ("{row.pairing.left_id} {row.pairing.right_id}", "{row.left} and {row.right}"),
    ),
    leanings: leanings(rows),
  }
}

fn rows_for(db: State, staff: Staff, checks: [Case]) -> List<Row> {
  proved require every case in checks { case.double_check() is not none }
  claim are_rows_for(result, checks)
  claim every row in result { is_labeled(row, db) }

  titles =
    Map.of(access.house_rules(db, User.of_staff(staff)), ((id, rule)) => (id, rule.wording.title))
  tallies = counting.tallies(checks)
  var rows = tallies.map((pairing, counts) => Row {
    pairing,
    rule: titles.get(pairing.rule_id) else panic("a rule is never deleted"),
    left: account.name_of(db, pairing.left_id),
    right: account.name_of(db, pairing.right_id),
    tally: counts,
  })

  prove every i, row in rows { row.pairing == tallies.entry_list()[i].key }
  prove every pairing, _ in tallies { rows.any(row => row.pairing == pairing) }
  prove are_rows_for(rows, checks)
  rows.sort_by(row => least_agreement_first(row.tally))
  rows
}

fn start_of(period: Period, now: Moment) -> Moment {
  match period {
    :all_time => Moment.epoch()
    :last_90_days => now - 24h * 90
    :last_30_days => now - 24h * 30
  }
}

// Of two that agree equally often, the one with more cases says more.
fn least_agreement_first(counts: Tally) -> (Int, Int) {
  (counts.percent_agreed() else 100, -counts.total())
}

fn total_of(rows: [Row]) -> Tally {
  claim is_sum(result, rows)

  tally.sum(rows.map(row => row.tally))
}

fn grouped(rows: [Row], id_and_title: fn(Row) -> (Text, Text)) -> List<Group> {
  var members = Map<(Text, Text), List<Row>>()
  for row in rows { members.get_or_insert(id_and_title(row), []).push(row) }
  groups =
    members.map((name, own) => Group { id: name.0, title: name.1, total: total_of(own), rows: own })
  groups.sorted_by(group => least_agreement_first(group.total))
}

// The strictest moderator comes first.
fn leanings(rows: [Row]) -> List<Leaning> {
  var found = Map<Text, Leaning>()
  for row in rows {
    Tally { left_stricter, right_stricter, .. } = row.tally
    add_splits(edit found, row.pairing.left_id, row.left, left_stricter, right_stricter)
    add_splits(edit found, row.pairing.right_id, row.right, right_stricter, left_stricter)
  }

  found.values().sorted_by(leaning => -percent_stricter(leaning))
}

// Someone who has had no splits leans neither way.
fn percent_stricter(leaning: Leaning) -> Int {
  splits = leaning.stricter + leaning.gentler
  if splits == 0 { 50 } else { leaning.stricter * 100 / splits }
}

fn add_splits(edit found: Map<Text, Leaning>, id: Str, name: Str, stricter: Int, gentler: Int) {
  edit leaning = found.get_or_insert(id, Leaning { id, name })
  leaning.stricter += stricter
  leaning.gentler += gentler
}

// ## What's proved

// The double checks whose second verdict was given in the period.
spec fn checks_in(db: State, period: Period, now: Moment) -> [Case] {
  since = match period {
    :all_time => Moment.epoch()
    :last_90_days => now - 2160h
    :last_30_days => now - 720h
  }

  db.all_cases().filter(case => counting.was_compared_since(case, since))
}

// There's one row for each rule and pair in these double checks, and it has their counts.
spec fn are_rows_for(rows: [Row], checks: [Case]) -> Bool {
  rows.all_distinct(row => row.pairing)
    and checks.all(case => rows.any(row => belongs_to(case, row.pairing)))
    and rows.all(row => counting.is_right(row.tally, checks, row.pairing))
}

spec fn is_labeled(row: Row, db: State) -> Bool {
  db.house_rules.row(row.pairing.rule_id)?.wording.title == row.rule
    and (db.names.row(row.pairing.left_id) else "") == row.left
    and (db.names.row(row.pairing.right_id) else "") == row.right
}

spec fn is_sum(total: Tally, rows: [Row]) -> Bool {
  total.both_kept == rows.sum(row => row.tally.both_kept)
    and total.both_removed == rows.sum(row => row.tally.both_removed)
    and total.left_stricter == rows.sum(row => row.tally.left_stricter)
    and total.right_stricter == rows.sum(row => row.tally.right_stricter)
}
