// The figures for the chart.
part proofs/agreement

import server/backend { Now, Staff, User }
import ../share/tally { Tally }
import ./access
import ./cases { Case }
import ./counting { Pairing, belongs_to, came_out, is_total }
import ./labels
import ./state { State }

pub type Period = all_time | last_90_days | last_30_days

// One rule and one pair of moderators.
pub data Row { pairing: Pairing, rule: Text, left: Text, right: Text, tally: Tally }

// The rows of one rule, or of one pair.
pub data Group { key id: Text, title: Text, total: Tally, rows: List<Row> }

// How many of a moderator's splits they were on each side of.
pub data Leaning { key id: Text, name: Text, stricter: Int = 0, gentler: Int = 0 }

// In each list of groups or rows, the one with the least agreement comes first.
pub data Report {
  total: Tally,
  by_rule: List<Group>,
  by_pair: List<Group>,
  leanings: List<Leaning>,
}

export query report(staff: Staff, db: State, now: Now, period: Period) -> Report {
  spec checks = checks_in(db, period, now)
  claim succeeds and is_total(result.total, checks)
  claim succeeds and are_groups_for(result.by_rule, :rule, checks)
  claim succeeds and are_groups_for(result.by_pair, :pair, checks)
  claim succeeds and are_leanings_for(result.leanings, checks, db)
  claim succeeds and every group in result.by_rule + result.by_pair {
    group.rows.all(row => is_labeled(row, db))
  }

  claim succeeds
    and every group in result.by_rule { db.house_rules.row(group.id)?.wording.title == group.title }

  counted = compared_cases(db, start_of(period, now))
  rows = rows_for(db, staff, counted)
  prove is_permutation(counted, checks)
  prove are_rows_for(rows, checks)
  total = total_of(rows)
  proof rows_add_up(rows, checks, total)
  (by_rule, by_pair) = (grouped(rows, :rule), grouped(rows, :pair))
  proof groups_add_up(by_rule, :rule, rows, checks)
  proof groups_add_up(by_pair, :pair, rows, checks)
  leanings = leanings_of(rows)
  proof leanings_add_up(leanings, rows, checks, db)
  Report { total, by_rule, by_pair, leanings }
}

// The double checks whose second verdict was given at `since` or later.
fn compared_cases(db: State, since: Moment) -> List<Case> {
  claim is_permutation(
    result,
    db.all_cases().filter(case => counting.was_compared_since(case, since)),
  )

  // A proof doesn't know that an index gives each case only once, but a Map can't have one twice.
  found = db.cases.all_by(it => it.compared).from(since).to_map()
  prove every _, case in found { counting.was_compared_since(case, since) }
  proof state.has_each_once(db, found, case => counting.was_compared_since(case, since))
  found.values()
}

fn rows_for(db: State, staff: Staff, checks: [Case]) -> List<Row> {
  proved require every case in checks { case.double_check() is not none }
  claim are_rows_for(result, checks)
  claim every row in result { is_labeled(row, db) }

  titles =
    Map.of(access.house_rules(db, User.of_staff(staff)), ((id, rule)) => (id, rule.wording.title))
  prove every id, title in titles { db.house_rules.row(id)?.wording.title == title }
  tallies = counting.tallies(checks)
  var rows = tallies.map((pairing, counts) => Row {
    pairing,
    rule: titles.get(pairing.rule_id) else panic("a rule is never deleted"),
    left: labels.label_of(db, pairing.left_id),
    right: labels.label_of(db, pairing.right_id),
    tally: counts,
  })

  prove every i, row in rows { row.pairing == tallies.entry_list()[i].key }
  prove every pairing, _ in tallies { rows.any(row => row.pairing == pairing) }
  prove are_rows_for(rows, checks)
  prove every row in rows { is_labeled(row, db) }
  rows.sort_by(row => least_agreement_first(row.tally))
  rows
}

pub fn start_of(period: Period, now: Moment) -> Moment {
  match period {
    :all_time => Moment.epoch()
    :last_90_days => now - 24h * 90
    :last_30_days => now - 24h * 30
  }
}

// Of two that agree equally often, the one with more cases says more.
fn least_agreement_first(counts: Tally) -> (Int, Int) {
  (counts.percent_agreed() else 100, -counts.total())
}

fn total_of(rows: [Row]) -> Tally {
  claim is_sum(result, rows)

  tally.sum(rows.map(row => row.tally))
}

type Grouping = rule | pair

// Rows go in the same group if this is the same for them.
table group_key(grouping: Grouping, pairing: Pairing) -> (Text, Text) {
  :rule | _ => (pairing.rule_id, "")
  :pair | _ => (pairing.left_id, pairing.right_id)
}

table id_and_title(grouping: Grouping, row: Row) -> (Text, Text) {
  :rule | _ => (row.pairing.rule_id, row.rule)
  :pair | _ => ("{row.pairing.left_id} {row.pairing.right_id}", "{row.left} and {row.right}")
}

fn grouped(rows: [Row], grouping: Grouping) -> List<Group> {
  claim are_groups_of(result, grouping, rows)

  members = rows.group_by(row => group_key(grouping, row.pairing))
  groups = members.map((_, own) => {
    (id, title) = id_and_title(grouping, own[0])
    Group { id, title, total: total_of(own), rows: own }
  })

  prove every i, group in groups { key_of(group, grouping) == members.entry_list()[i].key }
  prove every name, _ in members { groups.any(group => key_of(group, grouping) == name) }
  prove are_groups_of(groups, grouping, rows)
  groups.sorted_by(group => least_agreement_first(group.total))
}

// The strictest moderator comes first.
fn leanings_of(rows: [Row]) -> List<Leaning> {
  claim are_leanings_of(result, rows)

  var found = Map<Text, Leaning>()
  for at, row in rows {
    invariant every done in rows[..at] {
      found.has(done.pairing.left_id) and found.has(done.pairing.right_id)
    }

    invariant every id, leaning in found { leaning.id == id and is_named_in(leaning, rows) }
    invariant every id: Text {
      (found.get(id)?.stricter else 0) == rows[..at].sum(it => times_stricter(it, id))
        and (found.get(id)?.gentler else 0) == rows[..at].sum(it => times_gentler(it, id))
    }

    Tally { left_stricter, right_stricter, .. } = row.tally
    add_splits(edit found, row.pairing.left_id, row.left, left_stricter, right_stricter)
    add_splits(edit found, row.pairing.right_id, row.right, right_stricter, left_stricter)
  }

  found.values().sorted_by(leaning => -percent_stricter(leaning))
}

// Someone who has had no splits leans neither way.
fn percent_stricter(leaning: Leaning) -> Int {
  splits = leaning.stricter + leaning.gentler
  if splits == 0 { 50 } else { leaning.stricter * 100 / splits }
}

fn add_splits(edit found: Map<Text, Leaning>, id: Str, name: Str, stricter: Int, gentler: Int) {
  edit leaning = found.get_or_insert(id, Leaning { id, name })
  leaning.stricter += stricter
  leaning.gentler += gentler
}

// ## What's proved

// The double checks whose second verdict was given in the period.
spec fn checks_in(db: State, period: Period, now: Moment) -> [Case] {
  since = match period {
    :all_time => Moment.epoch()
    :last_90_days => now - 2160h
    :last_30_days => now - 720h
  }

  db.all_cases().filter(case => counting.was_compared_since(case, since))
}

// There's one row for each rule and pair in these double checks, and it has their counts.
spec fn are_rows_for(rows: [Row], checks: [Case]) -> Bool {
  rows.all_distinct(row => row.pairing)
    and checks.all(case => rows.any(row => belongs_to(case, row.pairing)))
    and rows.all(row => counting.is_right(row.tally, checks, row.pairing))
}

// Each double check is in just one group, and a group's rows and total count just its own.
spec fn are_groups_for(groups: [Group], grouping: Grouping, checks: [Case]) -> Bool {
  checks.all(case => groups.count(group => is_in(case, group, grouping)) == 1)
    and groups.all(group => {
      own = checks.filter(case => is_in(case, group, grouping))
      are_rows_for(group.rows, own) and is_total(group.total, own)
    })
}

spec fn is_in(case: Case, group: Group, grouping: Grouping) -> Bool {
  match grouping {
    :rule => case.subject.rule_id == group.id
    :pair => group.rows.first()?.pairing is some(pairing)
      and counting.is_between(case, pairing.left_id, pairing.right_id)
  }
}

// Everyone who took part is listed once, by name, with the splits that they were on each side of.
spec fn are_leanings_for(leanings: [Leaning], checks: [Case], db: State) -> Bool {
  leanings.all_distinct(it => it.id)
    and every id: Text {
      if checks.any(case => counting.took_part(case, id)) { leanings.any(it => it.id == id) }
    }
    and leanings.all(it => {
      it.name == labels.label_of(db, it.id)
        and it.stricter == checks.count(case => counting.alone_said(case, it.id, :remove))
        and it.gentler == checks.count(case => counting.alone_said(case, it.id, :keep))
    })
}

spec fn is_labeled(row: Row, db: State) -> Bool {
  db.house_rules.row(row.pairing.rule_id)?.wording.title == row.rule
    and labels.label_of(db, row.pairing.left_id) == row.left
    and labels.label_of(db, row.pairing.right_id) == row.right
}

// ## What each helper does with the rows
// proofs/agreement.stet gets from these to the claims above, which are about the cases.

spec fn are_groups_of(groups: [Group], grouping: Grouping, rows: [Row]) -> Bool {
  groups.all_distinct(group => key_of(group, grouping))
    and rows.all(
      row => groups.any(group => key_of(group, grouping) == group_key(grouping, row.pairing))
    )
    and groups.all(group => is_group_of(group, grouping, rows))
}

spec fn is_group_of(group: Group, grouping: Grouping, rows: [Row]) -> Bool {
  group.rows.first() is some(first)
    and (group.id, group.title) == id_and_title(grouping, first)
    and identical(
      group.rows,
      rows.filter(row => group_key(grouping, row.pairing) == group_key(grouping, first.pairing)),
    )
    and is_sum(group.total, group.rows)
}

spec fn key_of(group: Group, grouping: Grouping) -> (Text, Text)? {
  group_key(grouping, (try group.rows.first()).pairing)
}

spec fn are_leanings_of(leanings: [Leaning], rows: [Row]) -> Bool {
  leanings.all_distinct(it => it.id)
    and rows.all(row => leanings.any(it => it.id == row.pairing.left_id))
    and rows.all(row => leanings.any(it => it.id == row.pairing.right_id))
    and leanings.all(it => {
      is_named_in(it, rows)
        and it.stricter == rows.sum(row => times_stricter(row, it.id))
        and it.gentler == rows.sum(row => times_gentler(row, it.id))
    })
}

spec fn is_named_in(leaning: Leaning, rows: [Row]) -> Bool {
  rows.any(row => {
    (leaning.id == row.pairing.left_id and leaning.name == row.left)
      or (leaning.id == row.pairing.right_id and leaning.name == row.right)
  })
}

spec fn times_stricter(row: Row, id: Str) -> Int {
  (if id == row.pairing.left_id { row.tally.left_stricter } else { 0 })
    + (if id == row.pairing.right_id { row.tally.right_stricter } else { 0 })
}

spec fn times_gentler(row: Row, id: Str) -> Int {
  (if id == row.pairing.left_id { row.tally.right_stricter } else { 0 })
    + (if id == row.pairing.right_id { row.tally.left_stricter } else { 0 })
}

spec fn is_sum(total: Tally, rows: [Row]) -> Bool {
  total.both_kept == rows.sum(row => row.tally.both_kept)
    and total.both_removed == rows.sum(row => row.tally.both_removed)
    and total.left_stricter == rows.sum(row => row.tally.left_stricter)
    and total.right_stricter == rows.sum(row => row.tally.right_stricter)
}
