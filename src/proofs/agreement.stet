// Shows that adding up rows gives the same figures as counting their cases.
part of agreement

// Each case belongs to just one row, so any count of cases can be made a row at a time.
proof fn count_by_rows(
  rows: [Row],
  checks: [Case],
  share: fn(Row) -> Int,
  counts: fn(Case) -> Bool,
) {
  require are_rows_for(rows, checks)
  require every row in rows {
    share(row) == checks.count(case => belongs_to(case, row.pairing) and counts(case))
  }

  claim rows.sum(share) == checks.count(counts)

  prove every case in checks { rows.count(row => belongs_to(case, row.pairing)) == 1 }

  sum_by_rows_or_columns(
    rows,
    checks,
    (row, case) => Int(belongs_to(case, row.pairing) and counts(case)),
    share,
    case => Int(counts(case)),
  )
}

proof fn rows_add_up(rows: [Row], checks: [Case], total: Tally) {
  require are_rows_for(rows, checks) and is_sum(total, rows)
  claim is_total(total, checks)

  count_by_rows(rows, checks, row => row.tally.both_kept, case => came_out(case, :keep, :keep))
  count_by_rows(
    rows,
    checks,
    row => row.tally.both_removed,
    case => came_out(case, :remove, :remove),
  )
  count_by_rows(
    rows,
    checks,
    row => row.tally.left_stricter,
    case => came_out(case, :remove, :keep),
  )
  count_by_rows(
    rows,
    checks,
    row => row.tally.right_stricter,
    case => came_out(case, :keep, :remove),
  )
}

proof fn other_cases_add_nothing(row: Row, checks: [Case], keeps: fn(Case) -> Bool) {
  require every case in checks {
    if belongs_to(case, row.pairing) { keeps(case) }
  }

  require counting.is_right(row.tally, checks, row.pairing)
  claim counting.is_right(row.tally, checks.filter(keeps), row.pairing)

  prove every left: cases.Choice {
    every right: cases.Choice {
      checks.filter(keeps).count(case => counting.said(case, row.pairing, left, right))
        == checks.count(case => counting.said(case, row.pairing, left, right))
    }
  }
}

proof fn group_adds_up(group: Group, grouping: Grouping, rows: [Row], checks: [Case]) {
  require are_rows_for(rows, checks) and is_group_of(group, grouping, rows)

  spec own = checks.filter(case => is_in(case, group, grouping))
  claim are_rows_for(group.rows, own) and is_total(group.total, own)

  prove every row in rows {
    every case in checks {
      if belongs_to(case, row.pairing) {
        is_in(case, group, grouping)
          == (key_of(group, grouping) == group_key(grouping, row.pairing))
      }
    }
  }

  prove group.rows.all_distinct(row => row.pairing)
  prove every case in own { group.rows.any(row => belongs_to(case, row.pairing)) }
  prove every row in group.rows { counting.is_right(row.tally, own, row.pairing) } by {
    other_cases_add_nothing(row, checks, case => is_in(case, group, grouping))
  }

  rows_add_up(group.rows, own, group.total)
}

proof fn groups_add_up(groups: [Group], grouping: Grouping, rows: [Row], checks: [Case]) {
  require are_rows_for(rows, checks) and are_groups_of(groups, grouping, rows)
  claim are_groups_for(groups, grouping, checks)

  prove every case in checks { groups.count(group => is_in(case, group, grouping)) == 1 } by {
    if rows.first_where(row => belongs_to(case, row.pairing)) is some(row) {
      prove every group in groups {
        is_in(case, group, grouping)
          == (key_of(group, grouping) == group_key(grouping, row.pairing))
      }
    }
  }

  prove every group in groups {
    own = checks.filter(case => is_in(case, group, grouping))
    are_rows_for(group.rows, own) and is_total(group.total, own)
  } by {
    group_adds_up(group, grouping, rows, checks)
  }
}

proof fn splits_add_up(id: Text, rows: [Row], checks: [Case]) {
  require are_rows_for(rows, checks)
  claim rows.sum(row => times_stricter(row, id))
    == checks.count(case => counting.alone_said(case, id, :remove))
  claim rows.sum(row => times_gentler(row, id))
    == checks.count(case => counting.alone_said(case, id, :keep))

  count_by_rows(
    rows,
    checks,
    row => times_stricter(row, id),
    case => counting.alone_said(case, id, :remove),
  )
  count_by_rows(
    rows,
    checks,
    row => times_gentler(row, id),
    case => counting.alone_said(case, id, :keep),
  )
}

proof fn leanings_add_up(leanings: [Leaning], rows: [Row], checks: [Case], db: State) {
  require are_rows_for(rows, checks) and are_leanings_of(leanings, rows)
  require every row in rows { is_labeled(row, db) }
  claim are_leanings_for(leanings, checks, db)

  prove every leaning in leanings {
    leaning.stricter == checks.count(case => counting.alone_said(case, leaning.id, :remove))
      and leaning.gentler == checks.count(case => counting.alone_said(case, leaning.id, :keep))
  } by {
    splits_add_up(leaning.id, rows, checks)
  }
}
