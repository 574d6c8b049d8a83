part of agreement

// Each case belongs to just one row, so any count of cases can be made a row at a time.
proof fn count_by_rows(
  rows: [Row],
  checks: [Case],
  share: fn(Row) -> Int,
  counts: fn(Case) -> Bool,
) {
  require are_rows_for(rows, checks)
  require every row in rows {
    share(row) == checks.count(case => belongs_to(case, row.pairing) and counts(case))
  }

  claim rows.sum(share) == checks.count(counts)

  prove every case in checks { rows.count(row => belongs_to(case, row.pairing)) == 1 }

  sum_by_rows_or_columns(
    rows,
    checks,
    (row, case) => Int(belongs_to(case, row.pairing) and counts(case)),
    share,
    case => Int(counts(case)),
  )
}

proof fn rows_add_up(rows: [Row], checks: [Case], total: Tally) {
  require are_rows_for(rows, checks) and is_sum(total, rows)
  claim is_total(total, checks)

  count_by_rows(rows, checks, row => row.tally.both_kept, case => came_out(case, :keep, :keep))
  count_by_rows(
    rows,
    checks,
    row => row.tally.both_removed,
    case => came_out(case, :remove, :remove),
  )
  count_by_rows(
    rows,
    checks,
    row => row.tally.left_stricter,
    case => came_out(case, :remove, :keep),
  )
  count_by_rows(
    rows,
    checks,
    row => row.tally.right_stricter,
    case => came_out(case, :keep, :remove),
  )
}
