part of state

// A Map with just the wanted cases, under their ids, has each of them once.
pub proof fn has_each_once(db: State, found: Map<Text, Case>, is_wanted: fn(Case) -> Bool) {
  require every id, case in found { identical(db.cases.row(id), some(case)) and is_wanted(case) }
  require every id: Text {
    if db.cases.row(id) is some(case) and is_wanted(case) { found.has(id) }
  }

  claim is_permutation(found.values(), db.all_cases().filter(is_wanted))

  rows = found.entry_list().map(it => (it.key, it.value))
  wanted = db.cases.entries().filter(it => is_wanted(it.1))
  prove rows.all_distinct(it => it.0) and wanted.all_distinct(it => it.0)
  prove every row in rows { wanted.has(row) and rows.count_of(row) == 1 }
  prove every row in wanted { rows.has(row) and wanted.count_of(row) == 1 }
  prove is_permutation(rows, wanted)
  permutation_map(rows, wanted, it => it.1)
  prove identical(rows.map(it => it.1), found.values())
  prove identical(wanted.map(it => it.1), db.all_cases().filter(is_wanted))
}
