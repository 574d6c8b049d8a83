// These break each rule about cases on purpose, since the mutations never do.
import server/private_rows { Private }
import server/saved_state
import ./cases { Stage, case_at, mo_and_nia, settlement, verdict, wording }
import ./state { HouseRule, State, post_by }

// Ann has two posts, and the first is the subject of `case`. If it's past its first of two
// verdicts, that was Mo's, to remove it.
fn state_with(case: Case) -> State {
  var db = State {}
  db.house_rules.insert("kind", HouseRule { wording })
  db.house_rules.insert("retired", HouseRule { wording, is_retired: true })
  for id in ["post", "reply"] { db.posts.insert(id, post_by("ann")) }
  db.cases.insert("case", case)
  if case.stage is :sealed(_) or case.double_check() is not none { seal(edit db, "mo") }
  db
}

fn seal(edit db: State, moderator_id: Str) {
  db.sealed_verdicts.put("case", Private(moderator_id, verdict(moderator_id, :remove)))
}

fn may_edit(user_id: Str, role: Role, case: Case, make_edit: fn(edit State)) -> Bool {
  before = state_with(case)
  var after = copy before, tx = saved_state.fake_tx(user_id, Moment.epoch(), role.rank())
  make_edit(edit after)
  saved_state.run_rules(before, after, edit tx)
  tx.broken_rule is none
}

fn may_move(user_id: Str, role: Role, from: Stage, to: Stage, number: Int = 3) -> Bool {
  may_edit(user_id, role, case_at(number, from), db => {
    db.cases.put("case", case_at(number, to))
    if to is :sealed(moderator_id) { seal(edit db, moderator_id) }
  })
}

fn may_open(case: Case) -> Bool {
  may_edit("bo", :member, case_at(1, :unreviewed), db => db.cases.insert("new", case))
}

test "a new case takes the next number, and has no verdict" {
  expect may_open(case_at(2, :unreviewed, "reply"))
  expect not may_open(case_at(4, :unreviewed, "reply"))
  expect not may_open(case_at(2, :decided(verdict("bo", :remove)), "reply"))
  expect not may_open(case_at(2, :unreviewed, "missing"))
  expect not may_open(case_at(2, :unreviewed, "reply", each("missing", "retired")))
}

test "a case keeps its number, its post and its rule" {
  third = case_at(3, :unreviewed)
  expect not may_edit("lee", :lead, third, db => db.cases.remove("case"))
  other = each(
    case_at(4, :unreviewed),
    case_at(3, :unreviewed, "reply"),
    case_at(3, :unreviewed, "post", "retired"),
  )
  expect not may_edit("lee", :lead, third, db => db.cases.put("case", other))
}

test "a verdict is never changed or taken back" {
  kept = Stage.decided(verdict("mo", :keep))
  expect not may_move("mo", :moderator, kept, :unreviewed, number: 1)
  expect not may_move("mo", :moderator, kept, :decided(verdict("mo", :remove)), number: 1)
  expect not may_move("nia", :moderator, :sealed("mo"), :compared(mo_and_nia(:keep, :keep)))
  expect not may_move(
    "lee",
    :lead,
    :compared(mo_and_nia(:remove, :keep)),
    :compared(mo_and_nia(:remove, :remove)),
  )
  expect not may_edit("mo", :moderator, case_at(3, :sealed("mo")), db => {
    db.sealed_verdicts.put("case", Private("mo", verdict("mo", :keep)))
  })
}

test "only a moderator judges a case, in their own name, and not on their own post" {
  expect may_move("mo", :moderator, :unreviewed, :sealed("mo"))
  expect not may_move("mo", each(:member, :lead), :unreviewed, :sealed("mo"))
  expect not may_move("nia", :moderator, :unreviewed, :sealed("mo"))
  expect not may_move("ann", :moderator, :unreviewed, :sealed("ann"))

  compared = Stage.compared(mo_and_nia(:remove, :keep))
  expect may_move("nia", :moderator, :sealed("mo"), compared)
  expect not may_move("mo", :moderator, :sealed("mo"), compared)
}

test "a split is settled once, by a lead who didn't judge it" {
  split = mo_and_nia(:remove, :keep)
  settled = Stage.settled(split, settlement("lee", :keep))
  expect may_move("lee", :lead, :compared(split), settled)
  expect not may_move("lee", :moderator, :compared(split), settled)
  expect not may_move("mo", :lead, :compared(split), :settled(split, settlement("mo", :keep)))
  expect not may_move("lee", :lead, settled, :settled(split, settlement("lee", :remove)))
  expect not may_move("lee", :lead, settled, :compared(split))
  expect may_move("lee", :lead, settled, :settled(split, settlement("lee", :keep, "Reworded.")))
}

test "a sealed case has a sealed verdict, from the same moderator" {
  third = case_at(3, :unreviewed)
  expect not may_edit("mo", :moderator, third, db => seal(edit db, "mo"))
  expect not may_edit(
    "mo",
    :moderator,
    third,
    db => db.cases.put("case", case_at(3, :sealed("mo"))),
  )
}
