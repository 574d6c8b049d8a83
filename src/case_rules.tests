// These break each rule about cases on purpose, since the mutations never do. Each names the rule
// that has to refuse the change, so that one rule can't cover for a slip in another.
import server/private_rows { Private }
import ./cases { Choice, DoubleCheck, Stage }
import ./samples {
  appealed, case_at, decision, editing, mo_and_nia, post_by, settlement, verdict, wording,
}
import ./state { HouseRule, State }

// Ann has two posts, and the first is the subject of `case`. If it's past its first of two
// verdicts, that was Mo's, to remove it.
fn state_with(case: Case) -> State {
  var db = State {}
  for id in ["kind", "spam"] { db.house_rules.insert(id, HouseRule { wording }) }
  db.house_rules.insert("retired", HouseRule { wording, is_retired: true })
  for id in ["post", "reply"] { db.posts.insert(id, post_by("ann")) }
  db.cases.insert("case", case)
  if case.stage is :sealed(_) or case.double_check() is not none { seal(edit db, "mo") }
  db
}

fn seal(edit db: State, moderator_id: Str) {
  db.sealed_verdicts.put("case", Private(moderator_id, verdict(moderator_id, :remove)))
}

fn moving(user_id: Str, role: Role, from: Stage, to: Stage, number: Int = 3) -> Text? {
  editing(user_id, role, state_with(case_at(number, from)), db => {
    db.cases.put("case", case_at(number, to))
    if to is :sealed(moderator_id) { seal(edit db, moderator_id) }
  })
}

fn opening(case: Case) -> Text? {
  editing("bo", :member, state_with(case_at(1, :unreviewed)), db => db.cases.insert("new", case))
}

test "a new case takes the next number, and has no verdict" {
  rule = "a new case takes the next number, and has no verdict"
  expect opening(case_at(2, :unreviewed, "reply")) is none
  expect opening(case_at(4, :unreviewed, "reply")) == rule
  expect opening(case_at(2, :decided(verdict("bo", :remove)), "reply")) == rule
  expect opening(case_at(2, :unreviewed, "missing")) == rule
  expect opening(case_at(2, :unreviewed, "reply", each("missing", "retired"))) == rule
}

test "a post has at most one case under each rule" {
  expect opening(case_at(2, :unreviewed, "post", "spam")) is none
  expect opening(case_at(2, :unreviewed)) == "a post has at most one case under each rule"
}

test "a case keeps its number, its post and its rule" {
  rule = "a case keeps its number, its post and its rule"
  before = state_with(case_at(3, :unreviewed))
  expect editing("lee", :lead, before, db => db.cases.remove("case")) == rule
  other = each(
    case_at(4, :unreviewed),
    case_at(3, :unreviewed, "reply"),
    case_at(3, :unreviewed, "post", "retired"),
  )
  expect editing("lee", :lead, before, db => db.cases.put("case", other)) == rule
}

test "a verdict is never changed or taken back" {
  rule = "a verdict is never changed or taken back"
  kept = Stage.decided(verdict("mo", :keep))
  expect moving("mo", :moderator, kept, :unreviewed, number: 1) == rule
  expect moving("mo", :moderator, kept, :decided(verdict("mo", :remove)), number: 1) == rule
  expect moving("nia", :moderator, :sealed("mo"), :compared(mo_and_nia(:keep, :keep))) == rule
  split = Stage.compared(mo_and_nia(:remove, :keep))
  expect moving("lee", :lead, split, :compared(mo_and_nia(:remove, :remove))) == rule
  resealing = editing("mo", :moderator, state_with(case_at(3, :sealed("mo"))), db => {
    db.sealed_verdicts.put("case", Private("mo", verdict("mo", :keep)))
  })

  expect resealing == rule
}

test "a remark is never added later, changed or taken back" {
  rule = "a verdict is never changed or taken back"
  plain = verdict("mo", :remove)
  (said, other) = (Verdict { ..plain, remark: "Rude." }, Verdict { ..plain, remark: "Fine." })
  (was, now) = each((plain, said), (said, other), (said, plain))
  expect moving("mo", :moderator, :decided(was), :decided(now), number: 1) == rule

  var sealed = state_with(case_at(3, :sealed("mo")))
  sealed.sealed_verdicts.put("case", Private("mo", was))
  expect editing("mo", :moderator, sealed, db => db.sealed_verdicts.put("case", Private("mo", now)))
    == rule

  changed = DoubleCheck { first: now, second: verdict("nia", :keep) }
  expect editing(
    "nia",
    :moderator,
    sealed,
    db => db.cases.put("case", case_at(3, :compared(changed))),
  ) == rule
  split = Stage.compared(DoubleCheck { ..changed, first: was })
  expect moving("lee", :lead, split, :settled(changed, settlement("lee", :keep))) == rule
}

test "only a moderator judges a case, in their own name, and not on their own post" {
  rule = "only a moderator judges a case, once, and not on their own post"
  expect moving("mo", :moderator, :unreviewed, :sealed("mo")) is none
  expect moving("mo", each(:member, :lead), :unreviewed, :sealed("mo")) == rule
  expect moving("nia", :moderator, :unreviewed, :sealed("mo")) == rule
  expect moving("ann", :moderator, :unreviewed, :sealed("ann")) == rule

  kept = Stage.decided(verdict("mo", :keep))
  expect moving("mo", :moderator, :unreviewed, kept, number: 1) is none
  expect moving("nia", :moderator, :unreviewed, kept, number: 1) == rule

  compared = Stage.compared(mo_and_nia(:remove, :keep))
  expect moving("nia", :moderator, :sealed("mo"), compared) is none
  expect moving("mo", :moderator, :sealed("mo"), compared) == rule
  expect moving("oz", :moderator, :sealed("mo"), compared) == rule
  expect moving("nia", :moderator, :unreviewed, compared) == rule
}

test "a split is settled once, by a lead who didn't judge it" {
  rule = "a split is settled once, by a lead who didn't judge it"
  split = mo_and_nia(:remove, :keep)
  settled = Stage.settled(split, settlement("lee", :keep))
  expect moving("lee", :lead, :compared(split), settled) is none
  expect moving("lee", :moderator, :compared(split), settled) == rule
  expect moving("lou", :lead, :compared(split), settled) == rule
  expect moving("mo", :lead, :compared(split), :settled(split, settlement("mo", :keep))) == rule
  expect moving("lee", :lead, settled, :settled(split, settlement("lee", :remove))) == rule
  expect moving("lee", :lead, settled, :compared(split)) == rule

  reworded = Stage.settled(split, settlement("lee", :keep, "Reworded."))
  expect moving("lee", :lead, settled, reworded) is none
  expect moving("mo", :moderator, settled, reworded) == rule
}

// Mo gave its only verdict this long ago.
fn decided_case(choice: Choice, age: Duration = 0s) -> Case {
  case_at(1, :decided(Verdict { ..verdict("mo", choice), given_at: Moment.epoch() - age }))
}

fn changing(user_id: Str, role: Role, was: Case, now: Case) -> Text? {
  editing(user_id, role, state_with(was), db => db.cases.put("case", now))
}

fn appealing(user_id: Str, before: State) -> Text? {
  case = before.cases.get("case") else panic("state_with adds it")
  editing(user_id, :member, before, db => db.cases.put("case", appealed(case)))
}

test "a case is appealed once, by someone who may" {
  rule = "a case is appealed once, by someone who may"
  (removed, kept) = (decided_case(:remove), decided_case(:keep))
  expect appealing("ann", state_with(decided_case(:remove, 720h - 1ms))) is none
  expect appealing("ann", state_with(decided_case(:remove, 720h))) == rule
  expect appealing("bo", state_with(removed)) == rule
  expect appealing("bo", state_with(decided_case(:keep, 9000h))) is none
  expect appealing("ann", state_with(kept)) == rule

  retired = HouseRule { wording, is_retired: true }
  for (case, user_id) in [(removed, "ann"), (kept, "bo")] {
    broken: Text? = if case == kept { rule } else { none }
    var under_retired_rule = state_with(case), hidden = state_with(case)
    under_retired_rule.house_rules.put("kind", retired)
    hidden.cases.insert("other", case_at(2, :decided(verdict("mo", :remove)), "post", "spam"))
    expect appealing(user_id, under_retired_rule) == broken
    expect appealing(user_id, hidden) == broken
  }

  backdated = Case { ..removed, appeal: Appeal { made_at: Moment.epoch() - 1ms } }
  expect changing("ann", :member, removed, backdated) == rule
  expect changing("ann", :member, backdated, appealed(removed)) == rule
  expect changing("lee", :lead, appealed(removed), removed) == rule
  expect changing("lee", :lead, kept, appealed(kept, decision("lee", :overturn))) == rule
  expect changing("mo", :moderator, case_at(1, :unreviewed), appealed(kept)) == rule
}

test "an appeal is decided once, by a lead who neither judged the case nor wrote the post" {
  rule = "an appeal is decided once, by a lead who neither judged the case nor wrote the post"
  case = each(decided_case(:keep), case_at(3, :compared(mo_and_nia(:remove, :remove))))
  (waiting, overturned) = (appealed(case), appealed(case, decision("lee", :overturn)))
  expect changing("lee", :lead, waiting, overturned) is none
  expect changing("lee", :moderator, waiting, overturned) == rule
  expect changing("lou", :lead, waiting, overturned) == rule
  for barred in ["ann"] + case.verdicts().map(it => it.moderator_id) {
    expect changing(barred, :lead, waiting, appealed(case, decision(barred, :uphold))) == rule
  }

  expect changing("lee", :lead, overturned, appealed(case, decision("lee", :uphold))) == rule
  expect changing("lee", :lead, overturned, waiting) == rule

  reworded = appealed(case, decision("lee", :overturn, "Reworded."))
  expect changing("lou", :lead, overturned, reworded) is none
  expect changing("mo", :moderator, overturned, reworded) == rule
}

test "whoever seals a case saves its verdict, as their own and in their own name" {
  rule = "whoever seals a case saves its verdict, as their own and in their own name"
  (before, sealed) = (state_with(case_at(3, :unreviewed)), case_at(3, :sealed("mo")))
  expect editing("mo", :moderator, before, db => seal(edit db, "mo")) == rule
  expect editing("mo", :moderator, before, db => db.cases.put("case", sealed)) == rule

  (owner, named) = each(("mo", "nia"), ("nia", "mo"), ("nia", "nia"))
  forging = editing("mo", :moderator, before, db => {
    db.cases.put("case", sealed)
    db.sealed_verdicts.put("case", Private(owner, verdict(named, :remove)))
  })

  expect forging == rule
}

// No change can leave such a row, so this stands for one that another release saved.
test "a sealed case has a sealed verdict, from the same moderator" {
  var before = state_with(case_at(3, :sealed("oz")))
  before.sealed_verdicts.put("case", Private("oz", verdict("mo", :remove)))
  compared = case_at(3, :compared(mo_and_nia(:remove, :keep)))
  expect editing("nia", :moderator, before, db => db.cases.put("case", compared))
    == "a sealed case has a sealed verdict, from the same moderator"
}
