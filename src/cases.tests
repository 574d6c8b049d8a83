import ./samples { appealed, case_at, decision, mo_and_nia, settlement, verdict }

test "the third, sixth and ninth cases are double-checked" {
  expect [1, 2, 3, 4, 5, 6, 7, 8, 9, 10].filter(is_double_checked) == [3, 6, 9]
}

test "a case can't skip its double check, get one out of turn, or be settled without a split" {
  expect not is_on_path(3, :decided(verdict("mo", :keep)))
  expect not is_on_path(4, :sealed("mo"))
  expect not is_on_path(3, :settled(mo_and_nia(:keep, :keep), settlement("lee", :remove)))
}

test "each stage has the right outcome" {
  split = mo_and_nia(:remove, :keep)
  expect case_at(1, :unreviewed).outcome() is none
  expect case_at(1, :decided(verdict("mo", :remove))).outcome() == :remove
  expect case_at(3, :sealed("mo")).outcome() is none
  expect case_at(3, :compared(mo_and_nia(:keep, :keep))).outcome() == :keep
  expect case_at(3, :compared(split)).outcome() is none
  expect case_at(3, :settled(split, settlement("lee", :keep))).outcome() == :keep
}

test "an outcome stands while its appeal waits or is upheld, and is reversed if it's overturned" {
  (said, other) = each((Choice.keep, Choice.remove), (Choice.remove, Choice.keep))
  case =
    each(case_at(1, :decided(verdict("mo", said))), case_at(3, :compared(mo_and_nia(said, said))))

  expect appealed(case).outcome() == said
  expect appealed(case, decision("lee", :uphold)).outcome() == said
  expect appealed(case, decision("lee", :overturn)).outcome() == other
}

test "the 30 days for an appeal run from a double check's second verdict" {
  second = Verdict { ..verdict("nia", :remove), given_at: Moment.epoch() + 5h }
  case = case_at(3, :compared(DoubleCheck { first: verdict("mo", :remove), second }))
  expect case.appeal_deadline() == Moment.epoch() + 725h
}
