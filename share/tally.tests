test "a percentage is rounded, but never to all or nothing" {
  expect Tally { both_kept: 1, both_removed: 1, left_stricter: 1 }.percent_agreed() == 67
  expect Tally { both_kept: 1, right_stricter: 7 }.percent_agreed() == 13
  expect Tally { both_kept: 999, left_stricter: 1 }.percent_agreed() == 99
  expect Tally { both_kept: 1, left_stricter: 999 }.percent_agreed() == 1
}
