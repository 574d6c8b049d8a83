// How some double checks came out, between two moderators who are drawn on the left and the right.
// In a split, the stricter one is whoever said to remove the post.
pub data Tally {
  both_kept: Size = 0,
  both_removed: Size = 0,
  left_stricter: Size = 0,
  right_stricter: Size = 0,
}

pub fn Tally.agreed(self) -> Int { Int(@both_kept) + @both_removed }
pub fn Tally.splits(self) -> Int { Int(@left_stricter) + @right_stricter }
pub fn Tally.total(self) -> Int { @agreed() + @splits() }

// To the nearest whole number, except that rounding never hides a split or an agreement.
pub fn Tally.percent_agreed(self) -> Int? {
  claim (result is none) == (@total() == 0)
  claim if result is some(percent) {
    0 <= percent <= 100
      and (percent == 100) == (@splits() == 0)
      and (percent == 0) == (@agreed() == 0)
  }

  // It's less than one point out. This reads the counts itself, so it checks the sums above too.
  spec same = Int(@both_kept) + @both_removed
  spec all = same + @left_stricter + @right_stricter
  claim if result is some(percent) { (percent * all - 100 * same).abs() < all }

  if @total() == 0 { return none }
  if @splits() == 0 { return 100 }
  if @agreed() == 0 { return 0 }
  ((@agreed() * 100 + @total() / 2) / @total()).clamp(1, 99)
}

pub fn sum(tallies: [Tally]) -> Tally {
  Tally {
    both_kept: tallies.sum(it => it.both_kept),
    both_removed: tallies.sum(it => it.both_removed),
    left_stricter: tallies.sum(it => it.left_stricter),
    right_stricter: tallies.sum(it => it.right_stricter),
  }
}
