// Counts agreement, for each rule and each pair of moderators.
import ../share/tally { Tally }
import ./cases { Case, Choice, Settlement, Stage, Verdict }

// The moderator with the lower id is on the left, so it doesn't matter who answered first.
pub data Pairing { rule_id: Text, left_id: Text, right_id: Text }

// All that a double check adds to the count.
data Comparison { pairing: Pairing, left: Choice, right: Choice }

fn comparison(case: Case) -> Comparison? {
  both = try case.double_check()
  is_in_order = both.first.moderator_id < both.second.moderator_id
  (left, right) = if is_in_order { (both.first, both.second) } else { (both.second, both.first) }
  pairing = Pairing {
    rule_id: case.subject.rule_id,
    left_id: left.moderator_id,
    right_id: right.moderator_id,
  }

  Comparison { pairing, left: left.choice, right: right.choice }
}

pub fn tallies(all_cases: [Case]) -> Map<Pairing, Tally> {
  claim every pairing: Pairing {
    is_right(result.get(pairing) else Tally {}, all_cases, pairing)
  }

  claim every case in all_cases {
    case.double_check() is none or any pairing, _ in result { belongs_to(case, pairing) }
  }

  var found = Map<Pairing, Tally>()
  for at, case in all_cases {
    invariant every pairing: Pairing {
      is_right(found.get(pairing) else Tally {}, all_cases[..at], pairing)
    }

    invariant every done in all_cases[..at] {
      if comparison(done) is some(it) { found.has(it.pairing) }
    }

    compared = comparison(case) else continue
    edit counts = found.get_or_insert(compared.pairing, Tally {})
    match (compared.left, compared.right) {
      (:keep, :keep) => counts.both_kept += 1
      (:remove, :remove) => counts.both_removed += 1
      (:remove, :keep) => counts.left_stricter += 1
      (:keep, :remove) => counts.right_stricter += 1
    }
  }

  found
}

// ## What's proved

pub spec fn is_right(counts: Tally, all_cases: [Case], pairing: Pairing) -> Bool {
  counts.both_kept == all_cases.count(case => said(case, pairing, :keep, :keep))
    and counts.both_removed == all_cases.count(case => said(case, pairing, :remove, :remove))
    and counts.left_stricter == all_cases.count(case => said(case, pairing, :remove, :keep))
    and counts.right_stricter == all_cases.count(case => said(case, pairing, :keep, :remove))
}

// Whether these were the pair's original verdicts on a case under their rule, in either order.
pub spec fn said(case: Case, pairing: Pairing, left: Choice, right: Choice) -> Bool {
  Pairing { rule_id, left_id, right_id } = pairing
  case.subject.rule_id == rule_id
    and left_id < right_id
    and gave(case, left_id, left)
    and gave(case, right_id, right)
}

pub spec fn gave(case: Case, moderator_id: Str, choice: Choice) -> Bool {
  match case.stage {
    :compared(both) | :settled(both, _) => (both.first.moderator_id == moderator_id
        and both.first.choice == choice)
      or (both.second.moderator_id == moderator_id and both.second.choice == choice)
    else => false
  }
}

pub spec fn took_part(case: Case, moderator_id: Str) -> Bool {
  gave(case, moderator_id, :keep) or gave(case, moderator_id, :remove)
}

// Whether this moderator said `choice`, and the other one didn't.
pub spec fn alone_said(case: Case, moderator_id: Str, choice: Choice) -> Bool {
  gave(case, moderator_id, choice) and not came_out(case, choice, choice)
}

pub spec fn is_between(case: Case, left_id: Str, right_id: Str) -> Bool {
  left_id < right_id and took_part(case, left_id) and took_part(case, right_id)
}

pub spec fn belongs_to(case: Case, pairing: Pairing) -> Bool {
  case.subject.rule_id == pairing.rule_id and is_between(case, pairing.left_id, pairing.right_id)
}

// Whether the moderator with the lower id said `left`, and the other said `right`.
pub spec fn came_out(case: Case, left: Choice, right: Choice) -> Bool {
  match case.stage {
    :compared(both) | :settled(both, _) => if both.first.moderator_id < both.second.moderator_id {
      both.first.choice == left and both.second.choice == right
    } else {
      both.second.choice == left and both.first.choice == right
    }
    else => false
  }
}

pub spec fn is_total(total: Tally, all_cases: [Case]) -> Bool {
  total.both_kept == all_cases.count(case => came_out(case, :keep, :keep))
    and total.both_removed == all_cases.count(case => came_out(case, :remove, :remove))
    and total.left_stricter == all_cases.count(case => came_out(case, :remove, :keep))
    and total.right_stricter == all_cases.count(case => came_out(case, :keep, :remove))
}

pub spec fn was_compared_since(case: Case, since: Moment) -> Bool {
  match case.stage {
    :compared(both) | :settled(both, _) => both.second.given_at >= since
    else => false
  }
}

// Whatever the lead decides, no moderator looks better or worse for it.
pub proof fn settling_changes_no_count(case: Case, settlement: Settlement) {
  claim if case.needs_settling() { comparison(case.settled(settlement)) == comparison(case) }
}

// Nor does an appeal change a count, whether it's waiting, upheld or overturned.
pub proof fn appealing_changes_no_count(was: Case, now: Case) {
  require now.subject == was.subject and now.stage == was.stage

  claim comparison(now) == comparison(was)
}

// Two cases that differ only in their remarks have the same outcome, and add the same to the count.
pub proof fn remarks_change_no_outcome_or_count(one: Case, other: Case) {
  require (one.number, one.subject, one.appeal) == (other.number, other.subject, other.appeal)
  require differ_only_in_remarks(one.stage, other.stage)

  claim one.outcome() == other.outcome() and comparison(one) == comparison(other)
}

spec fn differ_only_in_remarks(one: Stage, other: Stage) -> Bool {
  match (one, other) {
    (:decided(a), :decided(b)) => are_alike(a, b)
    (:compared(a), :compared(b)) => are_alike(a.first, b.first) and are_alike(a.second, b.second)
    (:settled(a, ruling), :settled(b, other_ruling)) =>
      are_alike(a.first, b.first) and are_alike(a.second, b.second) and ruling == other_ruling
    else => one == other
  }
}

spec fn are_alike(one: Verdict, other: Verdict) -> Bool {
  one == Verdict { ..other, remark: one.remark }
}
