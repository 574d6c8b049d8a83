// What it means for a case to stand at an outcome, and for a post to be removed. The claims about
// what people are shown use this. It calls neither `Case.outcome` nor an index, since it checks
// those.
import ./cases { Case, Choice }
import ./state { State }

pub spec fn stands_at(case: Case, choice: Choice) -> Bool {
  if case.stage is :settled(both, settlement) {
    both.first.choice != both.second.choice and settlement.choice == choice
  } else if case.appeal?.decision?.answer == :overturn {
    moderators_chose(case, if choice is :keep { :remove } else { :keep })
  } else {
    moderators_chose(case, choice)
  }
}

// Whether they decided it this way themselves, by one verdict or two that match.
pub spec fn moderators_chose(case: Case, choice: Choice) -> Bool {
  match case.stage {
    :unreviewed | :sealed(_) | :settled(_, _) => false
    :decided(verdict) => case.number % 3 != 0 and verdict.choice == choice
    :compared(both) => both.first.choice == choice and both.second.choice == choice
  }
}

pub spec fn is_removed(db: State, post_id: Str) -> Bool {
  any case_id: Text {
    db.cases.row(case_id) is some(case)
      and case.subject.post_id == post_id
      and stands_at(case, :remove)
  }
}

// Whether a case that stands at removal has a rule with this title.
pub spec fn is_removed_under(db: State, post_id: Str, title: Str) -> Bool {
  any case_id: Text {
    db.cases.row(case_id) is some(case)
      and case.subject.post_id == post_id
      and case.subject.wording.title == title
      and stands_at(case, :remove)
  }
}

pub spec fn is_hidden_from(db: State, post_id: Str, user_id: Str) -> Bool {
  is_removed(db, post_id) and db.posts.row(post_id)?.author_id != user_id
}

// Whether `text` is what the forum should give this user: the post's own words, or none.
pub spec fn is_right_text(text: Text?, db: State, post_id: Str, user_id: Str) -> Bool {
  db.posts.row(post_id) is some(post)
    and if is_hidden_from(db, post_id, user_id) { text is none } else { text == post.text }
}
