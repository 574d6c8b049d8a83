// What it means for a case to have ended, and for a post to be removed. The claims about what
// people are shown use this. It calls neither `Case.outcome` nor an index, since it checks those.
import ./cases { Case, Choice }
import ./state { State }

pub spec fn ended_in(case: Case, choice: Choice) -> Bool {
  match case.stage {
    :unreviewed | :sealed(_) => false
    :decided(verdict) => case.number % 3 != 0 and verdict.choice == choice
    :compared(both) => both.first.choice == choice and both.second.choice == choice
    :settled(both, settlement) =>
      both.first.choice != both.second.choice and settlement.choice == choice
  }
}

pub spec fn is_removed(db: State, post_id: Str) -> Bool {
  any case_id: Text {
    db.cases.row(case_id) is some(case)
      and case.subject.post_id == post_id
      and ended_in(case, :remove)
  }
}

pub spec fn is_hidden_from(db: State, post_id: Str, user_id: Str) -> Bool {
  is_removed(db, post_id) and db.posts.row(post_id)?.author_id != user_id
}

// Whether `text` is what the forum should give this user: the post's own words, or none.
pub spec fn is_right_text(text: Text?, db: State, post_id: Str, user_id: Str) -> Bool {
  db.posts.row(post_id) is some(post)
    and if is_hidden_from(db, post_id, user_id) { text is none } else { text == post.text }
}
