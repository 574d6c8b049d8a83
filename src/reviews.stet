// The moderators' queue, and giving a verdict.
import server/backend { Staff, Tx }
import server/private_rows { Private }
import ./access
import ./cases { Case, Choice, DoubleCheck, Stage, Verdict }
import ./roles { Actor, Role }
import ./state { State }
import ./texts { RemarkText, TypedRemark, Wording }

// What a moderator judges by. It has no number and no stage, so it's the same for the second
// moderator as it was for the first.
pub data Brief {
  key id: Text,
  rule_id: Text,
  rule: Wording,
  topic_title: Text,
  in_reply_to: Text?,  // The topic's first post, unless this is it.
  text: Text,
  opened_at: Moment,
}

pub fn brief(db: State, staff: Staff, id: Str, case: Case) -> Brief {
  claim if succeeds { result.id == id and is_brief_of(result, case, db) }

  evidence = access.evidence(db, staff, case)
  Brief {
    id,
    rule_id: case.subject.rule_id,
    rule: case.subject.wording,
    topic_title: evidence.topic_title,
    in_reply_to: evidence.in_reply_to,
    text: evidence.post.text,
    opened_at: case.opened_at,
  }
}

// It has the words that were flagged, and the rule that they were flagged under.
pub spec fn is_brief_of(shown: Brief, case: Case, db: State) -> Bool {
  db.posts.row(case.subject.post_id)?.text == shown.text
    and shown.rule_id == case.subject.rule_id
    and shown.rule == case.subject.wording
}

const max_listed = 50

// `oldest` has the start of a long queue, and `size` counts all of it.
pub data Queue { oldest: List<Brief>, size: Int }

export query queue(staff: Staff, db: State) -> Queue {
  claim if succeeds {
    every shown in result.oldest {
      db.cases.row(shown.id) is some(saved)
        and is_open_to(saved, staff.id, db)
        and is_brief_of(shown, saved, db)
    }
  }

  // A case that they may judge is left out only if their list is full.
  claim if succeeds and result.oldest.size < max_listed {
    every id: Text {
      if db.cases.row(id) is some(saved) and is_open_to(saved, staff.id, db) {
        result.oldest.any(shown => shown.id == id)
      }
    }
  }

  waiting = access.cases_to_review(db, staff)
  oldest = waiting[..min(waiting.size, max_listed)].map(((id, case)) => brief(db, staff, id, case))
  Queue { oldest, size: waiting.size }
}

spec fn is_open_to(case: Case, moderator_id: Str, db: State) -> Bool {
  (case.stage is :unreviewed or (case.stage is :sealed(first_id) and first_id != moderator_id))
    and db.posts.row(case.subject.post_id)?.author_id != moderator_id
}

// Someone else may decide a case while it's on the screen, so that's an answer and not a failure.
pub type Review = open(Brief) | closed(reason: Text)

export query one(staff: Staff, db: State, id: Text) -> Review {
  claim if succeeds and result is :open(shown) {
    shown.id == id and db.cases.row(id) is some(saved) and is_brief_of(shown, saved, db)
  }

  access.check_is_moderator(staff)
  case = access.case_to_review(db, Actor.of_staff(staff), id) catch refusal {
    return :closed(refusal.message)
  }

  :open(brief(db, staff, id, case))
}

// The second verdict breaks the seal on the first, in the same change that saves it.
export mutation give_verdict(
  _: Staff,
  edit db: State,
  edit tx: Tx,
  id: Text,
  choice: Choice,
  remark: TypedRemark = "",
) {
  // `State.rules` can't see the request, so it wouldn't notice a refusal or the wrong choice.
  claim succeeds
    == (tx.role == Role.moderator.rank()
      and (old db).cases.row(id) is some(was)
      and (was.stage is :unreviewed or (was.stage is :sealed(first_id) and first_id != tx.user_id))
      and db.posts.row(was.subject.post_id)?.author_id != tx.user_id)

  spec words = if remark.is_blank() { none } else { some(remark) }
  claim if succeeds {
    is_latest(Verdict { moderator_id: tx.user_id, choice, given_at: tx.now, remark: words }, db, id)
  }

  case = access.case_to_review(db, Actor.of_tx(tx), id)
  verdict = Verdict {
    moderator_id: tx.user_id,
    choice,
    given_at: tx.now,
    remark: RemarkText.of(remark),
  }

  stage: Stage = if not cases.is_double_checked(case.number) {
    :decided(verdict)
  } else if case.stage is :unreviewed {
    db.sealed_verdicts.insert(id, Private(tx.user_id, verdict))
    :sealed(tx.user_id)
  } else {
    sealed = db.sealed_verdicts.get(id) else panic("a sealed case has a sealed verdict")
    first = sealed.read(private_rows.read_as(sealed.owner)) else panic("its owner may read it")
    :compared(DoubleCheck { first, second: verdict })
  }

  db.cases.put(id, Case { ..case, stage })
}

spec fn is_latest(verdict: Verdict, db: State, case_id: Str) -> Bool {
  match db.cases.row(case_id)?.stage {
    some(:decided(only)) => only == verdict
    some(:sealed(_)) => db.sealed_verdicts.row(case_id) == Private(verdict.moderator_id, verdict)
    some(:compared(both)) => both.second == verdict
    else => false
  }
}
