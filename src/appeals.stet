// Appealing what the moderators decided. src/appeal_queue.stet has the lead's side.
import server/backend { Tx, User }
import server/private_rows { Private }
import ./access { OwnAppeal }
import ./cases { Answer, Appeal, Case, Choice }
import ./flags
import ./forum { Place }
import ./limits
import ./paging { Paging }
import ./removal
import ./roles { Actor }
import ./state { Flag, State, reason_owner }
import ./texts { ReasonText }

export mutation add(
  _: User,
  edit db: State,
  edit tx: Tx,
  post_id: Text,
  rule_id: Text,
  reason: ReasonText,
) {
  // `State.rules` would hold if every appeal were refused.
  claim succeeds == (any id: Text {
    (old db).cases.row(id) is some(was)
      and is_about(was, post_id, rule_id)
      and may_appeal(old db, old tx, was)
  })

  // It waits with its reason, and uses up a flag just if it's of a keep.
  claim if succeeds {
    every id: Text {
      if db.cases.row(id) is some(saved) and is_about(saved, post_id, rule_id) {
        saved.appeal == Appeal { made_at: tx.now }
          and db.appeal_reasons.row(id) == Private(reason_owner, reason)
          and db.flags.size() - (old db).flags.size() == Int(removal.stands_at(saved, :keep))
      }
    }
  }

  // It opens no case, and changes no outcome.
  claim every id: Text {
    db.cases.row(id)?.stage == (old db).cases.row(id)?.stage
      and db.cases.row(id)?.outcome() == (old db).cases.row(id)?.outcome()
  }

  actor = Actor.of_tx(tx)
  (case_id, case) = access.case_to_appeal(db, actor, post_id, rule_id, tx.now)
  if case.outcome() == :keep {
    limits.check_may_flag(db, actor, tx.now)
    flag = Flag { case_id, flagged_at: tx.now, is_appeal: true }
    db.flags.insert((actor.id, tx.new_id()), Private(actor.id, flag))
  }

  db.appeal_reasons.insert(case_id, Private(reason_owner, reason))
  db.cases.put(case_id, Case { ..case, appeal: Appeal { made_at: tx.now } })
}

spec fn is_about(case: Case, post_id: Str, rule_id: Str) -> Bool {
  case.subject.post_id == post_id and case.subject.rule_id == rule_id
}

spec fn may_appeal(db: State, tx: Tx, case: Case) -> Bool {
  post = db.posts.row(case.subject.post_id) else return false
  if case.appeal is not none { return false }
  if post.author_id == tx.user_id {
    return removal.moderators_chose(case, :remove)
      and case.verdicts().last() is some(last)
      and tx.now < last.given_at + 720h
  }

  removal.moderators_chose(case, :keep)
    and not removal.is_removed(db, case.subject.post_id)
    and db.house_rules.row(case.subject.rule_id)?.is_retired == false
    and flags.may_flag(db, tx)
}

// `answer` and `note` are none while it waits.
pub data AppealProgress { reason: Text, made_at: Moment, answer: Answer?, note: Text? }

// `outcome` is the case's as it stands. The post may also have been removed under another rule.
pub data ListedAppeal {
  place: Place,
  text: Text?,
  removed_under: Text?,
  rule: Text,
  outcome: Choice,
  progress: AppealProgress,
}

pub data AppealList { appeals: List<ListedAppeal>, paging: Paging }

// The newest comes first.
export query mine(user: User, db: State, page: Int) -> AppealList {
  all = access.own_appeals(db, user)
  paging = Paging(page, all.size)
  AppealList { appeals: paging.items(all).map(own => listed_appeal(db, user, own)), paging }
}

fn listed_appeal(db: State, user: User, own: OwnAppeal) -> ListedAppeal {
  claim if succeeds {
    db.cases.row(own.case_id) is some(saved)
      and removal.is_right_text(result.text, db, saved.subject.post_id, user.id)
      and removal.stands_at(saved, result.outcome)
  }

  case = access.public_case(db, own.case_id)
  post = access.post(db, user, case.subject.post_id)
  decided = access.answer_and_note(db, own)
  ListedAppeal {
    place: forum.place_of(db, user, case.subject.post_id),
    text: post.text,
    removed_under: post.removed_under,
    rule: case.subject.wording.title,
    outcome: case.outcome else panic("only an outcome is appealed"),
    progress: AppealProgress {
      reason: access.reason_for_appellant(db, own),
      made_at: own.made_at,
      answer: decided?.0,
      note: decided?.1,
    },
  }
}
