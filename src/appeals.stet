// Appealing what the moderators decided. src/appeal_queue.stet has the lead's side.
import server/backend { Tx, User }
import server/private_rows { Private }
import ./access { AppealProgress, OwnAppeal }
import ./case_rules { Actor }
import ./cases { Appeal, Case, Choice }
import ./forum { Place }
import ./paging { Paging }
import ./state { Flag, State, reason_owner }
import ./texts { ReasonText }

export mutation add(
  _: User,
  edit db: State,
  edit tx: Tx,
  post_id: Text,
  rule_id: Text,
  reason: ReasonText,
) {
  actor = Actor { id: tx.user_id, rank: tx.role }
  (case_id, case) = access.case_to_appeal(db, actor, post_id, rule_id, tx.now)
  if case.outcome() == :keep {
    access.check_flag_limit(db, actor, tx.now)
    flag = Flag { case_id, flagged_at: tx.now, is_appeal: true }
    db.flags.insert((actor.id, tx.new_id()), Private(actor.id, flag))
  }

  db.appeal_reasons.insert(case_id, Private(reason_owner, reason))
  db.cases.put(case_id, Case { ..case, appeal: Appeal { made_at: tx.now } })
}

// `outcome` is the case's as it stands. The post may also have been removed under another rule.
pub data ListedAppeal {
  place: Place,
  text: Text?,
  removed_under: Text?,
  rule: Text,
  outcome: Choice,
  progress: AppealProgress,
}

pub data AppealList { appeals: List<ListedAppeal>, paging: Paging }

// The newest comes first.
export query mine(user: User, db: State, page: Int) -> AppealList {
  all = access.own_appeals(db, user)
  paging = Paging(page, all.size)
  AppealList { appeals: paging.items(all).map(own => listed_appeal(db, user, own)), paging }
}

fn listed_appeal(db: State, user: User, own: OwnAppeal) -> ListedAppeal {
  case = access.public_case(db, own.case_id)
  post = access.post(db, user, case.subject.post_id)
  ListedAppeal {
    place: forum.place_of(db, user, case.subject.post_id),
    text: post.text,
    removed_under: post.removed_under,
    rule: case.subject.wording.title,
    outcome: case.outcome else panic("only an outcome is appealed"),
    progress: access.progress_of(db, own),
  }
}
