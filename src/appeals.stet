// Appealing what the moderators decided. src/appeal_queue.stet has the lead's side.
import server/backend { Tx, User }
import server/private_rows { Private }
import ./access
import ./case_rules { Actor }
import ./cases { Appeal, Case }
import ./state { Flag, State, reason_owner }
import ./texts { ReasonText }

export mutation add(
  _: User,
  edit db: State,
  edit tx: Tx,
  post_id: Text,
  rule_id: Text,
  reason: ReasonText,
) {
  actor = Actor { id: tx.user_id, rank: tx.role }
  (case_id, case) = access.case_to_appeal(db, actor, post_id, rule_id, tx.now)
  if case.outcome() == :keep {
    access.check_flag_limit(db, actor, tx.now)
    flag = Flag { case_id, flagged_at: tx.now, is_appeal: true }
    db.flags.insert((actor.id, tx.new_id()), Private(actor.id, flag))
  }

  db.appeal_reasons.insert(case_id, Private(reason_owner, reason))
  db.cases.put(case_id, Case { ..case, appeal: Appeal { made_at: tx.now } })
}
