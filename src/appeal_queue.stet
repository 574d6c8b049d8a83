// The appeals that are waiting, which a lead upholds or overturns.
import server/backend { Staff, Tx }
import ./access
import ./cases { Answer, Choice, Decision }
import ./named { NamedVerdict }
import ./paging { Paging }
import ./removal
import ./reviews { Brief }
import ./roles { Actor, Role }
import ./state { State }
import ./texts { NoteText }

// `refusal` says why this lead may not decide it, if they may not.
pub data WaitingAppeal {
  brief: Brief,
  number: Int,
  verdicts: List<NamedVerdict>,
  outcome: Choice,
  reason: Text,
  refusal: Text?,
}

pub data AppealQueue { appeals: List<WaitingAppeal>, paging: Paging }

// The oldest comes first.
export query waiting(staff: Staff, db: State, page: Int) -> AppealQueue {
  claim if succeeds { staff.role == Role.lead.rank() }
  claim if succeeds {
    every shown in result.appeals {
      db.cases.row(shown.brief.id) is some(saved)
        and saved.has_waiting_appeal()
        and reviews.is_brief_of(shown.brief, saved, db)
        and named.are_verdicts_of(shown.verdicts, saved, db)
    }
  }

  ids = access.waiting_appeals(db, staff)
  paging = Paging(page, ids.size)
  AppealQueue { appeals: paging.items(ids).map(id => waiting_appeal(db, staff, id)), paging }
}

fn waiting_appeal(db: State, staff: Staff, id: Str) -> WaitingAppeal {
  case = access.visible_case(db, staff, id)
  WaitingAppeal {
    brief: reviews.brief(db, staff, id, case),
    number: case.number,
    verdicts: named.verdicts(db, case),
    outcome: case.outcome() else panic("only an outcome is appealed"),
    reason: access.reason_for_lead(db, staff, id) else panic("an appeal has a reason"),
    refusal: access.deciding_refusal(db, Actor.of_staff(staff), case),
  }
}

export query count(staff: Staff, db: State) -> Int { access.waiting_appeals(db, staff).size }

export mutation decide(
  _: Staff,
  edit db: State,
  edit tx: Tx,
  id: Text,
  answer: Answer,
  note: NoteText,
) {
  claim succeeds
    == (tx.role == Role.lead.rank()
      and (old db).cases.row(id) is some(was)
      and was.appeal is some(appeal)
      and appeal.decision is none
      and was.verdicts().all(verdict => verdict.moderator_id != tx.user_id)
      and db.posts.row(was.subject.post_id)?.author_id != tx.user_id)

  claim if succeeds {
    (old db).cases.row(id) is some(was)
      and db.cases.row(id) is some(saved)
      and saved.decision()?.note == note
      and saved.stage == was.stage
      and every choice: Choice {
        removal.stands_at(saved, choice) == (removal.stands_at(was, choice) == (answer is :uphold))
      }
  }

  case = access.case_to_decide(db, Actor.of_tx(tx), id)
  decision = Decision { lead_id: tx.user_id, answer, note, decided_at: tx.now }
  db.cases.put(id, case.with_decision(decision))
}
