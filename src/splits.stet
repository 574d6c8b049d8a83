// The double checks whose verdicts differ, which the lead settles.
import server/backend { Staff, Tx }
import ./access
import ./case_rules { Actor }
import ./cases { Case, Choice, Settlement, Verdict }
import ./labels
import ./reviews { Brief }
import ./roles { Role }
import ./state { State }
import ./texts { NoteText }

pub data NamedVerdict { name: Text, choice: Choice, given_at: Moment, remark: Text? }

pub fn named(db: State, verdict: Verdict) -> NamedVerdict {
  NamedVerdict {
    name: labels.label_of(db, verdict.moderator_id),
    choice: verdict.choice,
    given_at: verdict.given_at,
    remark: verdict.remark,
  }
}

// `refusal` says why this lead may not settle it, if they may not.
pub data Split { brief: Brief, number: Int, verdicts: List<NamedVerdict>, refusal: Text? }

export query waiting(staff: Staff, db: State) -> List<Split> {
  claim if succeeds {
    every id: Text {
      result.any(split => split.brief.id == id)
        == (db.cases.row(id)?.stage is some(:compared(both))
          and both.first.choice != both.second.choice)
    }
  }

  access.splits(db, staff).map(((id, case)) => Split {
    brief: reviews.brief(db, staff, id, case),
    number: case.number,
    verdicts: case.verdicts().map(verdict => named(db, verdict)),
    refusal: access.settling_refusal(Actor(staff), case),
  })
}

export mutation settle(
  _: Staff,
  edit db: State,
  edit tx: Tx,
  id: Text,
  choice: Choice,
  note: NoteText,
) {
  claim succeeds
    == (tx.role == Role.lead.rank()
      and (old db).cases.row(id)?.stage is some(:compared(both))
      and both.first.choice != both.second.choice
      and both.first.moderator_id != tx.user_id
      and both.second.moderator_id != tx.user_id)

  claim if succeeds {
    db.cases.row(id) is some(saved)
      and saved.outcome() == choice
      and saved.settlement()?.note == note
  }

  case = access.case_to_settle(db, Actor { id: tx.user_id, rank: tx.role }, id)
  db.cases.put(id, case.settled(Settlement {
    lead_id: tx.user_id,
    choice,
    note,
    settled_at: tx.now,
  }))
}
