// The double checks whose verdicts differ, which the lead settles.
import server/backend { Staff, Tx }
import ./access
import ./cases { Choice, Settlement }
import ./named { NamedVerdict }
import ./reviews { Brief }
import ./roles { Actor, Role }
import ./state { State }
import ./texts { NoteText }

// `refusal` says why this lead may not settle it, if they may not.
pub data Split { brief: Brief, number: Int, verdicts: List<NamedVerdict>, refusal: Text? }

export query waiting(staff: Staff, db: State) -> List<Split> {
  claim if succeeds {
    every id: Text {
      result.any(split => split.brief.id == id)
        == (db.cases.row(id)?.stage is some(:compared(both))
          and both.first.choice != both.second.choice)
    }
  }

  claim if succeeds {
    every split in result {
      db.cases.row(split.brief.id) is some(saved)
        and named.are_verdicts_of(split.verdicts, saved, db)
    }
  }

  access.splits(db, staff).map(((id, case)) => Split {
    brief: reviews.brief(db, staff, id, case),
    number: case.number,
    verdicts: named.verdicts(db, case),
    refusal: access.settling_refusal(Actor.of_staff(staff), case),
  })
}

export mutation settle(
  _: Staff,
  edit db: State,
  edit tx: Tx,
  id: Text,
  choice: Choice,
  note: NoteText,
) {
  claim succeeds
    == (tx.role == Role.lead.rank()
      and (old db).cases.row(id)?.stage is some(:compared(both))
      and both.first.choice != both.second.choice
      and both.first.moderator_id != tx.user_id
      and both.second.moderator_id != tx.user_id)

  claim if succeeds {
    db.cases.row(id) is some(saved)
      and saved.outcome() == choice
      and saved.settlement()?.note == note
  }

  case = access.case_to_settle(db, Actor.of_tx(tx), id)
  db.cases.put(id, case.settled(Settlement {
    lead_id: tx.user_id,
    choice,
    note,
    settled_at: tx.now,
  }))
}
