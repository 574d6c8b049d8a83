// The double checks whose verdicts differ, which the lead settles.
import server/backend { Staff, Tx }
import ./access
import ./cases { Case, Choice, Settlement, Verdict }
import ./labels
import ./reviews { Brief }
import ./roles { Actor, Role }
import ./state { State }
import ./texts { NoteText }
import ./unseen

pub data NamedVerdict { name: Text, choice: Choice, given_at: Moment, remark: Text? }

pub fn named(db: State, verdict: Verdict) -> NamedVerdict {
  NamedVerdict {
    name: labels.label_of(db, verdict.moderator_id),
    choice: verdict.choice,
    given_at: verdict.given_at,
    remark: verdict.remark,
  }
}

// Each of the case's open verdicts is there, with its own remark and its own moderator's name.
pub spec fn are_verdicts_of(shown: [NamedVerdict], case: Case, db: State) -> Bool {
  match case.stage {
    :unreviewed | :sealed(_) => shown.is_empty()
    :decided(only) => shown.size == 1 and is_shown_as(only, shown[0], db)
    :compared(both) | :settled(both, _) => shown.size == 2
      and is_shown_as(both.first, shown[0], db)
      and is_shown_as(both.second, shown[1], db)
  }
}

spec fn is_shown_as(verdict: Verdict, shown: NamedVerdict, db: State) -> Bool {
  own_name = unseen.without_direction_marks(db.names.row(verdict.moderator_id) else "")
  shown.choice == verdict.choice
    and shown.remark == verdict.remark
    and (shown.name == own_name or shown.name.starts_with("{own_name}#"))
}

// `refusal` says why this lead may not settle it, if they may not.
pub data Split { brief: Brief, number: Int, verdicts: List<NamedVerdict>, refusal: Text? }

export query waiting(staff: Staff, db: State) -> List<Split> {
  claim if succeeds {
    every id: Text {
      result.any(split => split.brief.id == id)
        == (db.cases.row(id)?.stage is some(:compared(both))
          and both.first.choice != both.second.choice)
    }
  }

  claim if succeeds {
    every split in result {
      db.cases.row(split.brief.id) is some(saved) and are_verdicts_of(split.verdicts, saved, db)
    }
  }

  access.splits(db, staff).map(((id, case)) => Split {
    brief: reviews.brief(db, staff, id, case),
    number: case.number,
    verdicts: case.verdicts().map(verdict => named(db, verdict)),
    refusal: access.settling_refusal(Actor.of_staff(staff), case),
  })
}

export mutation settle(
  _: Staff,
  edit db: State,
  edit tx: Tx,
  id: Text,
  choice: Choice,
  note: NoteText,
) {
  claim succeeds
    == (tx.role == Role.lead.rank()
      and (old db).cases.row(id)?.stage is some(:compared(both))
      and both.first.choice != both.second.choice
      and both.first.moderator_id != tx.user_id
      and both.second.moderator_id != tx.user_id)

  claim if succeeds {
    db.cases.row(id) is some(saved)
      and saved.outcome() == choice
      and saved.settlement()?.note == note
  }

  case = access.case_to_settle(db, Actor.of_tx(tx), id)
  db.cases.put(id, case.settled(Settlement {
    lead_id: tx.user_id,
    choice,
    note,
    settled_at: tx.now,
  }))
}
