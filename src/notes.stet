// The lead's notes for next time, which the team sees beside each rule.
import calls { Edit }
import server/backend { Staff }
import ./access
import ./cases { Choice, Decision, Settlement }
import ./state { State }
import ./texts { NoteText }

pub data Note { key case_id: Text, number: Int, choice: Choice, text: NoteText, is_on_appeal: Bool }

// The latest comes first.
export query for_rule(staff: Staff, db: State, rule_id: Text) -> List<Note> {
  access.noted_cases(db, staff, rule_id).filter_map(((case_id, case)) => Note {
    case_id,
    number: case.number,
    choice: try case.outcome(),
    text: case.settlement()?.note else (try case.decision()).note,
    is_on_appeal: case.is_overturned(),
  })
}

// A case has at most one note, since a split can't be appealed.
export mutation reword(staff: Staff, edit db: State, id: Text, change: Edit<NoteText>) -> NoteText {
  case = access.case_to_annotate(db, staff, id)
  if case.decision() is some(decision) {
    note = change.over(decision.note)
    db.cases.put(id, case.with_decision(Decision { ..decision, note }))
    return note
  }

  settlement = case.settlement() else fail calls.invalid("This case has no note.")
  note = change.over(settlement.note)
  db.cases.put(id, case.settled(Settlement { ..settlement, note }))
  note
}
