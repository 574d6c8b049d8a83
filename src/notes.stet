// The lead's notes for next time, which the team sees beside each rule.
import calls { Edit }
import server/backend { Staff }
import ./access
import ./cases { Settlement, Choice }
import ./state { State }
import ./texts { NoteText }

pub data Note { key case_id: Text, number: Int, choice: Choice, text: NoteText }

// The note from the latest settlement comes first.
export query for_rule(staff: Staff, db: State, rule_id: Text) -> List<Note> {
  access.settled_cases(db, staff, rule_id).filter_map(((case_id, case)) => {
    settlement = try case.settlement()
    Note { case_id, number: case.number, choice: settlement.choice, text: settlement.note }
  })
}

export mutation reword(staff: Staff, edit db: State, id: Text, change: Edit<NoteText>) -> NoteText {
  case = access.case_to_annotate(db, staff, id)
  settlement = case.settlement() else fail calls.invalid("This case has no note.")
  note = change.over(settlement.note)
  db.cases.put(id, case.settled(Settlement { ..settlement, note }))
  note
}
