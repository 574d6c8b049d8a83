// Who decided what, as the team's screens show it. Moderators give verdicts, and a lead gives a
// split its settlement or an appeal its decision. Each type here is the one in src/cases.stet, with
// a name in place of an id.
import ./cases { Answer, Case, Choice, Decision, Settlement, Verdict }
import ./labels
import ./state { State }
import ./texts { NoteText }
import ./unseen

pub data NamedVerdict { name: Text, choice: Choice, given_at: Moment, remark: Text? }
pub data NamedSettlement { name: Text, choice: Choice, note: NoteText, settled_at: Moment }
pub data NamedDecision { name: Text, answer: Answer, note: NoteText, decided_at: Moment }

pub fn verdict(db: State, saved: Verdict) -> NamedVerdict {
  Verdict { moderator_id, choice, given_at, remark } = saved
  NamedVerdict { name: labels.label_of(db, moderator_id), choice, given_at, remark }
}

// The case's verdicts that aren't sealed, in the order that they were given.
pub fn verdicts(db: State, case: Case) -> List<NamedVerdict> {
  case.verdicts().map(it => verdict(db, it))
}

pub fn settlement(db: State, saved: Settlement) -> NamedSettlement {
  Settlement { lead_id, choice, note, settled_at } = saved
  NamedSettlement { name: labels.label_of(db, lead_id), choice, note, settled_at }
}

pub fn decision(db: State, saved: Decision) -> NamedDecision {
  Decision { lead_id, answer, note, decided_at } = saved
  NamedDecision { name: labels.label_of(db, lead_id), answer, note, decided_at }
}

// Each of the case's open verdicts is there, with its own remark and its own moderator's name.
pub spec fn are_verdicts_of(shown: [NamedVerdict], case: Case, db: State) -> Bool {
  match case.stage {
    :unreviewed | :sealed(_) => shown.is_empty()
    :decided(only) => shown.size == 1 and is_shown_as(only, shown[0], db)
    :compared(both) | :settled(both, _) => shown.size == 2
      and is_shown_as(both.first, shown[0], db)
      and is_shown_as(both.second, shown[1], db)
  }
}

spec fn is_shown_as(saved: Verdict, shown: NamedVerdict, db: State) -> Bool {
  own_name = unseen.without_direction_marks(db.names.row(saved.moderator_id) else "")
  shown.choice == saved.choice
    and shown.remark == saved.remark
    and (shown.name == own_name or shown.name.starts_with("{own_name}#"))
}
