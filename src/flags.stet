// Flagging a post, which opens a case or joins the one that's open.
import calls
import server/backend { Tx, User }
import server/private_rows { Private }
import ./access
import ./cases { Case, Choice, Subject }
import ./forum { Place }
import ./removal
import ./state { Flag, State }

export mutation add(user: User, edit db: State, edit tx: Tx, post_id: Text, rule_id: Text) {
  subject = access.subject_to_flag(db, user, post_id, rule_id)
  case_id = case_to_join(db, user, subject) else open_case(edit db, edit tx, subject)
  db.flags.insert((user.id, tx.new_id()), Private(user.id, Flag { case_id, flagged_at: tx.now }))
}

// Returns none if this post has never been flagged under this rule.
fn case_to_join(db: State, user: User, subject: Subject) -> Text? {
  id = try access.case_id_for(db, subject)
  if access.public_case(db, id).outcome is not none {
    fail calls.invalid("The moderators have already kept this post under that rule.")
  }

  if access.own_flags(db, user).any(flag => flag.case_id == id) {
    fail calls.invalid("You've already flagged this post under that rule.")
  }

  id
}

fn open_case(edit db: State, edit tx: Tx, subject: Subject) -> Text {
  id = tx.new_id()
  db.cases.insert(id, Case { number: db.cases.size() + 1, subject, opened_at: tx.now })
  id
}

// `outcome` is none for as long as the case is open, however far it has got.
pub data OwnFlag { place: Place, text: Text?, rule: Text, flagged_at: Moment, outcome: Choice? }

// The newest comes first.
export query mine(user: User, db: State) -> List<OwnFlag> {
  access.own_flags(db, user).reversed().map(flag => shown_flag(db, user, flag))
}

fn shown_flag(db: State, user: User, flag: Flag) -> OwnFlag {
  claim if succeeds {
    db.cases.row(flag.case_id) is some(saved)
      and removal.is_right_text(result.text, db, saved.subject.post_id, user.id)
      and every choice: Choice {
        (result.outcome == choice) == removal.ended_in(saved, choice)
      }
  }

  case = access.public_case(db, flag.case_id)
  OwnFlag {
    place: forum.place_of(db, user, case.subject.post_id),
    text: access.post(db, user, case.subject.post_id).text,
    rule: case.subject.wording.title,
    flagged_at: flag.flagged_at,
    outcome: case.outcome,
  }
}
