// Flagging a post, which opens a case or joins the one that's open.
import calls
import server/backend { Tx, User }
import server/private_rows { Private }
import ../share/appealing { may_appeal_code }
import ./access
import ./cases { Case, Choice, Subject }
import ./forum { Place }
import ./limits
import ./paging { Paging }
import ./removal
import ./roles { Actor, Role }
import ./state { Flag, State }

export mutation add(user: User, edit db: State, edit tx: Tx, post_id: Text, rule_id: Text) {
  // The post is judged under the rule that it was flagged for.
  claim if succeeds { has_case(db, post_id, rule_id) }

  // The first fair flag on a post under a rule is never refused.
  spec is_fair = (old db).posts.row(post_id) is some(post)
    and post.author_id != user.id
    and (old db).house_rules.row(rule_id)?.is_retired == false
    and not removal.is_removed(old db, post_id)
    and may_flag(old db, old tx)
  claim if is_fair and not has_case(old db, post_id, rule_id) { succeeds }

  subject = access.subject_to_flag(db, user, post_id, rule_id)
  joined_id = case_to_join(db, user, subject)

  // This comes last, so that nobody is told to wait for a flag that would be refused anyway.
  limits.check_may_flag(db, Actor.of_tx(tx), tx.now)
  case_id = joined_id else open_case(edit db, edit tx, subject)
  db.flags.insert((user.id, tx.new_id()), Private(user.id, Flag { case_id, flagged_at: tx.now }))
}

pub spec fn may_flag(db: State, tx: Tx) -> Bool {
  tx.role >= Role.moderator.rank() or limits.flags_left(db, tx.user_id, tx.now) > 0
}

spec fn has_case(db: State, post_id: Str, rule_id: Str) -> Bool {
  any id: Text {
    db.cases.row(id)?.subject is some(subject)
      and subject.post_id == post_id
      and subject.rule_id == rule_id
  }
}

// Returns none if this post has never been flagged under this rule.
fn case_to_join(db: State, user: User, subject: Subject) -> Text? {
  id = try access.case_id_for(db, subject.post_id, subject.rule_id)
  case = access.public_case(db, id)
  if case.is_overturned {
    fail calls.invalid("This post was restored on appeal, so it can't be flagged under that rule.")
  }

  if case.outcome is not none {
    kept = "The moderators have already kept this post under that rule."
    fail match access.keep_appeal_refusal(db, subject.post_id, subject.rule_id) {
      some(reason) => calls.invalid("{kept} {reason}")
      none => calls.invalid(kept).with_code(may_appeal_code)
    }
  }

  if access.own_flags(db, user).any(flag => flag.case_id == id) {
    fail calls.invalid("You've already flagged this post under that rule.")
  }

  id
}

fn open_case(edit db: State, edit tx: Tx, subject: Subject) -> Text {
  id = tx.new_id()
  db.cases.insert(id, Case { number: db.cases.size() + 1, subject, opened_at: tx.now })
  id
}

// `outcome` is none for as long as the case is open, however far it has got.
pub data OwnFlag {
  post_id: Text,
  rule_id: Text,
  place: Place,
  text: Text?,
  rule: Text,
  flagged_at: Moment,
  outcome: Choice?,
  is_overturned: Bool,
  appeal_refusal: Text?,  // This says why the outcome can't be appealed, if it can't.
}

pub data FlagList { flags: List<OwnFlag>, paging: Paging }

// The newest comes first.
export query mine(user: User, db: State, page: Int) -> FlagList {
  all = access.own_flags(db, user).reversed()
  paging = Paging(page, all.size)
  FlagList { flags: paging.items(all).map(flag => shown_flag(db, user, flag)), paging }
}

fn shown_flag(db: State, user: User, flag: Flag) -> OwnFlag {
  claim if succeeds {
    db.cases.row(flag.case_id) is some(saved)
      and removal.is_right_text(result.text, db, saved.subject.post_id, user.id)
      and every choice: Choice {
        (result.outcome == choice) == removal.stands_at(saved, choice)
      }
  }

  case = access.public_case(db, flag.case_id)
  Subject { post_id, rule_id, wording } = case.subject
  OwnFlag {
    post_id,
    rule_id,
    place: forum.place_of(db, user, post_id),
    text: access.post(db, user, post_id).text,
    rule: wording.title,
    flagged_at: flag.flagged_at,
    outcome: case.outcome,
    is_overturned: case.is_overturned,
    appeal_refusal: access.keep_appeal_refusal(db, post_id, rule_id),
  }
}
