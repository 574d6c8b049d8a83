// Proves that the first verdict of a double check is blind. Nothing calls this code.
import calls { CallError }
import error
import extra/data_table { Query, ServerPage }
import server/backend { Now, Staff, Tx, User }
import server/private_rows { Private }
import ./account
import ./agreement { Period }
import ./appeal_counts
import ./appeal_queue
import ./appeals
import ./case_log
import ./cases { Case, Choice, Verdict }
import ./flags
import ./forum
import ./house_rules
import ./limits
import ./notes
import ./reviews
import ./splits
import ./state { State }
import ./texts { TypedRemark }

// Whatever a first verdict and its remark say, it changes the same things apart from its own sealed
// row.
pub fn first_verdict_goes_nowhere_else(
  staff: Staff,
  edit db: State,
  edit tx: Tx,
  id: Text,
  choice: Choice,
  remark: TypedRemark,
) -> ProofOnly<Bool> fails nothing {
  claim result

  case = db.cases.get(id) else return proof_only(true)
  if case.number % 3 != 0 or case.stage is not :unreviewed { return proof_only(true) }
  expected = with_case(db, id, Case { ..case, stage: :sealed(tx.user_id) })
  reviews.give_verdict(staff, edit db, edit tx, id, choice, remark: remark) catch _ {
    return proof_only(true)
  }

  proof_only(identical(db, State { ..expected, sealed_verdicts: db.sealed_verdicts }))
}

fn with_case(db: State, id: Str, case: Case) -> State {
  var changed = copy db
  changed.cases.put(id, case)
  changed
}

// Swapping someone else's sealed verdict for any other, with any remark or none, changes no reply
// and no refusal. One proof for all the queries would take too long, so there are four.
pub fn sealed_verdict_changes_no_member_reply(
  edit db: State,
  case_id: Text,
  other_verdict: Verdict,
  asking: Asking,
) -> ProofOnly<Bool> fails nothing {
  claim result

  changes_nothing(edit db, case_id, other_verdict, asking, state => member_replies(state, asking))
}

pub fn sealed_verdict_changes_no_team_reply(
  edit db: State,
  case_id: Text,
  other_verdict: Verdict,
  asking: Asking,
) -> ProofOnly<Bool> fails nothing {
  claim result

  changes_nothing(edit db, case_id, other_verdict, asking, state => team_replies(state, asking))
}

pub fn sealed_verdict_changes_no_case_list(
  edit db: State,
  case_id: Text,
  other_verdict: Verdict,
  asking: Asking,
) -> ProofOnly<Bool> fails nothing {
  claim result

  changes_nothing(edit db, case_id, other_verdict, asking, state => case_list(state, asking))
}

pub fn sealed_verdict_changes_no_case_file(
  edit db: State,
  case_id: Text,
  other_verdict: Verdict,
  asking: Asking,
) -> ProofOnly<Bool> fails nothing {
  claim result

  changes_nothing(edit db, case_id, other_verdict, asking, state => case_file(state, asking))
}

fn changes_nothing<T: Owned>(
  edit db: State,
  case_id: Text,
  other_verdict: Verdict,
  asking: Asking,
  replies: fn(State) -> T,
) -> ProofOnly<Bool> {
  owner = db.sealed_verdicts.get(case_id)?.owner else return proof_only(true)
  if owner == asking.user.id or owner == User.of_staff(asking.staff).id { return proof_only(true) }
  before = replies(db)
  db.sealed_verdicts.put(case_id, Private(owner, other_verdict))
  after = replies(db)
  proof_only(identical(before, after))
}

// All that a query can be given. The caller may have any role.
pub data Asking {
  user: User,
  staff: Staff,
  now: Now,
  text: Text,
  page: Int,
  period: Period,
  query: Query,
}

// Every query that takes `db` is in one of these four. Add a field to one of the first two for each
// new query.
data MemberReplies {
  me: Outcome<account.Me>,
  own_appeals: Outcome<appeals.AppealList>,
  flags: Outcome<flags.FlagList>,
  topics: Outcome<forum.TopicList>,
  thread: Outcome<forum.Thread>,
  removed_posts: Outcome<forum.RemovedList>,
  house_rules: Outcome<List<house_rules.ListedRule>>,
}

fn member_replies(db: State, asking: Asking) -> MemberReplies {
  Asking { user, now, text, page, .. } = asking
  MemberReplies {
    me: outcome(() => account.me(user, db)),
    own_appeals: outcome(() => appeals.mine(user, db, page)),
    flags: outcome(() => flags.mine(user, db, page)),
    topics: outcome(() => forum.topics(user, db, text, page)),
    thread: outcome(() => forum.thread(user, db, text, page)),
    removed_posts: outcome(() => forum.my_removed_posts(user, db, now, page)),
    house_rules: outcome(() => house_rules.list(user, db)),
  }
}

data TeamReplies {
  report: Outcome<agreement.Report>,
  appeal_counts: Outcome<appeal_counts.Counts>,
  waiting_appeals: Outcome<appeal_queue.AppealQueue>,
  waiting_count: Outcome<Int>,
  limits: Outcome<limits.Limits>,
  notes: Outcome<List<notes.Note>>,
  queue: Outcome<reviews.Queue>,
  review: Outcome<reviews.Review>,
  splits: Outcome<List<splits.Split>>,
}

fn team_replies(db: State, asking: Asking) -> TeamReplies {
  Asking { staff, now, text, page, period, .. } = asking
  TeamReplies {
    report: outcome(() => agreement.report(staff, db, now, period)),
    appeal_counts: outcome(() => appeal_counts.report(staff, db, now, period)),
    waiting_appeals: outcome(() => appeal_queue.waiting(staff, db, page)),
    waiting_count: outcome(() => appeal_queue.count(staff, db)),
    limits: outcome(() => limits.current(staff, db)),
    notes: outcome(() => notes.for_rule(staff, db, text)),
    queue: outcome(() => reviews.queue(staff, db)),
    review: outcome(() => reviews.one(staff, db, text)),
    splits: outcome(() => splits.waiting(staff, db)),
  }
}

fn case_list(db: State, asking: Asking) -> Outcome<ServerPage<case_log.Entry>> {
  outcome(() => case_log.list(asking.staff, db, asking.query))
}

fn case_file(db: State, asking: Asking) -> Outcome<case_log.CaseFile> {
  outcome(() => case_log.one(asking.staff, db, asking.text))
}

type Outcome<T> = replied(T) | refused(CallError) | failed(error.Error)

fn outcome<T>(ask: fn() -> T fails CallError | error.Error) -> Outcome<T> {
  reply = ask() catch failure {
    return match failure {
      CallError(refusal) => :refused(refusal)
      error.Error(cause) => :failed(cause)
    }
  }

  :replied(reply)
}
