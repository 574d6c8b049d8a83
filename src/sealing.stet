// Proves that the first verdict of a double check is blind. Nothing calls this code.
import calls { CallError }
import error
import extra/data_table { Query, ServerPage }
import server/backend { Now, Staff, Tx, User }
import server/private_rows { Private }
import ./account
import ./agreement { Period }
import ./case_log
import ./cases { Case, Choice, Verdict }
import ./flags
import ./forum
import ./house_rules
import ./limits
import ./notes
import ./reviews
import ./splits
import ./state { State }

// Whatever a first verdict says, it changes the same things apart from its own sealed row.
pub fn first_verdict_goes_nowhere_else(
  staff: Staff,
  edit db: State,
  edit tx: Tx,
  id: Text,
  choice: Choice,
) -> ProofOnly<Bool> fails nothing {
  claim result

  case = db.cases.get(id) else return proof_only(true)
  if case.number % 3 != 0 or case.stage is not :unreviewed { return proof_only(true) }
  expected = with_case(db, id, Case { ..case, stage: :sealed(tx.user_id) })
  reviews.give_verdict(staff, edit db, edit tx, id, choice) catch _ { return proof_only(true) }
  proof_only(identical(db, State { ..expected, sealed_verdicts: db.sealed_verdicts }))
}

fn with_case(db: State, id: Str, case: Case) -> State {
  var changed = copy db
  changed.cases.put(id, case)
  changed
}

// Swapping someone else's sealed verdict for any other changes no reply and no refusal.
pub fn sealed_verdict_changes_no_reply(
  edit db: State,
  case_id: Text,
  other_verdict: Verdict,
  asking: Asking,
) -> ProofOnly<Bool> fails nothing {
  claim result

  owner = db.sealed_verdicts.get(case_id)?.owner else return proof_only(true)
  if owner == asking.user.id or owner == User.of_staff(asking.staff).id { return proof_only(true) }
  before = replies(db, asking)
  db.sealed_verdicts.put(case_id, Private(owner, other_verdict))
  after = replies(db, asking)
  proof_only(identical(before, after))
}

// All that a query can be given. The caller may have any role.
pub data Asking {
  user: User,
  staff: Staff,
  now: Now,
  text: Text,
  page: Int,
  period: Period,
  query: Query,
}

// Every query that takes `db`. Add a field for each new one.
data Replies {
  me: Outcome<account.Me>,
  report: Outcome<agreement.Report>,
  case_list: Outcome<ServerPage<case_log.Entry>>,
  case_file: Outcome<case_log.CaseFile>,
  flags: Outcome<flags.FlagList>,
  topics: Outcome<forum.TopicList>,
  thread: Outcome<forum.Thread>,
  removed_posts: Outcome<forum.RemovedList>,
  house_rules: Outcome<List<house_rules.ListedRule>>,
  limits: Outcome<limits.Limits>,
  notes: Outcome<List<notes.Note>>,
  queue: Outcome<reviews.Queue>,
  review: Outcome<reviews.Review>,
  splits: Outcome<List<splits.Split>>,
}

fn replies(db: State, asking: Asking) -> Replies {
  Asking { user, staff, now, text, page, period, query } = asking
  Replies {
    me: outcome(() => account.me(user, db)),
    report: outcome(() => agreement.report(staff, db, now, period)),
    case_list: outcome(() => case_log.list(staff, db, query)),
    case_file: outcome(() => case_log.one(staff, db, text)),
    flags: outcome(() => flags.mine(user, db, page)),
    topics: outcome(() => forum.topics(user, db, text, page)),
    thread: outcome(() => forum.thread(user, db, text, page)),
    removed_posts: outcome(() => forum.my_removed_posts(user, db, now, page)),
    house_rules: outcome(() => house_rules.list(user, db)),
    limits: outcome(() => limits.current(staff, db)),
    notes: outcome(() => notes.for_rule(staff, db, text)),
    queue: outcome(() => reviews.queue(staff, db)),
    review: outcome(() => reviews.one(staff, db, text)),
    splits: outcome(() => splits.waiting(staff, db)),
  }
}

type Outcome<T> = replied(T) | refused(CallError) | failed(error.Error)

fn outcome<T>(ask: fn() -> T fails CallError | error.Error) -> Outcome<T> {
  reply = ask() catch failure {
    return match failure {
      CallError(refusal) => :refused(refusal)
      error.Error(cause) => :failed(cause)
    }
  }

  :replied(reply)
}
