// The team's record of cases, and what happened in each.
import fields
import text_search
import extra/data_table { Query, ServerPage }
import server/backend { Staff, User }
import ./access
import ./cases { Case }
import ./forum { Place }
import ./labels
import ./named { NamedDecision, NamedSettlement, NamedVerdict }
import ./removal
import ./reviews { Brief }
import ./roles { Badge, Role }
import ./state { State }

pub type Status = needs_verdict | needs_second_verdict | needs_settling | kept | removed

// How a case's double check went. It's `single` for a case that doesn't have one.
pub type Check = single | pending | agreed | split

pub type AppealStatus = unappealed | waiting | upheld | overturned

fn status_of(case: Case) -> Status {
  claim (result is :kept) == removal.stands_at(case, :keep)
  claim (result is :removed) == removal.stands_at(case, :remove)

  match (case.outcome(), case.stage) {
    (some(:keep), _) => :kept
    (some(:remove), _) => :removed
    (none, :unreviewed) => :needs_verdict
    (none, :sealed(_)) => :needs_second_verdict
    (none, _) => :needs_settling
  }
}

fn check_of(case: Case) -> Check {
  if not cases.is_double_checked(case.number) { return :single }
  both = case.double_check() else return :pending
  if both.is_split() { :split } else { :agreed }
}

fn appeal_status_of(case: Case) -> AppealStatus {
  appeal = case.appeal else return :unappealed
  match appeal.decision?.answer {
    none => :waiting
    some(:uphold) => :upheld
    some(:overturn) => :overturned
  }
}

// ## The list

pub data Entry {
  id: Text,
  number: Int,
  text: Text,
  rule: Text,
  check: Check,
  status: Status,
  appeal: AppealStatus,
}

pub Entry is fields.Fields

export query list(staff: Staff, db: State, query: Query) -> ServerPage<Entry> {
  (filters, words) = (Filters(query), query.search_words())

  // This isn't a filter, since the proof in src/sealing.stet can't follow one that reads a seal.
  ids = access.visible_cases(db, staff).map(((id, case)) => {
    if filters.let_through(case) and mentions_all(db, staff, id, case, words) {
      some(id)
    } else {
      none
    }
  })

  var found = ids.filter_map(id => id)
  if query.order("-number").is_descending { found.reverse() }

  // An entry has a copy of its post, so they're made only for the page.
  page = query.page_of(found)
  rows = page.rows.map(id => entry(db, staff, id, access.visible_case(db, staff, id)))
  ServerPage { rows, total: page.total, query: page.query }
}

fn mentions_all(db: State, staff: Staff, id: Str, case: Case, folded_words: [Text]) -> Bool {
  if folded_words.is_empty() { return true }
  text = text_search.fold(access.flagged_text(db, staff, case))
  rule = text_search.fold(case.subject.wording.title)
  remarks = access.remarks(db, staff, id, case).map(remark => text_search.fold(remark))
  folded_words.all(word => {
    word == "{case.number}"
      or text.contains(word)
      or rule.contains(word)
      or remarks.any(remark => remark.contains(word))
  })
}

// The values that are checked in each column. They're read once, and not for each case.
data Filters { rules: Set<Text>, checks: Set<Text>, statuses: Set<Text>, appeals: Set<Text> }

fn Filters.new(query: Query) -> Filters {
  Filters {
    rules: Set.of(query.filter_values("rule")),
    checks: Set.of(query.filter_values("check")),
    statuses: Set.of(query.filter_values("status")),
    appeals: Set.of(query.filter_values("appeal")),
  }
}

fn Filters.let_through(self, case: Case) -> Bool {
  passes(@rules, case.subject.rule_id)
    and passes(@checks, check_of(case).name)
    and passes(@statuses, status_of(case).name)
    and passes(@appeals, appeal_status_of(case).name)
}

fn passes(checked: Set<Text>, value: Str) -> Bool { checked.is_empty() or checked.has(value) }

fn entry(db: State, staff: Staff, id: Str, case: Case) -> Entry {
  Entry {
    id,
    number: case.number,
    text: access.evidence(db, staff, case).post.text,
    rule: case.subject.wording.title,
    check: check_of(case),
    status: status_of(case),
    appeal: appeal_status_of(case),
  }
}

// ## One case

// `reason` is none unless the user is a lead.
pub data AppealFile { made_at: Moment, reason: Text?, decision: NamedDecision? }

pub data CaseFile {
  brief: Brief,
  number: Int,
  author: Text,
  badge: Badge?,
  place: Place,
  status: Status,
  verdicts: List<NamedVerdict>,
  own_sealed_verdict: NamedVerdict?,  // Once the seal is broken, it's in `verdicts` instead.
  settlement: NamedSettlement?,
  appeal: AppealFile?,
}

export query one(staff: Staff, db: State, id: Text) -> CaseFile {
  claim if succeeds {
    db.cases.row(id) is some(saved) and forum.has_badge(db, saved.subject.post_id, result.badge)
  }

  claim if succeeds {
    db.cases.row(id) is some(saved) and named.are_verdicts_of(result.verdicts, saved, db)
  }

  claim if succeeds and result.appeal?.reason is not none { staff.role == Role.lead.rank() }

  case = access.visible_case(db, staff, id)
  own_sealed = access.own_sealed_verdict(db, staff, id, case)
  post = access.evidence(db, staff, case).post
  CaseFile {
    brief: reviews.brief(db, staff, id, case),
    number: case.number,
    author: labels.label_of(db, post.author_id),
    badge: post.badge,
    place: forum.place_of(db, User.of_staff(staff), case.subject.post_id),
    status: status_of(case),
    verdicts: named.verdicts(db, case),
    own_sealed_verdict: own_sealed.map(it => named.verdict(db, it)),
    settlement: case.settlement().map(it => named.settlement(db, it)),
    appeal: appeal_file(db, staff, id, case),
  }
}

fn appeal_file(db: State, staff: Staff, id: Str, case: Case) -> AppealFile? {
  appeal = try case.appeal
  AppealFile {
    made_at: appeal.made_at,
    reason: access.reason_for_lead(db, staff, id),
    decision: appeal.decision.map(it => named.decision(db, it)),
  }
}
