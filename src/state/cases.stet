// How cases are saved, and how they may change. src/cases.stet has the Case itself, and
// src/case_rules.stet what may happen to one case.
part of state

pub data CaseIndexes {
  number: store.Index<Int>,
  post_and_rule: store.Index<(Text, Text)>,
  needs_verdict: store.Index<Int>,
  needs_settling: store.Index<Int>,
  compared: store.Index<Moment>,        // by when the second verdict was given
  noted: store.Index<(Text, Moment)>,   // by rule, if it has a note for next time
  appealed_removal: store.Index<Text>,  // by post
  waiting_appeal: store.Index<Moment>,  // by when it was made
  decided_appeal: store.Index<Moment>,  // by when it was decided
  removed_post: store.Index<Text>,      // Nothing else records that a post was removed.
}

pub CaseIndexes is store.Indexes<Text, Case> {
  fn add_keys(edit self, _id: Text, case: Case) {
    @number.add_unique(case.number)
    @post_and_rule.add_unique((case.subject.post_id, case.subject.rule_id))
    if case.needs_verdict() { @needs_verdict.add(case.number) }
    if case.needs_settling() { @needs_settling.add(case.number) }
    if case.double_check() is some(both) { @compared.add(both.second.given_at) }
    if case.settlement() is some(settlement) {
      @noted.add((case.subject.rule_id, settlement.settled_at))
    }

    if case.decision() is some(decision) and decision.answer is :overturn {
      @noted.add((case.subject.rule_id, decision.decided_at))
    }

    if case.appeal is some(appeal) {
      if case.appeal_deadline() is not none { @appealed_removal.add(case.subject.post_id) }
      match appeal.decision {
        none => @waiting_appeal.add(appeal.made_at)
        some(decision) => @decided_appeal.add(decision.decided_at)
      }
    }

    if case.outcome() == :remove { @removed_post.add(case.subject.post_id) }
  }
}

type Cases = store.Table<Text, Case, store.InMemory, CaseIndexes>
type SealedVerdicts = store.Table<Text, Private<Verdict>>
type AppealReasons = store.Table<Text, Private<ReasonText>>

pub spec fn State.all_cases(self) -> [Case] { @cases.entries().map(it => it.1) }

// ## Rules

fn guard_cases(before: State, case_table: Cases, edit tx: Tx) {
  in_turn = case_table.all_changes(before.cases, (_, was, now) => {
    was is not none or (now is some(case) and before.is_next_case(case))
  })

  kept_in_turn = tx.keeps_rule("a new case takes the next number, and has no verdict", in_turn)
  proved require kept_in_turn

  // The unique index would refuse a second case too, but only by failing someone's flag.
  one_each = case_table.all_new_values(
    before.cases,
    case => (case.subject.post_id, case.subject.rule_id),
    subject => case_table.count_by(it => it.post_and_rule, subject) <= 1,
  )

  kept_one_each = tx.keeps_rule("a post has at most one case under each rule", one_each)
  proved require kept_one_each

  cases_stay =
    all_edits(before.cases, case_table, (_, was, now) => case_rules.is_same_case(was, now))
  kept_cases_stay = tx.keeps_rule("a case keeps its number, its post and its rule", cases_stay)
  proved require kept_cases_stay
}

fn guard_verdicts(
  before: State,
  case_table: Cases,
  sealed_verdicts: SealedVerdicts,
  actor: Actor,
  edit tx: Tx,
) {
  verdicts_stay = sealed_verdicts.all_old_rows(before.sealed_verdicts, _ => false)
    and all_edits(before.cases, case_table, (id, was, now) => {
      row = before.sealed_verdicts.get(id) else return case_rules.keeps_verdicts(was, now, none)
      case_rules.keeps_verdicts(was, now, row.read(private_rows.read_as(row.owner)))
    })

  kept_verdicts_stay = tx.keeps_rule("a verdict is never changed or taken back", verdicts_stay)
  proved require kept_verdicts_stay

  fair_verdicts = all_edits(before.cases, case_table, (_, was, now) => {
    case_rules.is_fair_verdict(was, now, actor, before.posts.get(was.subject.post_id)?.author_id)
  })

  kept_fair_verdicts =
    tx.keeps_rule("only a moderator judges a case, once, and not on their own post", fair_verdicts)
  proved require kept_fair_verdicts

  // The rule above only sees a case's stage. This one ties the sealed row to that.
  own_seals = sealed_verdicts.all_changes(before.sealed_verdicts, (id, _, new_row) => {
    row = new_row else return false
    row.read(private_rows.read_as(tx.user_id))?.moderator_id == tx.user_id
      and before.cases.get(id)?.stage == :unreviewed
      and case_table.get(id)?.stage == :sealed(tx.user_id)
  })

  seals_saved = all_edits(before.cases, case_table, (id, _, now) => {
    now.stage is not :sealed(_) or (sealed_verdicts.has(id) and not before.sealed_verdicts.has(id))
  })

  kept_own_seals = tx.keeps_rule(
    "whoever seals a case saves its verdict, as their own and in their own name",
    own_seals and seals_saved,
  )
  proved require kept_own_seals

  fair_settlements = all_edits(
    before.cases,
    case_table,
    (_, was, now) => case_rules.is_fair_settlement(was, now, actor),
  )
  kept_fair_settlements =
    tx.keeps_rule("a split is settled once, by a lead who didn't judge it", fair_settlements)
  proved require kept_fair_settlements
}

fn guard_appeals(
  before: State,
  case_table: Cases,
  appeal_reasons: AppealReasons,
  actor: Actor,
  edit tx: Tx,
) {
  fair_appeals = all_edits(before.cases, case_table, (_, was, now) => {
    case_rules.is_fair_appeal(was, now, actor, before.setting_of(was, tx.now))
  })

  kept_fair_appeals = tx.keeps_rule("a case is appealed once, by someone who may", fair_appeals)
  proved require kept_fair_appeals

  reasons_stay = appeal_reasons.all_old_rows(before.appeal_reasons, _ => false)
  kept_reasons_stay = tx.keeps_rule("an appeal's reason is never changed", reasons_stay)
  proved require kept_reasons_stay

  fair_decisions = all_edits(before.cases, case_table, (_, was, now) => {
    case_rules.is_fair_decision(was, now, actor, before.posts.get(was.subject.post_id)?.author_id)
  })

  kept_fair_decisions = tx.keeps_rule(
    "an appeal is decided once, by a lead who neither judged the case nor wrote the post",
    fair_decisions,
  )
  proved require kept_fair_decisions
}

fn State.is_next_case(self, case: Case) -> Bool {
  case.number == @cases.size() + 1
    and case.stage is :unreviewed
    and @posts.has(case.subject.post_id)
    and @house_rules.get(case.subject.rule_id) == HouseRule { wording: case.subject.wording }
}

fn State.setting_of(self, case: Case, time: Moment) -> Setting {
  Setting {
    author_id: @posts.get(case.subject.post_id)?.author_id,
    is_post_up: @cases.all_with_key(it => it.removed_post, case.subject.post_id).keys().is_empty(),
    is_rule_current: @house_rules.get(case.subject.rule_id)?.is_retired == false,
    time,
  }
}

// Tests each case that was there before and has changed. None may be deleted.
fn all_edits(before: Cases, after: Cases, rule: fn(Text, Case, Case) -> Bool) -> Bool {
  after.all_changes(before, (id, old_case, new_case) => {
    was = old_case else return true
    new_case is some(now) and rule(id, was, now)
  })
}

fn State.seal_matches(self, case_id: Str) -> Bool {
  owner = @sealed_verdicts.get(case_id)?.owner
  case = @cases.get(case_id) else return owner is none
  if case.stage is :sealed(moderator_id) { return owner == moderator_id }
  owner == case.double_check()?.first.moderator_id
}
