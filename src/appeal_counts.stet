// How many appeals were decided, and how many were overturned. None of this goes into agreement.
import fields
import server/backend { Now, Staff }
import ./agreement { Period }
import ./cases { Case }
import ./labels
import ./state { State }

// The appeals of one rule's cases, or of those that one moderator judged.
pub data Count { id: Text, name: Text, decided: Int, overturned: Int }
pub Count is fields.Fields

pub data Counts { by_rule: List<Count>, by_moderator: List<Count> }

export query report(_: Staff, db: State, now: Now, period: Period) -> Counts {
  spec appealed = decided_in(db, period, now)
  claim if succeeds { are_counts_for(result.by_rule, :rule, appealed) }
  claim if succeeds { are_counts_for(result.by_moderator, :moderator, appealed) }

  decided = decided_appeals(db, agreement.start_of(period, now))
  (by_rule, by_moderator) = (counts_of(db, decided, :rule), counts_of(db, decided, :moderator))
  proof order_is_no_matter(by_rule, :rule, decided, appealed)
  proof order_is_no_matter(by_moderator, :moderator, decided, appealed)
  Counts { by_rule, by_moderator }
}

// The cases whose appeal was decided at `since` or later.
fn decided_appeals(db: State, since: Moment) -> List<Case> {
  claim is_permutation(result, db.all_cases().filter(case => was_decided_since(case, since)))

  found = db.cases.all_by(it => it.decided_appeal).from(since).to_map()
  prove every _, case in found { was_decided_since(case, since) }
  proof state.has_each_once(db, found, case => was_decided_since(case, since))
  found.values()
}

type Grouping = rule | moderator

fn counts_of(db: State, decided: [Case], grouping: Grouping) -> List<Count> {
  claim are_counts_for(result, grouping, decided)

  found = totals(decided, grouping)
  entries = found.map((id, total) => (id, total))
  counts = entries.map(((id, total)) => Count {
    id,
    name: name_of(db, id, grouping),
    decided: total.decided,
    overturned: total.overturned,
  })

  prove every i, count in counts { count.id == found.entry_list()[i].key }
  prove every id, _ in found { counts.any(count => count.id == id) }
  counts
}

fn name_of(db: State, id: Str, grouping: Grouping) -> Text {
  match grouping {
    :rule => db.house_rules.get(id)?.wording.title else panic("a rule is never deleted")
    :moderator => labels.label_of(db, id)
  }
}

data Total { decided: Int = 0, overturned: Int = 0 }

fn totals(decided: [Case], grouping: Grouping) -> Map<Text, Total> {
  claim every id: Text {
    is_right(result.get(id) else Total {}, id, grouping, decided)
  }

  var found = Map<Text, Total>()
  for at, case in decided {
    invariant every id: Text {
      is_right(found.get(id) else Total {}, id, grouping, decided[..at])
    }

    match (grouping, case.stage) {
      (:rule, _) => add_to(edit found, case.subject.rule_id, case)
      (:moderator, :decided(verdict)) => add_to(edit found, verdict.moderator_id, case)
      (:moderator, :compared(both)) => {
        add_to(edit found, both.first.moderator_id, case)
        add_to(edit found, both.second.moderator_id, case)
      }
      else => panic("only what the moderators decided is appealed")
    }
  }

  found
}

fn add_to(edit found: Map<Text, Total>, id: Str, case: Case) {
  edit total = found.get_or_insert(id, Total {})
  total.decided += 1
  if case.is_overturned() { total.overturned += 1 }
}

// ## What's proved

spec fn was_decided_since(case: Case, since: Moment) -> Bool {
  case.appeal?.decision is some(decision) and decision.decided_at >= since
}

spec fn decided_in(db: State, period: Period, now: Moment) -> [Case] {
  since = match period {
    :all_time => Moment.epoch()
    :last_90_days => now - 2160h
    :last_30_days => now - 720h
  }

  db.all_cases().filter(case => was_decided_since(case, since))
}

// Each rule or moderator that has any of these appeals is listed once, with the right figures.
spec fn are_counts_for(counts: [Count], grouping: Grouping, decided: [Case]) -> Bool {
  counts.all_distinct(it => it.id)
    and every id: Text {
      if decided.any(case => counts_for(case, id, grouping)) { counts.any(it => it.id == id) }
    }
    and counts.all(it => {
      is_right(Total { decided: it.decided, overturned: it.overturned }, it.id, grouping, decided)
    })
}

spec fn is_right(total: Total, id: Str, grouping: Grouping, decided: [Case]) -> Bool {
  total.decided == decided.count(case => counts_for(case, id, grouping))
    and total.overturned == decided.count(case => {
      counts_for(case, id, grouping) and case.appeal?.decision?.answer == :overturn
    })
}

spec fn counts_for(case: Case, id: Str, grouping: Grouping) -> Bool {
  match grouping {
    :rule => case.subject.rule_id == id
    :moderator => case.verdicts().any(verdict => verdict.moderator_id == id)
  }
}

proof fn order_is_no_matter(counts: [Count], grouping: Grouping, a: [Case], b: [Case]) {
  require is_permutation(a, b) and are_counts_for(counts, grouping, a)
  claim are_counts_for(counts, grouping, b)
}
