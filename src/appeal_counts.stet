// How many appeals were decided, and how many were overturned. None of this goes into agreement.
import fields
import server/backend { Now, Staff }
import ./access
import ./agreement { Period }
import ./cases { Case }
import ./labels
import ./state { State }

// The appeals of one rule's cases, or of those that one moderator judged.
pub data Count { id: Text, name: Text, decided: Int, overturned: Int }
pub Count is fields.Fields

pub data Counts { by_rule: List<Count>, by_moderator: List<Count> }

export query report(staff: Staff, db: State, now: Now, period: Period) -> Counts {
  decided = access.decided_appeals(db, staff, agreement.start_of(period, now))
  by_rule = totals(decided, :rule).map((id, total) => {
    rule = db.house_rules.get(id) else panic("a rule is never deleted")
    named(id, rule.wording.title, total)
  })

  by_moderator =
    totals(decided, :moderator).map((id, total) => named(id, labels.label_of(db, id), total))
  Counts { by_rule, by_moderator }
}

fn named(id: Str, name: Str, total: Total) -> Count {
  Count { id, name, decided: total.decided, overturned: total.overturned }
}

type Grouping = rule | moderator

data Total { decided: Int = 0, overturned: Int = 0 }

fn totals(decided: [Case], grouping: Grouping) -> Map<Text, Total> {
  var found = Map<Text, Total>()
  for case in decided {
    match (grouping, case.stage) {
      (:rule, _) => add_to(edit found, case.subject.rule_id, case)
      (:moderator, :decided(verdict)) => add_to(edit found, verdict.moderator_id, case)
      (:moderator, :compared(both)) => {
        add_to(edit found, both.first.moderator_id, case)
        add_to(edit found, both.second.moderator_id, case)
      }
      else => panic("only what the moderators decided is appealed")
    }
  }

  found
}

fn add_to(edit found: Map<Text, Total>, id: Str, case: Case) {
  edit total = found.get_or_insert(id, Total {})
  total.decided += 1
  if case.is_overturned() { total.overturned += 1 }
}
