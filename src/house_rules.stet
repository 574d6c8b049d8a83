// The house rules, which posts are flagged and judged under.
import server/backend { User }
import ./access
import ./state { State, Wording }

pub data ListedRule { key id: Text, wording: Wording, is_retired: Bool }

export query list(user: User, db: State) -> List<ListedRule> {
  access.house_rules(db, user)
    .map(((id, rule)) => ListedRule { id, wording: rule.wording, is_retired: rule.is_retired })
}
