// The house rules, which posts are flagged and judged under.
import calls { Edit }
import unicode
import server/backend { Tx, User }
import ./access
import ./state { HouseRule, State }
import ./texts { Wording }
import ./unseen

pub data ListedRule { key id: Text, wording: Wording, is_retired: Bool }

export query list(user: User, db: State) -> List<ListedRule> {
  access.house_rules(db, user).map(((id, rule)) => {
    ListedRule { id, wording: rule.wording, is_retired: rule.is_retired }
  })
}

export mutation add(user: User, edit db: State, edit tx: Tx, wording: Wording) -> Text {
  access.check_may_change_rules(user)
  id = tx.new_id()
  check_title_is_free(db, user, id, wording.title)
  db.house_rules.insert(id, HouseRule { wording })
  id
}

export mutation reword(user: User, edit db: State, id: Text, change: Edit<Wording>) -> Wording {
  rule = access.rule_to_change(db, user, id)
  wording = change.over(rule.wording)
  check_title_is_free(db, user, id, wording.title)
  db.house_rules.put(id, HouseRule { ..rule, wording })
  wording
}

export mutation set_retired(user: User, edit db: State, id: Text, is_retired: Bool) {
  rule = access.rule_to_change(db, user, id)
  db.house_rules.put(id, HouseRule { ..rule, is_retired })
}

// Two rules with one title couldn't be told apart in the chart, which has the retired ones too.
fn check_title_is_free(db: State, user: User, id: Str, title: Str) {
  // Twins that were saved before titles were compared in this way can still have their text
  // reworded.
  if db.house_rules.get(id)?.wording.title == title { return }

  wanted = title_key(title)
  is_taken = access.house_rules(db, user)
    .any(((other_id, other)) => { other_id != id and title_key(other.wording.title) == wanted })

  if is_taken {
    fail calls.invalid("There's already a rule with that title.", field: "title")
  }
}

fn title_key(title: Str) -> Text { unicode.name_key(unseen.as_seen(title)) }
