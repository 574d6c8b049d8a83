// Who may see and do what. Queries and mutations get their rows from these functions, and don't
// test the user themselves.
import calls
import server/backend { User }
import ./roles { Role }
import ./state { HouseRule, State }

// ## Roles

pub fn check_is_lead(rank: Int) {
  if rank != Role.lead.rank() { fail calls.forbidden("Only the lead can do that.") }
}

// ## House rules

// Every member may read them. They come oldest first, with their ids.
pub fn house_rules(db: State, _user: User) -> List<(Text, HouseRule)> {
  db.house_rules.all().to_list()
}

pub fn rule_to_change(db: State, user: User, id: Str) -> HouseRule {
  check_is_lead(user.role)
  db.house_rules.get(id) else fail calls.not_found("There's no such house rule.")
}
