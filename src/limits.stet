// How much a member may post and flag in any 24 hours.
import calls { Edit }
import server/backend { Staff }
import ./access
import ./state { State }

pub type Limit = Int where 1 <= it <= 100_000, "Enter a whole number from 1 to 100,000."

pub data Limits { posts: Limit, flags: Limit }

export query current(staff: Staff, db: State) -> Limits { access.limits_to_change(db, staff) }

export mutation set(staff: Staff, edit db: State, change: Edit<Limits>) -> Limits {
  chosen = change.over(access.limits_to_change(db, staff))
  db.post_limit = chosen.posts
  db.flag_limit = chosen.flags
  chosen
}
