// Whether the team has enough moderators for the cases that are waiting.
import server/backend { Staff }
import ./access
import ./roles { Role }
import ./state { database }

// `stuck` counts the cases that today's moderators can't finish.
pub data Staffing { moderators: Int, stuck: Int }

export query status(staff: Staff) -> Staffing {
  active = database.members().list().items.filter(it => not it.disabled and not it.invited)
  moderator_ids = active.filter(it => it.role == Role.moderator.rank()).map(it => it.id)
  stuck = access.count_stuck_cases(database.state(), staff, moderator_ids)
  Staffing { moderators: moderator_ids.size, stuck }
}
