// What the server saves, and the rules that it follows. Rows are held in memory, and each change is
// synced to a log on disk before the reply is sent.
import server/members
import server/saved_state
import server/store
import ./roles { Role }

// A form shows the message that follows each `where`.
pub type UserName = Text
  where not it.is_blank() and it.char_count() <= 100, "Enter a name of up to 100 characters."

pub type RuleTitle = Text
  where not it.is_blank() and it.char_count() <= 60, "Name the rule in up to 60 characters."

pub type RuleText = Text
  where not it.is_blank() and it.char_count() <= 600, "Explain the rule in up to 600 characters."

pub data Wording { title: RuleTitle, text: RuleText }
pub data HouseRule { wording: Wording, is_retired: Bool = false }

pub type State {
  // By user id. Show these to others, and not email addresses.
  pub names: store.Table<Text, UserName> = store.Table(),
  pub house_rules: store.Table<Text, HouseRule> = store.Table(),  // by id
}

pub State is store.Tables

pub const database = saved_state.Database<State>.new()

// Users sign in with an email address that they've shown is theirs. Their session is in a cookie.
pub const store_options: saved_state.Options = saved_state.Options {
  members: members.Options {
    token_transport: :cookie,
    names: :confirmed_emails,
    // This lets one lead remove another who has left.
    top_role: Role.lead.rank(),
  },
}

pub State is saved_state.Stored {
  keeps_members = true
  keeps_jobs = true
  staff_role = Role.moderator.rank()  // The lowest rank for an export that takes `Staff`.

  // This runs after every change, whichever mutation, job or sign-up made it. If a rule is broken,
  // nothing is saved. To add a rule, copy one of these, and test it in state.tests.
  fn rules(before: State, after: State, edit tx: saved_state.Tx) {
    // A new table won't compile until it's listed here. Give it a rule, or write `name: _`.
    State { names, house_rules } = after

    only_own_name = names.all_changes(before.names, (member_id, _, _) => member_id == tx.user_id)
    tx.guard_rule(
      "only the team can set someone else's name",
      only_own_name or tx.role >= Role.moderator.rank(),
    )

    only_lead = house_rules.all_changes(before.house_rules, (_, _, rule) => {
      tx.role == Role.lead.rank() and rule is not none
    })

    kept_only_lead =
      tx.keeps_rule("only a lead changes a house rule, and none is deleted", only_lead)
    proved require kept_only_lead
  }
}
