// What the server saves, and the rules that it follows. Rows are held in memory, and each change is
// synced to a log on disk before the reply is sent.
part state/accounts, state/cases, state/forum, proofs/state

import server/members
import server/private_rows { Private }
import server/saved_state { Tx }
import server/store
import ./case_rules { Setting }
import ./cases { Case, Verdict }
import ./labels
import ./limits { Limit }
import ./roles { Actor, Badge, Role }
import ./texts { PostText, ReasonText, TopicTitle, UserName, Wording }

pub type State {
  // By user id. Show these to others, and not email addresses.
  pub names: Names = store.Table(),
  pub house_rules: store.Table<Text, HouseRule> = store.Table(),
  pub topics: Topics = store.Table(),
  pub posts: Posts = store.Table(),
  pub cases: Cases = store.Table(),

  // The first verdict of each double check, by case id. Its owner is the moderator who gave it.
  pub sealed_verdicts: SealedVerdicts = store.Table(),

  // By the member's id and one of its own, since a key isn't private and mustn't name the case.
  pub flags: Flags = store.Table(),

  // By case id. An owner isn't private, so theirs is `reason_owner` and not the appellant.
  pub appeal_reasons: AppealReasons = store.Table(),

  // By the invitee's id. One that was sent before senders were saved has no row.
  pub invitations: Invitations = store.Table(),

  // By user id. Someone who has never been ousted has no row.
  pub oustings: Oustings = store.Table(),

  // The most that one member may make in any 24 hours.
  pub post_limit: Limit = 50,
  pub flag_limit: Limit = 20,
}

pub State is store.Tables

pub const reason_owner = "leads"

pub const database = saved_state.Database<State>.new()

// Users sign in with an email address that they've shown is theirs. Their session is in a cookie.
pub const store_options: saved_state.Options = saved_state.Options {
  members: members.Options {
    token_transport: :cookie,
    names: :confirmed_emails,
    // This lets one lead remove another who has left.
    top_role: Role.lead.rank(),
  },
}

pub State is saved_state.Stored {
  keeps_members = true
  keeps_jobs = true
  staff_role = Role.moderator.rank()  // The lowest rank for an export that takes `Staff`.

  // This runs after every change, whichever mutation, job or sign-up made it. If a rule is broken,
  // nothing is saved. Each `proved require` also shows that no mutation can break its rule.
  fn rules(before: State, after: State, edit tx: Tx) {
    // A new table won't compile until it's listed here. Pass it to the rules about it.
    State {
      names,
      house_rules,
      topics,
      posts,
      cases: case_table,  // `cases` is a module.
      sealed_verdicts,
      flags,
      appeal_reasons,
      invitations,
      oustings,
      post_limit,
      flag_limit,
    } = after

    guard_names(before, names, invitations, edit tx)
    guard_invitations(before, invitations, oustings, edit tx)
    guard_posts(before, topics, posts, edit tx)
    guard_flags(before, flags, edit tx)
    guard_limits(before, posts, flags, edit tx)

    // The mutations use `Actor.of_tx`, so this doesn't share a slip in that.
    actor = Actor { id: tx.user_id, rank: tx.role }
    guard_cases(before, case_table, edit tx)
    guard_verdicts(before, case_table, sealed_verdicts, actor, edit tx)
    guard_appeals(before, case_table, appeal_reasons, actor, edit tx)

    // Leave a `proved require` here. Without one, those above aren't passed on to each mutation.
    only_lead = house_rules.all_changes(before.house_rules, (_, _, rule) => {
      tx.role == Role.lead.rank() and rule is not none
    })

    kept_only_lead =
      tx.keeps_rule("only a lead changes a house rule, and none is deleted", only_lead)
    proved require kept_only_lead

    lead_sets_limits = (post_limit, flag_limit) == (before.post_limit, before.flag_limit)
      or tx.role == Role.lead.rank()
    kept_lead_sets_limits = tx.keeps_rule("only a lead changes the limits", lead_sets_limits)
    proved require kept_lead_sets_limits
  }

  fn invariants(before: State, after: State, edit checks: saved_state.Checks) {
    seals_match = after.cases.all_changes(before.cases, (id, _, _) => after.seal_matches(id))
      and after.sealed_verdicts.all_changes(
        before.sealed_verdicts,
        (id, _, _) => after.seal_matches(id),
      )
    checks.guard_rule("a sealed case has a sealed verdict, from the same moderator", seals_match)
  }
}
