// What the server saves, and the rules that it follows. Rows are held in memory, and each change is
// synced to a log on disk before the reply is sent.
part proofs/state

import server/members
import server/private_rows { Private }
import server/saved_state
import server/store
import ./case_rules { Setting }
import ./cases { Case, Verdict }
import ./labels
import ./limits { Limit }
import ./roles { Actor, Badge, Role }
import ./texts { PostText, ReasonText, TopicTitle, UserName, Wording }

pub data NameIndexes { likeness: store.Index<Text> }

pub NameIndexes is store.Indexes<Text, UserName> {
  fn add_keys(edit self, _id: Text, name: UserName) { @likeness.add(labels.likeness_key(name)) }
}

// An invitation that hasn't been accepted. `times_ousted` is its sender's count when they sent it.
pub data Pending { sender_id: Text, times_ousted: Int }
pub data PendingIndexes { sender: store.Index<Text> }

pub PendingIndexes is store.Indexes<Text, Pending> {
  fn add_keys(edit self, _invitee_id: Text, invitation: Pending) {
    @sender.add(invitation.sender_id)
  }
}

// How often someone has been disabled or demoted, and how far the clearing of their invitations has
// got. `cleared_through` is an invitee's id.
pub data Ousting { count: Int, cleared_through: Text = "", next_batch_at: Moment? = none }
pub data OustingIndexes { next_batch: store.Due }

pub OustingIndexes is store.Indexes<Text, Ousting> {
  fn add_keys(edit self, _id: Text, ousting: Ousting) { @next_batch.add(ousting.next_batch_at) }
}

pub data HouseRule { wording: Wording, is_retired: Bool = false }

// A topic has the same id as its first post.
pub data Topic { title: TopicTitle, last_post_id: Text }
pub data TopicIndexes { last_post: store.Index<Text> }

pub TopicIndexes is store.Indexes<Text, Topic> {
  fn add_keys(edit self, _id: Text, topic: Topic) { @last_post.add(topic.last_post_id) }
}

pub data Post {
  topic_id: Text,
  author_id: Text,
  text: PostText,
  posted_at: Moment,
  badge: Badge? = none,  // A post that was saved before there were badges has none.
}

pub data PostIndexes {
  topic: store.Index<Text>,
  author: store.Index<Text>,
  author_and_time: store.Index<(Text, Moment)>,
}

pub PostIndexes is store.Indexes<Text, Post> {
  fn add_keys(edit self, _id: Text, post: Post) {
    @topic.add(post.topic_id)
    @author.add(post.author_id)
    @author_and_time.add((post.author_id, post.posted_at))
  }
}

pub data CaseIndexes {
  number: store.Index<Int>,
  post_and_rule: store.Index<(Text, Text)>,
  needs_verdict: store.Index<Int>,
  needs_settling: store.Index<Int>,
  compared: store.Index<Moment>,        // by when the second verdict was given
  noted: store.Index<(Text, Moment)>,   // by rule, if it has a note for next time
  appealed_removal: store.Index<Text>,  // by post
  waiting_appeal: store.Index<Moment>,  // by when it was made
  decided_appeal: store.Index<Moment>,  // by when it was decided
  removed_post: store.Index<Text>,      // Nothing else records that a post was removed.
}

pub CaseIndexes is store.Indexes<Text, Case> {
  fn add_keys(edit self, _id: Text, case: Case) {
    @number.add_unique(case.number)
    @post_and_rule.add_unique((case.subject.post_id, case.subject.rule_id))
    if case.needs_verdict() { @needs_verdict.add(case.number) }
    if case.needs_settling() { @needs_settling.add(case.number) }
    if case.double_check() is some(both) { @compared.add(both.second.given_at) }
    if case.settlement() is some(settlement) {
      @noted.add((case.subject.rule_id, settlement.settled_at))
    }

    if case.decision() is some(decision) and decision.answer is :overturn {
      @noted.add((case.subject.rule_id, decision.decided_at))
    }

    if case.appeal is some(appeal) {
      if case.appeal_deadline() is not none { @appealed_removal.add(case.subject.post_id) }
      match appeal.decision {
        none => @waiting_appeal.add(appeal.made_at)
        some(decision) => @decided_appeal.add(decision.decided_at)
      }
    }

    if case.outcome() == :remove { @removed_post.add(case.subject.post_id) }
  }
}

// An appeal of a keep is saved as a flag too. That counts it toward the limit, and is the only
// record of who made it.
pub data Flag { case_id: Text, flagged_at: Moment, is_appeal: Bool = false }
pub data FlagIndexes { owner_and_time: store.Index<(Text, Moment)> }

// An index isn't private, but this one says no more than a flag's key, whose id shows its time.
pub FlagIndexes is store.Indexes<(Text, Text), Private<Flag>> {
  fn add_keys(edit self, _key: (Text, Text), flag: Private<Flag>) {
    @owner_and_time.add((flag.owner, flag.read_for_index(@owner_and_time).flagged_at))
  }
}

pub type State {
  // By user id. Show these to others, and not email addresses.
  pub names: store.Table<Text, UserName, store.InMemory, NameIndexes> = store.Table(),
  pub house_rules: store.Table<Text, HouseRule> = store.Table(),
  pub topics: store.Table<Text, Topic, store.InMemory, TopicIndexes> = store.Table(),
  pub posts: store.Table<Text, Post, store.InMemory, PostIndexes> = store.Table(),
  pub cases: store.Table<Text, Case, store.InMemory, CaseIndexes> = store.Table(),

  // The first verdict of each double check, by case id. Its owner is the moderator who gave it.
  pub sealed_verdicts: store.Table<Text, Private<Verdict>> = store.Table(),

  // By the member's id and one of its own, since a key isn't private and mustn't name the case.
  pub flags: store.Table<(Text, Text), Private<Flag>, store.InMemory, FlagIndexes> = store.Table(),

  // By case id. An owner isn't private, so theirs is `reason_owner` and not the appellant.
  pub appeal_reasons: store.Table<Text, Private<ReasonText>> = store.Table(),

  // By the invitee's id. One that was sent before senders were saved has no row.
  pub invitations: store.Table<Text, Pending, store.InMemory, PendingIndexes> = store.Table(),

  // By user id. Someone who has never been ousted has no row.
  pub oustings: store.Table<Text, Ousting, store.InMemory, OustingIndexes> = store.Table(),

  // The most that one member may make in any 24 hours.
  pub post_limit: Limit = 50,
  pub flag_limit: Limit = 20,
}

pub State is store.Tables

pub const reason_owner = "leads"

pub const database = saved_state.Database<State>.new()

// Users sign in with an email address that they've shown is theirs. Their session is in a cookie.
pub const store_options: saved_state.Options = saved_state.Options {
  members: members.Options {
    token_transport: :cookie,
    names: :confirmed_emails,
    // This lets one lead remove another who has left.
    top_role: Role.lead.rank(),
  },
}

pub State is saved_state.Stored {
  keeps_members = true
  keeps_jobs = true
  staff_role = Role.moderator.rank()  // The lowest rank for an export that takes `Staff`.

  // This runs after every change, whichever mutation, job or sign-up made it. If a rule is broken,
  // nothing is saved. Each `proved require` also shows that no mutation can break its rule.
  fn rules(before: State, after: State, edit tx: saved_state.Tx) {
    // A new table won't compile until it's listed here. Give it a rule, or write `name: _`.
    State {
      names,
      house_rules,
      topics,
      posts,
      cases: _,
      sealed_verdicts,
      flags,
      appeal_reasons,
      invitations,
      oustings,
      post_limit,
      flag_limit,
    } = after

    only_own_name = names.all_changes(before.names, (member_id, _, name) => {
      member_id == tx.user_id or (name is none and tx.members.get(member_id) is none)
    })

    tx.guard_rule(
      "only the team can set someone else's name",
      only_own_name or tx.role >= Role.moderator.rank(),
    )

    own_invitations = invitations.all_new_values(
      before.invitations,
      it => (it.sender_id, it.times_ousted),
      ((id, count)) => id == tx.user_id and count == (oustings.get(id)?.count else 0),
    )

    kept_own_invitations =
      tx.keeps_rule("an invitation is saved as its sender's, as of now", own_invitations)
    proved require kept_own_invitations

    oustings_stay = oustings.all_changes(before.oustings, (_, was, now) => {
      now is some(ousting) and ousting.count >= (was?.count else 0)
    })

    kept_oustings_stay = tx.keeps_rule("an ousting is never forgotten", oustings_stay)
    proved require kept_oustings_stay

    only_lead = house_rules.all_changes(before.house_rules, (_, _, rule) => {
      tx.role == Role.lead.rank() and rule is not none
    })

    kept_only_lead =
      tx.keeps_rule("only a lead changes a house rule, and none is deleted", only_lead)
    proved require kept_only_lead

    lead_sets_limits = (post_limit, flag_limit) == (before.post_limit, before.flag_limit)
      or tx.role == Role.lead.rank()
    kept_lead_sets_limits = tx.keeps_rule("only a lead changes the limits", lead_sets_limits)
    proved require kept_lead_sets_limits

    own_posts = posts.all_new_values(before.posts, post => post.author_id, id => id == tx.user_id)
    kept_own_posts = tx.keeps_rule("nobody posts in someone else's name", own_posts)
    proved require kept_own_posts

    true_badges = posts.all_new_values(
      before.posts,
      post => post.badge,
      badge => {
        (badge == :lead) == (tx.role == Role.lead.rank())
          and (badge == :moderator) == (tx.role == Role.moderator.rank())
      },
    )

    kept_true_badges =
      tx.keeps_rule("a post has the badge of the role it's written in", true_badges)
    proved require kept_true_badges

    own_flags = flags.all_old_rows(before.flags, _ => false)
      and flags.all_new_values(before.flags, flag => flag.owner, id => id == tx.user_id)
    kept_own_flags = tx.keeps_rule("nobody flags in someone else's name", own_flags)
    proved require kept_own_flags

    dated_now = posts.all_new_values(before.posts, post => post.posted_at, at => at == tx.now)
      and flags.all_changes(before.flags, (_, _, flag) => {
        flag is some(row) and row.read(private_rows.read_as(row.owner))?.flagged_at == tx.now
      })

    kept_dated_now = tx.keeps_rule("a post or a flag is dated when it's made", dated_now)
    proved require kept_dated_now

    within_limits = tx.role >= Role.moderator.rank()
      or (posts.size() - before.posts.size() <= limits.posts_left(before, tx.user_id, tx.now)
        and flags.size() - before.flags.size() <= limits.flags_left(before, tx.user_id, tx.now))
    kept_within_limits = tx.keeps_rule("a member stays within the limits", within_limits)
    proved require kept_within_limits

    words_stay = posts.all_old_rows(before.posts, _ => false)
      and topics.all_changes(
        before.topics,
        (_, was, now) => was is none or was?.title == now?.title,
      )
    kept_words_stay = tx.keeps_rule("a post is never edited or deleted", words_stay)
    proved require kept_words_stay

    in_turn = after.cases.all_changes(before.cases, (_, was, now) => {
      was is not none or (now is some(case) and before.is_next_case(case))
    })

    kept_in_turn = tx.keeps_rule("a new case takes the next number, and has no verdict", in_turn)
    proved require kept_in_turn

    // The unique index would refuse a second case too, but only by failing someone's flag.
    one_each = after.cases.all_new_values(
      before.cases,
      case => (case.subject.post_id, case.subject.rule_id),
      subject => after.cases.count_by(it => it.post_and_rule, subject) <= 1,
    )

    kept_one_each = tx.keeps_rule("a post has at most one case under each rule", one_each)
    proved require kept_one_each

    cases_stay = after.all_case_edits(before, (_, was, now) => case_rules.is_same_case(was, now))
    kept_cases_stay = tx.keeps_rule("a case keeps its number, its post and its rule", cases_stay)
    proved require kept_cases_stay

    verdicts_stay = sealed_verdicts.all_old_rows(before.sealed_verdicts, _ => false)
      and after.all_case_edits(before, (id, was, now) => {
        row = before.sealed_verdicts.get(id) else return case_rules.keeps_verdicts(was, now, none)
        case_rules.keeps_verdicts(was, now, row.read(private_rows.read_as(row.owner)))
      })

    kept_verdicts_stay = tx.keeps_rule("a verdict is never changed or taken back", verdicts_stay)
    proved require kept_verdicts_stay

    actor = Actor { id: tx.user_id, rank: tx.role }
    fair_verdicts = after.all_case_edits(before, (_, was, now) => {
      case_rules.is_fair_verdict(was, now, actor, before.posts.get(was.subject.post_id)?.author_id)
    })

    kept_fair_verdicts = tx.keeps_rule(
      "only a moderator judges a case, once, and not on their own post",
      fair_verdicts,
    )
    proved require kept_fair_verdicts

    // The rule above only sees a case's stage. This one ties the sealed row to that.
    own_seals = sealed_verdicts.all_changes(before.sealed_verdicts, (id, _, new_row) => {
      row = new_row else return false
      row.read(private_rows.read_as(tx.user_id))?.moderator_id == tx.user_id
        and before.cases.get(id)?.stage == :unreviewed
        and after.cases.get(id)?.stage == :sealed(tx.user_id)
    })

    seals_saved = after.all_case_edits(before, (id, _, now) => {
      now.stage is not :sealed(_)
        or (sealed_verdicts.has(id) and not before.sealed_verdicts.has(id))
    })

    kept_own_seals = tx.keeps_rule(
      "whoever seals a case saves its verdict, as their own and in their own name",
      own_seals and seals_saved,
    )
    proved require kept_own_seals

    fair_settlements =
      after.all_case_edits(before, (_, was, now) => case_rules.is_fair_settlement(was, now, actor))
    kept_fair_settlements =
      tx.keeps_rule("a split is settled once, by a lead who didn't judge it", fair_settlements)
    proved require kept_fair_settlements

    fair_appeals = after.all_case_edits(before, (_, was, now) => {
      case_rules.is_fair_appeal(was, now, actor, before.setting_of(was, tx.now))
    })

    kept_fair_appeals = tx.keeps_rule("a case is appealed once, by someone who may", fair_appeals)
    proved require kept_fair_appeals

    reasons_stay = appeal_reasons.all_old_rows(before.appeal_reasons, _ => false)
    kept_reasons_stay = tx.keeps_rule("an appeal's reason is never changed", reasons_stay)
    proved require kept_reasons_stay

    fair_decisions = after.all_case_edits(before, (_, was, now) => {
      case_rules.is_fair_decision(was, now, actor, before.posts.get(was.subject.post_id)?.author_id)
    })

    kept_fair_decisions = tx.keeps_rule(
      "an appeal is decided once, by a lead who neither judged the case nor wrote the post",
      fair_decisions,
    )
    proved require kept_fair_decisions
  }

  fn invariants(before: State, after: State, edit checks: saved_state.Checks) {
    seals_match = after.cases.all_changes(before.cases, (id, _, _) => after.seal_matches(id))
      and after.sealed_verdicts.all_changes(
        before.sealed_verdicts,
        (id, _, _) => after.seal_matches(id),
      )
    checks.guard_rule("a sealed case has a sealed verdict, from the same moderator", seals_match)
  }
}

pub spec fn State.all_cases(self) -> [Case] { @cases.entries().map(it => it.1) }

fn State.is_next_case(self, case: Case) -> Bool {
  case.number == @cases.size() + 1
    and case.stage is :unreviewed
    and @posts.has(case.subject.post_id)
    and @house_rules.get(case.subject.rule_id) == HouseRule { wording: case.subject.wording }
}

fn State.setting_of(self, case: Case, time: Moment) -> Setting {
  Setting {
    author_id: @posts.get(case.subject.post_id)?.author_id,
    is_post_up: @cases.all_with_key(it => it.removed_post, case.subject.post_id).keys().is_empty(),
    is_rule_current: @house_rules.get(case.subject.rule_id)?.is_retired == false,
    time,
  }
}

// Tests each case that was there before and has changed. None may be deleted.
fn State.all_case_edits(self, before: State, rule: fn(Text, Case, Case) -> Bool) -> Bool {
  @cases.all_changes(before.cases, (id, old_case, new_case) => {
    was = old_case else return true
    new_case is some(now) and rule(id, was, now)
  })
}

fn State.seal_matches(self, case_id: Str) -> Bool {
  owner = @sealed_verdicts.get(case_id)?.owner
  case = @cases.get(case_id) else return owner is none
  if case.stage is :sealed(moderator_id) { return owner == moderator_id }
  owner == case.double_check()?.first.moderator_id
}
