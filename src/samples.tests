// Sample rows, and a way to try a change on them, for the tests that need no server.
import server/saved_state
import ./cases {
  Answer, Appeal, Case, Choice, Decision, DoubleCheck, Settlement, Stage, Subject, Verdict,
}
import ./roles { Role }
import ./state { Post, State }
import ./texts { Wording }

pub fn post_by(author_id: Str, text: Str = "Help.") -> Post {
  Post { topic_id: "post", author_id, text, posted_at: Moment.epoch() }
}

pub const wording = Wording { title: "Be kind", text: "No insults." }

pub fn verdict(moderator_id: Str, choice: Choice) -> Verdict {
  Verdict { moderator_id, choice, given_at: Moment.epoch() }
}

// Mo answers first, and Nia second.
pub fn mo_and_nia(first: Choice, second: Choice) -> DoubleCheck {
  DoubleCheck { first: verdict("mo", first), second: verdict("nia", second) }
}

pub fn settlement(lead_id: Str, choice: Choice, note: Str = "Jokes are fine.") -> Settlement {
  Settlement { lead_id, choice, note, settled_at: Moment.epoch() }
}

pub fn case_at(number: Int, stage: Stage, post_id: Str = "post", rule_id: Str = "kind") -> Case {
  Case { number, subject: Subject { post_id, rule_id, wording }, opened_at: Moment.epoch(), stage }
}

pub fn decision(lead_id: Str, answer: Answer, note: Str = "Jokes are fine.") -> Decision {
  Decision { lead_id, answer, note, decided_at: Moment.epoch() }
}

pub fn appealed(case: Case, decision: Decision? = none) -> Case {
  Case { ..case, appeal: Appeal { made_at: Moment.epoch(), decision } }
}

// Returns the name of the first rule that the edit breaks, or none if it's allowed.
pub fn editing(user_id: Str, role: Role, before: State, make_edit: fn(edit State)) -> Text? {
  var after = copy before, tx = saved_state.fake_tx(user_id, Moment.epoch(), role.rank())
  make_edit(edit after)
  saved_state.run_rules(before, after, edit tx)
  tx.broken_rule.map(rule => "{rule.text()}")
}
