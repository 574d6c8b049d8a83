// The people that most scenes need.
import calls { Edit }
import test_tabs { BrowserTab, css }
import extra/data_table { Query }
import server/scenarios { TestClient }
import ./appeal_queue
import ./appeals
import ./case_log
import ./cases { Answer, Choice }
import ./flags
import ./forum
import ./house_rules
import ./limits { Limit, Limits }
import ./reviews
import ./splits
import ./texts { Wording }
import ./users { invited, joined, signed_in }

// Mo and Nia moderate. Ann writes the posts, and Bo flags them.
pub data Team {
  lead: TestClient,
  mo: TestClient,
  nia: TestClient,
  ann: TestClient,
  bo: TestClient,
  rule_id: Text,
}

pub fn Team.new(rule: Str = "Be kind") -> Team {
  lead = signed_in("lead")
  Team {
    mo: invited("Mo", :moderator).0,
    nia: invited("Nia", :moderator).0,
    ann: joined("Ann"),
    bo: joined("Bo"),
    rule_id: add_rule(lead, rule),
    lead,
  }
}

pub data Opened { id: Text, post_id: Text }

// Opens the next case, on a new topic.
pub fn Team.open_case(self, text: Str, rule_id: Text? = none) -> Opened {
  post_id = @ann.send(Server.forum.start_topic("About {text}", text))
  Opened { id: @flag(post_id, rule_id), post_id }
}

// Returns the id of the case that the flag opens.
pub fn Team.flag(self, post_id: Str, rule_id: Text? = none) -> Text {
  @bo.send(Server.flags.add(post_id, rule_id else @rule_id))
  @nia.send(Server.reviews.queue()).oldest.last()?.id else panic("no case was opened")
}

// Has Mo keep harmless posts until a double check is due, and then opens that case.
pub fn Team.open_third_case(self, text: Str, rule_id: Text? = none) -> Opened {
  opened = @lead.send(Server.case_log.list(Query {})).total
  for _ in 0..2 - opened % 3 { judge(@mo, @open_case("Harmless").id, :keep) }
  @open_case(text, rule_id)
}

// Opens a third case, and has two moderators judge it in turn. They're Mo and then Nia, unless
// `judges` names others.
pub fn Team.double_check(
  self,
  text: Str,
  first: Choice,
  second: Choice,
  rule_id: Text? = none,
  judges: (TestClient, TestClient)? = none,
) -> Opened {
  case = @open_third_case(text, rule_id)
  judge(judges?.0 else @mo, case.id, first)
  judge(judges?.1 else @nia, case.id, second)
  case
}

// Mo says remove and Nia keep, and the lead settles it as keep.
pub fn Team.settled_split(self, note: Str, rule_id: Text? = none) -> Opened {
  case = @double_check("Blunt", :remove, :keep, rule_id)
  @lead.send(Server.splits.settle(case.id, :keep, note))
  case
}

// Opens a case that needs one verdict, which Mo gives.
pub fn Team.decided_case(self, text: Str, choice: Choice, rule_id: Text? = none) -> Opened {
  case = @open_case(text, rule_id)
  judge(@mo, case.id, choice)
  case
}

pub fn Team.appeal(self, appellant: TestClient, case: Opened, reason: Str = "Look again.") {
  appellant.send(Server.appeals.add(case.post_id, @rule_id, reason))
}

pub fn Team.decide(self, case: Opened, answer: Answer, note: Str = "I've looked again.") {
  @lead.send(Server.appeal_queue.decide(case.id, answer, note))
}

// Whether a member can read the case's post.
pub fn Team.is_up(self, case: Opened) -> Bool {
  @bo.send(Server.forum.thread(case.post_id, 1)).posts[0].text is not none
}

pub fn judge(moderator: TestClient, case_id: Str, choice: Choice, remark: Str = "") {
  moderator.send(Server.reviews.give_verdict(case_id, choice, remark: remark))
}

// The texts of the posts in a moderator's queue.
pub fn queued(moderator: TestClient) -> List<Text> {
  moderator.send(Server.reviews.queue()).oldest.map(brief => brief.text)
}

// Each verdict in a case's record, as its moderator's name and their remark.
pub fn remarks_in(reader: TestClient, case_id: Str) -> List<(Text, Text?)> {
  reader.send(Server.case_log.one(case_id)).verdicts.map(it => (it.name, it.remark))
}

// The names, choices and remarks on the screen, in order.
pub fn verdicts_on(tab: BrowserTab) -> List<Text> {
  tab.texts(css(".verdict :is(strong, .badge, .remark)"))
}

// The numbers of the cases that a search on Cases finds, lowest first.
pub fn found_by(searcher: TestClient, search: Str) -> List<Int> {
  searcher.send(Server.case_log.list(Query { search, sort: "number" })).rows.map(row => row.number)
}

// Returns the new rule's id.
pub fn add_rule(lead: TestClient, title: Str) -> Text {
  lead.send(Server.house_rules.add(Wording { title, text: "What {title} means." }))
}

pub fn set_limits(lead: TestClient, posts: Limit = 50, flags: Limit = 20) {
  change = Edit.of(lead.send(Server.limits.current()), Limits { posts, flags })
  _ = lead.send(Server.limits.set(change))
}
