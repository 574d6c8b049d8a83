// The house rules, which everyone reads and the lead writes.
import icons { Icon }
import ../../src/house_rules { ListedRule }
import ../../src/roles { Role }
import ./layout { Empty }
import ./rule_forms { NewRuleDialog, RewordDialog }
import ./rule_notes { RuleNotes }
import ./shell { Shell }
import ../../src/account

view RulesScreen() at "/rules" in Shell {
  live me = await Server.account.me()
  live rules = await Server.house_rules.list()
  var is_adding = false

  <title>"House rules"</title>
  <header>
    <hgroup>
      <h1>"House rules"</h1>
      <p>"A flagged post is judged under the one rule that it was flagged for."</p>
    </hgroup>
    if @me.role is :lead {
      <button class="primary" on.click={@is_adding = true}>
        <Icon name={icons.plus}/>"New rule"
      </button>
    }
  </header>
  if @rules.is_empty() {
    <Empty icon={icons.book_open} title="There are no house rules yet.">
      "Posts can be flagged once the lead has written one."
    </Empty>
  }
  for rule in @rules.sorted_by(rule => rule.is_retired) {
    <RuleCard rule={rule} role={@me.role}/>
  }
  if @is_adding { <NewRuleDialog on.close={@is_adding = false}/> }
}

view RuleCard(rule: ListedRule, role: Role) {
  <article class="card stack rule" class.muted={rule.is_retired}>
    <div class="row">
      <h2>{rule.wording.title}</h2>
      if rule.is_retired { <span class="badge">"Retired"</span> }
      if role is :lead { <RuleButtons rule={rule}/> }
    </div>
    <p class="written">{rule.wording.text}</p>
    if role is not :member {
      <RuleNotes rule_id={rule.id} may_reword={role is :lead}/>
    }
  </article>
}

view RuleButtons(rule: ListedRule) {
  live verb = if rule.is_retired { "Restore" } else { "Retire" }
  var is_editing = false

  <div class="row end">
    <button
      class="ghost small"
      aria-label="Reword {rule.wording.title}"
      on.click={@is_editing = true}
    >
      "Reword"
    </button>
    <button
      class="ghost small"
      aria-label="{@verb} {rule.wording.title}"
      on.click={await Server.house_rules.set_retired(rule.id, not rule.is_retired)}
    >
      {@verb}
    </button>
  </div>
  if @is_editing {
    <RewordDialog rule={rule} on.close={@is_editing = false}/>
  }
}
