// The house rules.
import ../../src/house_rules
import ./shell { Shell }

view RulesScreen() at "/" in Shell {
  live rules = await Server.house_rules.list()

  <title>"House rules"</title>
  <h1>"House rules"</h1>
  if @rules.is_empty() { <p class="empty">"There are no house rules yet."</p> }
  for rule in @rules {
    <h2>{rule.wording.title}</h2>
    <p>{rule.wording.text}</p>
  }
}
