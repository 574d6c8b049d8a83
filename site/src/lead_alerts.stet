// Tells the lead what the forum still needs before its flags can be judged.
import ../../src/house_rules
import ../../src/staffing

pub view LeadAlerts() {
  live rules = Server.house_rules.list()
  live status = Server.staffing.status()

  if @rules is some(found) and found.all(rule => rule.is_retired) {
    <Alert href="/rules" remedy="Write one">
      "Nothing can be flagged until there's a house rule."
    </Alert>
  }

  team = @status else return

  if team.stuck > 0 {
    <Alert href="/people" remedy="Appoint one">
      "{team.stuck.with_noun("case", "cases")} can't be finished without another moderator."
    </Alert>
  } else if team.moderators < 2 {
    <Alert href="/people" remedy="Appoint one">
      "A double check takes two moderators, and you have {team.moderators}."
    </Alert>
  }
}

view Alert(remedy: Str, children: view(), ...a) {
  <div class="alert warning"><p><span>children()</span> " " <a ...>{remedy}</a></p></div>
}
