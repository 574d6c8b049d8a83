// The record of one case.
import icons { Icon }
import ../../src/case_log { CaseFile }
import ./authors { Author }
import ./case_parts { FlaggedPost, RulePanel, StatusBadge, Verdicts }
import ./layout { Ago, BackLink }
import ./shell { Shell }

view CaseScreen(id: Text) at "/cases/{id}" in Shell {
  live case = await Server.case_log.one(id)

  <title>"Case {@case.number}"</title>
  <hgroup>
    <BackLink href="/cases">"All cases"</BackLink>
    <div class="row"><h1>"Case {@case.number}"</h1><StatusBadge status={@case.status}/></div>
    <p>
      "Posted by "
      <Author name={@case.author} badge={@case.badge}/>
      " · flagged "
      <Ago at={@case.brief.opened_at}/>
      " · "
      <a href="/topics/{@case.place.topic_id}?page={@case.place.page}">"See the topic"</a>
    </p>
  </hgroup>
  <div class="bench">
    <RulePanel brief={@case.brief}/>
    <div class="stack">
      <FlaggedPost brief={@case.brief}/>
      <Decisions case={@case}/>
    </div>
  </div>
}

view Decisions(case: CaseFile) {
  <h2>"What the moderators said"</h2>
  match case.status {
    :needs_verdict => <p class="muted">"Nobody has answered yet."</p>
    :needs_second_verdict => <div class="verdict">
      <Icon name={icons.lock}/>
      <p>
        if case.own_sealed_choice is some(choice) { "You said {choice.name}. " }
        "The first verdict is sealed until the second is in."
      </p>
    </div>
    else => <Verdicts verdicts={case.verdicts}/>
  }
  if case.ruling is some(ruling) {
    <h2>"How the lead settled it"</h2>
    <Verdicts verdicts={[ruling.decision]}/>
    <p class="note written">{ruling.note}</p>
  }
}
