// The record of one case.
import icons { Icon }
import ../../src/account
import ../../src/case_log { AppealFile, CaseFile }
import ./authors { Author }
import ./case_parts {
  ChoiceBadge, DecidedBy, FlaggedPost, Remark, RulePanel, StatusBadge, Verdicts, appeal_label,
}
import ./layout { Ago, BackLink }
import ./rule_notes { EditableNote }
import ./shell { Shell }

view CaseScreen(id: Text) at "/cases/{id}" in Shell {
  live case = await Server.case_log.one(id)
  live me = await Server.account.me()

  <title>"Case {@case.number}"</title>
  <hgroup>
    <BackLink href="/cases">"All cases"</BackLink>
    <div class="row"><h1>"Case {@case.number}"</h1><StatusBadge status={@case.status}/></div>
    <p>
      "Posted by "
      <Author name={@case.author} badge={@case.badge}/>
      " · flagged "
      <Ago at={@case.brief.opened_at}/>
      " · "
      <a href="/topics/{@case.place.topic_id}?page={@case.place.page}">"See the topic"</a>
    </p>
  </hgroup>
  <div class="bench">
    <RulePanel brief={@case.brief}/>
    <div class="stack">
      <FlaggedPost brief={@case.brief}/>
      <VerdictsAndSettlement case={@case}/>
      if @case.appeal is some(appeal) {
        <AppealRecord case_id={id} appeal={appeal} may_reword={@me.role is :lead}/>
      }
    </div>
  </div>
}

view VerdictsAndSettlement(case: CaseFile) {
  <h2>"What the moderators said"</h2>
  match case.status {
    :needs_verdict => <p class="muted">"Nobody has answered yet."</p>
    :needs_second_verdict => <div class="verdict">
      <Icon name={icons.lock}/>
      <p>
        if case.own_sealed_verdict is some(own) { "You said {own.choice.name}. " }
        "The first verdict is sealed until the second is in."
      </p>
      <Remark text={case.own_sealed_verdict?.remark}/>
    </div>
    else => <Verdicts verdicts={case.verdicts}/>
  }
  if case.settlement is some(settlement) {
    <h2>"How the lead settled it"</h2>
    <div class="verdicts">
      <DecidedBy name={settlement.name} at={settlement.settled_at}>
        <ChoiceBadge choice={settlement.choice}/>
      </DecidedBy>
    </div>
    <p class="note written">{settlement.note}</p>
  }
}

view AppealRecord(case_id: Text, appeal: AppealFile, may_reword: Bool) {
  var is_editing = false

  <h2>"The appeal"</h2>
  <p class="muted">
    "Appealed " <Ago at={appeal.made_at}/> "."
    if appeal.decision is none { " It's waiting for a lead." }
  </p>
  if appeal.reason is some(reason) { <p class="reason written">{reason}</p> }

  decision = appeal.decision else return

  <DecidedBy name={decision.name} at={decision.decided_at}>
    <span class="badge">{appeal_label(decision.answer)}</span>
  </DecidedBy>
  <EditableNote
    case_id={case_id}
    text={decision.note}
    is_on_appeal={true}
    is_editing={edit @is_editing}
  >
    if may_reword {
      <button class="link" on.click={@is_editing = true}>"Reword the note"</button>
    }
  </EditableNote>
}
