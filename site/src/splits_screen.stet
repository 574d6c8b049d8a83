// Where the lead settles the cases that two moderators judged differently.
import icons
import widgets/toasts
import ../../src/splits
import ./case_parts { CaseForLead, ChoiceField }
import ./layout { Empty, LongField }
import ./lead_alerts { LeadAlerts }
import ./shell { Shell }

view SplitsScreen() at "/splits" in Shell {
  live waiting = await Server.splits.waiting()

  <title>"Splits"</title>
  <hgroup>
    <h1>"Splits"</h1>
    <p>"When two moderators differ, the post stays up until you decide."</p>
  </hgroup>
  <LeadAlerts/>
  if @waiting.is_empty() {
    <Empty icon={icons.handshake} title="There's nothing to settle.">
      "A case comes here when its two verdicts differ."
    </Empty>
  }
  for split in @waiting key split.brief.id {
    <CaseForLead
      brief={split.brief}
      number={split.number}
      verdicts={split.verdicts}
      refusal={split.refusal}
    >
      <SettleForm id={split.brief.id} number={split.number}/>
    </CaseForLead>
  }
}

view SettleForm(id: Text, number: Int) {
  <form
    key={id}
    on.submit={
      await Server.splits.settle(id, form)
      toasts.show("Case {number} is settled.", kind: :success)
    }
  >
    <ChoiceField question="Your decision"/>
    <LongField
      label="A note for next time"
      name="note"
      placeholder="Where does the line fall? Moderators will see this beside the rule."
      required
    />
    <div class="row">
      <button class="primary">"Settle case {number}"</button>
      <small class="muted">"It will still count as a split in the chart."</small>
    </div>
  </form>
}
