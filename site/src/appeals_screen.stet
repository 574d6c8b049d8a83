// Where a lead upholds or overturns what the moderators decided.
import icons
import widgets/toasts
import ../../src/appeal_queue { WaitingAppeal }
import ../../src/cases { Answer, Choice }
import ./case_parts { CaseForLead }
import ./layout { Empty, LongField, Pages, RadioCard }
import ./shell { Shell }

view AppealsScreen(edit page: Int = 1) at "/appeals" in Shell {
  live waiting = await Server.appeal_queue.waiting(@page)

  <title>"Appeals"</title>
  <hgroup>
    <h1>"Appeals"</h1>
    <p>"What the moderators decided stands until you overturn it. The oldest appeal is first."</p>
  </hgroup>
  if @waiting.appeals.is_empty() {
    <Empty icon={icons.gavel} title="No appeals are waiting.">
      "A case comes here when someone asks you to look at it again."
    </Empty>
  }
  for appeal in @waiting.appeals key appeal.brief.id {
    <CaseForLead
      brief={appeal.brief}
      number={appeal.number}
      verdicts={appeal.verdicts}
      reason={appeal.reason}
      refusal={appeal.refusal}
    >
      <DecisionForm appeal={appeal}/>
    </CaseForLead>
  }
  <Pages paging={@waiting.paging} page={edit @page}/>
}

table answer_label(answer: Answer) -> Str {
  :uphold   => "Uphold"
  :overturn => "Overturn"
}

table effect_of(answer: Answer, outcome: Choice) -> Str {
  :uphold   | :keep   => "The moderators were right to keep it."
  :uphold   | :remove => "The moderators were right to remove it."
  :overturn | :keep   => "Remove it under this rule."
  :overturn | :remove => "Restore it, unless it's removed under another rule too."
}

view DecisionForm(appeal: WaitingAppeal) {
  <form
    key={appeal.brief.id}
    on.submit={
      await Server.appeal_queue.decide(appeal.brief.id, form)
      toasts.show("The appeal of case {appeal.number} is decided.", kind: :success)
    }
  >
    <fieldset class="options choices">
      <legend>"Your decision"</legend>
      for answer in Answer.all {
        <RadioCard
          name="answer"
          value={answer.name}
          title={answer_label(answer)}
          hint={effect_of(answer, appeal.outcome)}
        />
      }
    </fieldset>
    <LongField label="Your note" name="note" required/>
    <p class="muted">
      "The appellant will read this note, without your name. "
      "If you overturn the case, moderators will also see it beside the rule."
    </p>
    <div class="row">
      <button class="primary">"Decide case {appeal.number}"</button>
      <small class="muted">"The decision is final."</small>
    </div>
  </form>
}
