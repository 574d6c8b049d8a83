// The pieces of a case that several screens draw.
import avatar { Avatar }
import icons
import ../../src/case_log { Status }
import ../../src/cases { Answer, Choice }
import ../../src/named { NamedVerdict }
import ../../src/reviews { Brief }
import ./layout { Ago, RadioCard }
import ./rule_notes { RuleNotes }

pub table choice_label(choice: Choice) -> Str {
  :keep   => "Keep"
  :remove => "Remove"
}

pub table status_label(status: Status) -> Str {
  :needs_verdict        => "Needs a verdict"
  :needs_second_verdict => "Needs a second verdict"
  :needs_settling       => "With the lead"
  :kept                 => "Kept"
  :removed              => "Removed"
}

// How an appeal stands, by its answer.
pub table appeal_label(answer: Answer?) -> Str {
  none            => "Waiting"
  some(:uphold)   => "Upheld"
  some(:overturn) => "Overturned"
}

pub view StatusBadge(status: Status) {
  <span
    class="badge"
    class.success={status is :kept}
    class.danger={status is :removed}
    class.warning={status is :needs_settling}
  >
    {status_label(status)}
  </span>
}

pub view FlaggedPost(brief: Brief) {
  <figure class="flagged">
    <figcaption>
      if brief.in_reply_to is none { "The first post of " } else { "A reply in " }
      <strong>{brief.topic_title}</strong>
    </figcaption>
    <blockquote class="written">{brief.text}</blockquote>
    if brief.in_reply_to is some(first_post) {
      <details>
        <summary>"How the topic began"</summary>
        <p class="written">{first_post}</p>
      </details>
    }
  </figure>
}

pub view RulePanel(brief: Brief) {
  <aside class="stack">
    <div class="stack">
      <hgroup>
        <p class="eyebrow">"Flagged under"</p>
        <h2>{brief.rule.title}</h2>
      </hgroup>
      <p class="written">{brief.rule.text}</p>
    </div>
    <RuleNotes rule_id={brief.rule_id}/>
  </aside>
}

pub view ChoiceBadge(choice: Choice) {
  <span class="badge" class.success={choice is :keep} class.danger={choice is :remove}>
    {choice_label(choice)}
  </span>
}

pub view Verdicts(verdicts: List<NamedVerdict>) {
  <div class="verdicts">
    for i, verdict in verdicts key i {
      <DecidedBy name={verdict.name} at={verdict.given_at}>
        <ChoiceBadge choice={verdict.choice}/>
        <Remark text={verdict.remark}/>
      </DecidedBy>
    }
  </div>
}

// Who gave a verdict, a settlement or a decision, and when. `children` is what they said.
pub view DecidedBy(name: Str, at: Moment, children: view()) {
  <div class="verdict">
    <Avatar name={name}/>
    <div><strong>{name}</strong><small class="muted"><Ago at={at}/></small></div>
    children()
  </div>
}

// A split or an appeal. `children` is the form that decides it, and gives way to `refusal` if this
// lead may not. Only an appeal has a `reason`.
pub view CaseForLead(
  brief: Brief,
  number: Int,
  verdicts: List<NamedVerdict>,
  refusal: Text?,
  reason: Text? = none,
  children: view(),
) {
  <section aria-label="Case {number}">
    <h2>"Case {number}"</h2>
    <div class="bench">
      <RulePanel brief={brief}/>
      <div class="stack">
        <FlaggedPost brief={brief}/>
        <Verdicts verdicts={verdicts}/>
        if reason is some(words) {
          <h3 class="eyebrow">"The reason for the appeal"</h3>
          <p class="reason written">{words}</p>
        }
        if refusal is some(why) { <p class="alert warning">{why}</p> } else { children() }
      </div>
    </div>
  </section>
}

pub view Remark(text: Text?) {
  if text is some(words) { <p class="remark written">{words}</p> }
}

table choice_hint(choice: Choice) -> Str {
  :keep   => "It's within the rule."
  :remove => "It breaks the rule."
}

// A form's field called "choice". Neither option starts out chosen, so as not to sway anyone.
pub view ChoiceField(question: Str) {
  <fieldset class="options choices">
    <legend>{question}</legend>
    for choice in Choice.all {
      <RadioCard
        name="choice"
        value={choice.name}
        title={choice_label(choice)}
        hint={choice_hint(choice)}
        icon={if choice is :keep { icons.check } else { icons.x }}
        class={choice.name}
      />
    }
  </fieldset>
}
