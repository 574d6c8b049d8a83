// The pieces of a case that several screens draw.
import avatar { Avatar }
import icons { Icon }
import ../../src/case_log { Status }
import ../../src/cases { Choice }
import ../../src/named { NamedVerdict }
import ../../src/reviews { Brief }
import ./layout { Ago }
import ./rule_notes { RuleNotes }

pub table choice_label(choice: Choice) -> Str {
  :keep   => "Keep"
  :remove => "Remove"
}

pub table status_label(status: Status) -> Str {
  :needs_verdict        => "Needs a verdict"
  :needs_second_verdict => "Needs a second verdict"
  :needs_settling       => "With the lead"
  :kept                 => "Kept"
  :removed              => "Removed"
}

pub view StatusBadge(status: Status) {
  <span
    class="badge"
    class.success={status is :kept}
    class.danger={status is :removed}
    class.warning={status is :needs_settling}
  >
    {status_label(status)}
  </span>
}

pub view FlaggedPost(brief: Brief) {
  <figure class="flagged">
    <figcaption>
      if brief.in_reply_to is none { "The first post of " } else { "A reply in " }
      <strong>{brief.topic_title}</strong>
    </figcaption>
    <blockquote class="written">{brief.text}</blockquote>
    if brief.in_reply_to is some(first_post) {
      <details>
        <summary>"How the topic began"</summary>
        <p class="written">{first_post}</p>
      </details>
    }
  </figure>
}

pub view RulePanel(brief: Brief) {
  <aside class="stack">
    <div class="stack">
      <hgroup>
        <p class="eyebrow">"Flagged under"</p>
        <h2>{brief.rule.title}</h2>
      </hgroup>
      <p class="written">{brief.rule.text}</p>
    </div>
    <RuleNotes rule_id={brief.rule_id}/>
  </aside>
}

pub view ChoiceBadge(choice: Choice) {
  <span class="badge" class.success={choice is :keep} class.danger={choice is :remove}>
    {choice_label(choice)}
  </span>
}

pub view Verdicts(verdicts: List<NamedVerdict>) {
  <div class="verdicts">
    for i, verdict in verdicts key i {
      <DecidedBy name={verdict.name} at={verdict.given_at}>
        <ChoiceBadge choice={verdict.choice}/>
        <Remark text={verdict.remark}/>
      </DecidedBy>
    }
  </div>
}

// Who gave a verdict, a settlement or a decision, and when. `children` is what they said.
pub view DecidedBy(name: Str, at: Moment, children: view()) {
  <div class="verdict">
    <Avatar name={name}/>
    <div><strong>{name}</strong><small class="muted"><Ago at={at}/></small></div>
    children()
  </div>
}

pub view Remark(text: Text?) {
  if text is some(words) { <p class="remark written">{words}</p> }
}

// A form's field called "choice". Neither option starts out chosen, so as not to sway anyone.
pub view ChoiceField(question: Str) {
  <fieldset class="options choices">
    <legend>{question}</legend>
    <ChoiceOption choice={:keep} icon={icons.check} hint="It's within the rule."/>
    <ChoiceOption choice={:remove} icon={icons.x} hint="It breaks the rule."/>
  </fieldset>
}

view ChoiceOption(choice: Choice, icon: icons.Drawing, hint: Str) {
  <label class="option {choice.name}">
    <input
      type="radio"
      name="choice"
      value={choice.name}
      aria-label={choice_label(choice)}
      required
    />
    <span><strong>{choice_label(choice)}</strong><small>{hint}</small></span>
    <Icon name={icon} class="end"/>
  </label>
}
