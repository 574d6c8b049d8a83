// The lead's forms for adding a house rule and rewording one.
import editing { Draft }
import ../../src/house_rules { ListedRule }
import ./layout { Field, FormButtons, FormDialog, LongField }

pub view NewRuleDialog(on.close) {
  <FormDialog form_id="new-rule" label="New house rule" on.close={on.close()}>
    <form
      id="new-rule"
      on.submit={
        _ = await Server.house_rules.add(form)
        on.close()
      }
    >
      <h2>"New house rule"</h2>
      <Field label="Title" name="title" placeholder="No personal attacks" required autofocus/>
      <LongField label="What it means" name="text" required/>
      <FormButtons submit="Add rule" on.cancel={on.close()}/>
    </form>
  </FormDialog>
}

pub view RewordDialog(rule: ListedRule, on.close) {
  var draft = Draft.of(rule.wording)

  <FormDialog form_id="reword-rule" label="Reword a rule" on.close={on.close()}>
    <form
      id="reword-rule"
      edits={edit @draft}
      key={rule.id}
      on.submit={
        await Server.house_rules.reword(rule.id, form)
        on.close()
      }
    >
      <h2>"Reword a rule"</h2>
      <Field label="Title" value={edit @draft.title} required/>
      <LongField label="What it means" value={edit @draft.text} required/>
      <FormButtons submit="Save" on.cancel={on.close()}/>
    </form>
  </FormDialog>
}
