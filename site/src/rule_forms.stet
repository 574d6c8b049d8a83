// The lead's forms for adding a house rule and rewording one.
import editing { Draft }
import widgets/dialog { Dialog }
import ../../src/house_rules { ListedRule }
import ./layout { Field, FormButtons, LongField }

pub view NewRuleDialog(on.close) {
  <Dialog aria-label="New house rule" on.close={on.close()}>
    <form
      on.submit={
        _ = await Server.house_rules.add(form)
        on.close()
      }
    >
      <h2>"New house rule"</h2>
      <Field label="Title" name="title" placeholder="No personal attacks" required autofocus/>
      <LongField label="What it means" name="text" required/>
      <FormButtons submit="Add rule" on.cancel={on.close()}/>
    </form>
  </Dialog>
}

pub view RewordDialog(rule: ListedRule, on.close) {
  var draft = Draft.of(rule.wording)

  <Dialog aria-label="Reword a rule" on.close={on.close()}>
    <form
      edits={edit @draft}
      key={rule.id}
      on.submit={
        await Server.house_rules.reword(rule.id, form)
        on.close()
      }
    >
      <h2>"Reword a rule"</h2>
      <Field label="Title" value={edit @draft.title} required/>
      <LongField label="What it means" value={edit @draft.text} required/>
      <FormButtons submit="Save" on.cancel={on.close()}/>
    </form>
  </Dialog>
}
