// Where a member says which house rule a post breaks.
import widgets/dialog { Dialog }
import widgets/toasts
import ../../share/appealing { may_appeal_code }
import ../../src/flags
import ../../src/house_rules { ListedRule }
import ./appeal_form { AppealDialog, Appealed }
import ./layout { FormButtons, RadioCard }
import ./local_times

pub view FlagDialog(post_id: Text, rules: List<ListedRule>, on.close) {
  var offered: Appealed? = none

  fn send_flag(rule_id: Text) {
    rule = rules.first_where(it => it.id == rule_id)?.wording.title else ""
    await Server.flags.add(post_id, rule_id) catch e {
      if e.code != may_appeal_code { fail local_times.localize(e) }
      @offered = Appealed { post_id, rule_id, rule, outcome: :keep }
      return
    }

    toasts.show("Thank you. The moderators will take a look.", kind: :success)
    on.close()
  }

  if @offered is some(appealed) {
    <AppealDialog appealed={appealed} on.close={on.close()}/>
    return
  }

  <Dialog aria-label="Flag this post" on.close={on.close()}>
    <form key={post_id} on.submit={await send_flag(form)}>
      <hgroup>
        <h2>"Which rule does it break?"</h2>
        <p>"Nobody is shown who flagged a post, not even the moderators."</p>
      </hgroup>
      <fieldset class="options" aria-label="House rules">
        for rule in rules {
          <RadioCard
            name="rule_id"
            value={rule.id}
            title={rule.wording.title}
            hint={rule.wording.text}
          />
        }
      </fieldset>
      <FormButtons submit="Send flag" on.cancel={on.close()}/>
    </form>
  </Dialog>
}
