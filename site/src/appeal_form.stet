// Where someone asks a lead to look at a case again.
import widgets/toasts
import ../../src/appeals
import ../../src/cases { Choice }
import ./layout { FormButtons, FormDialog, LongField }
import ./local_times

// What's being appealed. `rule` is its title.
pub data Appealed { post_id: Text, rule_id: Text, rule: Text, outcome: Choice }

pub view AppealDialog(appealed: Appealed, on.close) {
  <FormDialog form_id="appeal" label="Appeal to the lead" on.close={on.close()}>
    <form
      id="appeal"
      key={"{appealed.post_id} {appealed.rule_id}"}
      on.submit={
        await Server.appeals.add(appealed.post_id, appealed.rule_id, form) catch e {
          fail local_times.localize(e)
        }

        toasts.show("Your appeal is in. You can follow it under Activity.", kind: :success)
        on.close()
      }
    >
      <hgroup>
        <h2>"Appeal to the lead"</h2>
        <p>
          match appealed.outcome {
            :remove => "The moderators removed your post under “{appealed.rule}”. "
            :keep => "The moderators have already kept this post under “{appealed.rule}”. "
          }
          "You can ask a lead to look again. A case is appealed only once."
        </p>
      </hgroup>
      <LongField label="Your reason" name="reason" required autofocus/>
      <p class="muted">
        "Only you and the leads can read your reason."
        if appealed.outcome is :keep {
          " Nobody is shown who appealed, and it counts as one of your flags."
        }
      </p>
      <FormButtons submit="Send appeal" on.cancel={on.close()}/>
    </form>
  </FormDialog>
}
