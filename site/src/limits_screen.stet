// Where the lead sets how much a member may do. For anyone else the query is refused.
import editing { Draft }
import widgets/toasts
import ../../src/limits { Limits }
import ./layout { Field }
import ./shell { Shell }

view LimitsScreen() at "/limits" in Shell {
  live saved = await Server.limits.current()

  <title>"Limits"</title>
  <hgroup>
    <h1>"Limits"</h1>
    <p>"How much each member may do in any 24 hours. Moderators and leads have no limit."</p>
  </hgroup>
  <LimitsForm saved={@saved}/>
}

view LimitsForm(saved: Limits) {
  var draft = Draft.of(saved)

  <form
    edits={edit @draft}
    key={1}
    on.submit={
      await Server.limits.set(form)
      toasts.show("The new limits apply from now.", kind: :success)
    }
  >
    <Field label="Posts, including replies" value={edit @draft.posts} inputmode="numeric" required/>
    <Field label="Flags" value={edit @draft.flags} inputmode="numeric" required/>
    <p class="muted">"An appeal of a post that was kept counts as a flag."</p>
    <button class="primary">"Save limits"</button>
  </form>
}
