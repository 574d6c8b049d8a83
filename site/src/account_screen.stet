// A user's own account.
import editing { Draft }
import widgets/toasts
import ../../src/account
import ../../src/texts { UserName }
import ./layout { Field }
import ./shell { Shell }

view AccountScreen() at "/account" in Shell {
  live me = await Server.account.me()

  <title>"Your account"</title>
  <hgroup><h1>"Your account"</h1><p>"You're a {@me.role.name} here."</p></hgroup>
  <div class="columns">
    <section><h2>"Name"</h2><NameForm name={@me.name}/></section>
    <section><h2>"Password"</h2><PasswordForm/></section>
  </div>
}

view NameForm(name: UserName) {
  var draft = Draft.of(name)

  <form
    edits={edit @draft}
    key={1}
    on.submit={
      await Server.account.rename(form)
      toasts.show("Your name has been changed.", kind: :success)
    }
  >
    <Field label="What others see" value={edit @draft} required autocomplete="nickname"/>
    <button>"Change name"</button>
  </form>
}

view PasswordForm() {
  var is_changed = false

  <form
    on.submit={
      @is_changed = false
      await Server.account.change_password(form)
      form.reset()
      @is_changed = true
    }
  >
    <Field
      label="Current password"
      name="old_password"
      type="password"
      required
      autocomplete="current-password"
    />
    <Field
      label="New password"
      name="new_password"
      type="password"
      required
      autocomplete="new-password"
    />
    <button>"Change password"</button>
    <p role="status">
      if @is_changed { "Your password has been changed." }
    </p>
  </form>
}
