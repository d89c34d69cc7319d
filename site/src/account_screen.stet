// A user's own account.
import editing { Draft }
import ../../src/account
import ../../src/state { Name }
import ./layout { Field, Shell }

view AccountScreen() at "/account" in Shell {
  live me = await Server.account.me()

  <title>"Your account"</title>
  <h1>"Your account"</h1>
  <div class="columns">
    <section><h2>"Your name"</h2><NameForm saved={@me.name}/></section>
    <section><h2>"Your password for Changeover"</h2><PasswordForm/></section>
  </div>
}

view NameForm(saved: Name) {
  var draft = Draft.of(saved)

  <form edits={edit @draft} key={1} on.submit={await Server.account.rename(form)}>
    // A draft of one text has no field called "name", so this gives the server's refusals a place.
    <fieldset name="name">
      <Field label="Name" value={edit @draft} required autocomplete="name"/>
    </fieldset>
    <button>"Save name"</button>
  </form>
}

view PasswordForm() {
  var is_changed = false

  <form
    on.submit={
      @is_changed = false
      await Server.account.change_password(form)
      form.reset()
      @is_changed = true
    }
  >
    <Field
      label="Current password"
      name="old_password"
      type="password"
      required
      autocomplete="current-password"
    />
    <Field
      label="New password"
      name="new_password"
      type="password"
      required
      autocomplete="new-password"
    />
    <button class="primary">"Change password"</button>
    <p role="status">
      if @is_changed { "Your password has been changed." }
    </p>
  </form>
}
