// A user's own account.
import editing { Draft }
import widgets/toasts
import ../../src/account { Me }
import ./layout { Field, Shell }

view AccountScreen() at "/account" in Shell {
  live me = await Server.account.me()

  <title>"Your account"</title>
  <h1>"Your account"</h1>
  <div class="columns"><PreferencesForm me={@me}/><PasswordForm/></div>
}

view PreferencesForm(me: Me) {
  var draft = Draft.of(me.preferences)

  <form
    class="card"
    edits={edit @draft}
    key={me.id}
    on.submit={
      await Server.account.update(form)
      toasts.show("Saved", kind: :success)
    }
  >
    <h2>"About you"</h2>
    <Field label="Name" value={edit @draft.name} required/>
    <label>
      <input type="checkbox" role="switch" checked={edit @draft.is_away}/>
      "I'm away"
    </label>
    <small class="muted">
      "While you're away, you won't be suggested or asked for new interviews."
    </small>
    if me.open_requests > 0 {
      <p class="alert" class.warning={@draft.is_away.value() == true}>
        "Going away will end {me.open_requests.with_noun("request", "requests")} for you to interview. Coming back restores none."
      </p>
    }
    <button class="primary">"Save"</button>
  </form>
}

view PasswordForm() {
  var is_changed = false

  <form
    class="card"
    on.submit={
      @is_changed = false
      await Server.account.change_password(form)
      form.reset()
      @is_changed = true
    }
  >
    <h2>"Password"</h2>
    <Field
      label="Current password"
      name="old_password"
      type="password"
      required
      autocomplete="current-password"
    />
    <Field
      label="New password"
      name="new_password"
      type="password"
      required
      autocomplete="new-password"
    />
    <button>"Change password"</button>
    <p role="status">
      if @is_changed { "Your password has been changed." }
    </p>
  </form>
}
