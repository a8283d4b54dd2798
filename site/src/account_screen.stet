// A player's own profile and password.
import editing { Draft }
import widgets/toasts
import ../../src/account
import ../../src/players { Profile }
import ./layout { Field, Shell }

view AccountScreen() at "/account" in Shell {
  live profile = await Server.players.my_profile()

  <title>"Your profile"</title>
  <main class="flow form-screen">
    <h1>"Your profile"</h1>
    <ProfileForm profile={@profile}/>
    <PasswordForm/>
  </main>
}

view ProfileForm(profile: Profile) {
  var draft = Draft.of(profile)

  <form
    class="card"
    edits={edit @draft}
    key={1}
    on.submit={
      await Server.players.change_profile(form)
      toasts.show("Your profile has been saved.", kind: :success)
    }
  >
    <Field label="Name" value={edit @draft.name} required autocomplete="name"/>
    <div>
      <label>
        <input type="checkbox" role="switch" checked={edit @draft.is_on_break}/>
        "I'm taking a break"
      </label>
      <small class="muted">"You keep your rank, but aren't suggested as an opponent."</small>
    </div>
    <button class="primary">"Save"</button>
  </form>
}

view PasswordForm() {
  <form
    class="card"
    on.submit={
      await Server.account.change_password(form)
      form.reset()
      toasts.show("Your password has been changed.", kind: :success)
    }
  >
    <Field
      label="Current password"
      name="old_password"
      type="password"
      required
      autocomplete="current-password"
    />
    <Field
      label="New password"
      name="new_password"
      type="password"
      required
      autocomplete="new-password"
    />
    <button>"Change password"</button>
  </form>
}
