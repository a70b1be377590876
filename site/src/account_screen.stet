// A user's own account.
import editing { Draft }
import messages
import widgets/toasts
import ../../src/account { UserName }
import ./layout { Column, Field }

table Say          | text: Literal? {
  heading          | `Your account`
  your_name        | `Your name`
  name_hint        | `It's shown beside what you publish or confirm.`
  ask_commander    | `It's shown beside what you confirm. To change it, ask a commander.`
  change_name      | `Change name`
  name_changed     | `Your name has been changed.`
  current_password | `Current password`
  new_password     | `New password`
  change_password  | `Change password`
  password_changed | `Your password has been changed.`
}

Say is translated

view AccountScreen() at "/account" in Column {
  live me = await Server.account.me()

  <title>{say(:heading)}</title>
  <h1>{say(:heading)}</h1>
  <div class="columns">
    if @me.is_commander { <NameForm name={@me.name}/> } else { <NameCard name={@me.name}/> }
    <PasswordForm/>
  </div>
}

view NameForm(name: UserName) {
  var typed = Draft.of(name)

  <form
    class="card"
    edits={edit @typed}
    key={1}
    on.submit={
      await Server.account.rename(form)
      toasts.show(say(:name_changed), kind: :success)
    }
  >
    <Field label={say(:your_name)} value={edit @typed} required autocomplete="name"/>
    <p class="muted">{say(:name_hint)}</p>
    <button>{say(:change_name)}</button>
  </form>
}

view NameCard(name: Str) {
  <section class="card">
    <dl><dt>{say(:your_name)}</dt><dd>{name}</dd></dl>
    <p class="muted">{say(:ask_commander)}</p>
  </section>
}

view PasswordForm() {
  <form
    class="card"
    on.submit={
      await Server.account.change_password(form)
      form.reset()
      toasts.show(say(:password_changed), kind: :success)
    }
  >
    <Field
      label={say(:current_password)}
      name="old_password"
      type="password"
      required
      autocomplete="current-password"
    />
    <Field
      label={say(:new_password)}
      name="new_password"
      type="password"
      required
      autocomplete="new-password"
    />
    <button>{say(:change_password)}</button>
  </form>
}
