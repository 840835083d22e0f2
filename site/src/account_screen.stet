// A user's own account.
import editing { Draft }
import ../../src/account
import ./layout { Field, SavedLine, Shell }

view AccountScreen() at "/account" in Shell {
  live is_custodian = await Server.account.is_custodian()
  live name = await Server.account.my_name()

  <title>"Your account"</title>
  <header>
    <h1>"Your account"</h1>
    if @is_custodian { <a class="button glove" href="/people">"People"</a> }
    <button class="glove" on.click={Server.sign_out("/")}>"Sign out"</button>
  </header>
  <div class="halves"><NameForm saved={@name}/> <PasswordForm/></div>
}

view NameForm(saved: account.UserName) {
  var draft = Draft.of(saved)
  var has_saved = false

  <form
    class="card"
    edits={edit @draft}
    key={1}
    on.submit={
      @has_saved = false
      await Server.account.rename(form)
      @has_saved = true
    }
  >
    <div>
      <Field label="Your name, as other members see it" value={edit @draft} required/>
      <SavedLine text="Your name is saved." is_shown={@has_saved and @draft.text() == saved}/>
    </div>
    <button class="glove">"Save name"</button>
  </form>
}

view PasswordForm() {
  var is_changed = false

  <form
    class="card"
    on.submit={
      @is_changed = false
      await Server.account.change_password(form)
      form.reset()
      @is_changed = true
    }
  >
    <Field
      label="Current password"
      name="old_password"
      type="password"
      required
      autocomplete="current-password"
    />
    <Field
      label="New password"
      name="new_password"
      type="password"
      required
      autocomplete="new-password"
    />
    <button class="glove">"Change password"</button>
    <p role="status">
      if @is_changed { "Your password has been changed." }
    </p>
  </form>
}
