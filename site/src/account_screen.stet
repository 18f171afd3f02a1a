// A user's own account, and for an owner the club's name.
import editing { Draft }
import widgets/toasts
import ../../src/account { UserName }
import ../../src/club { ClubName }
import ./layout { Field, Shell }

view AccountScreen() at "/account" in Shell {
  live me = await Server.account.me()
  live about = await Server.club.about()

  <title>"Your account"</title>
  <div class="stack reading">
    <h1>"Your account"</h1>
    <NameForm name={@me.name}/>
    if @me.is_owner and @about is some(about) { <ClubNameForm name={about.name}/> }
    <PasswordForm/>
  </div>
}

view NameForm(name: UserName) {
  var draft = Draft.of(name)

  <form
    class="card"
    edits={edit @draft}
    key={1}
    on.submit={
      await Server.account.rename(form)
      toasts.show("Your name has been changed.", kind: :success)
    }
  >
    <Field label="Your name" value={edit @draft} required autocomplete="name"/>
    <button>"Change your name"</button>
  </form>
}

view ClubNameForm(name: ClubName) {
  var draft = Draft.of(name)

  <form
    class="card"
    edits={edit @draft}
    key={1}
    on.submit={
      await Server.club.rename(form)
      toasts.show("The club has been renamed.", kind: :success)
    }
  >
    <Field label="Club name" value={edit @draft} required/>
    <button>"Rename the club"</button>
  </form>
}

view PasswordForm() {
  <form
    class="card"
    on.submit={
      await Server.account.change_password(form)
      form.reset()
      toasts.show("Your password has been changed.", kind: :success)
    }
  >
    <Field
      label="Current password"
      name="old_password"
      type="password"
      required
      autocomplete="current-password"
    />
    <Field
      label="New password"
      name="new_password"
      type="password"
      required
      autocomplete="new-password"
    />
    <button>"Change password"</button>
  </form>
}
