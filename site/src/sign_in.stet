// Signing in and joining. Either one loads the page afresh, at the same address.
import calls
import router
import ../../src/account
import ./layout { Field }

pub view SignInForm() {
  var is_joining = false

  <div class="card stack sign-in">
    <h2>
      if @is_joining { "Create an account" } else { "Sign in to play" }
    </h2>
    if @is_joining {
      <JoinForm/>
    } else {
      <form on.submit={await Server.account.sign_in(form)}>
        <Field label="Email" name="email" type="email" required autocomplete="username"/>
        <Field
          label="Password"
          name="password"
          type="password"
          required
          autocomplete="current-password"
        />
        <button class="primary">"Sign in"</button>
        // This loads a new page, so that SignInAgain doesn't stay over it.
        <a href="/forgot-password" rel="external">"Forgot your password?"</a>
      </form>
    }
    <button on.click={@is_joining = not @is_joining}>
      if @is_joining { "I already have an account" } else { "Create an account" }
    </button>
  </div>
}

// The code in the address, if an invitation's link led here.
pub fn linked_code() -> Text? {
  if router.segments() is ["join", code] { code } else { none }
}

view JoinForm() {
  // A link may have lapsed, and its guest may still know the phrase or a newer code.
  var was_turned_away = false
  live is_door_locked = Server.account.is_door_locked()

  action join(name: account.UserName, email: Text, password: Text, pass: Text) {
    skip if running

    await Server.account.join(name, email, password, pass) catch error {
      if error.kind is :uncertain {
        fail calls.invalid("Your account may have been created. If you can't sign in, try again.")
      }

      if error.kind is :forbidden { @was_turned_away = true }
      fail error
    }
  }

  <form on.submit={join(form)}>
    <Field label="Name" name="name" required autocomplete="nickname" autofocus/>
    <Field label="Email" name="email" type="email" required autocomplete="username"/>
    <Field label="Password" name="password" type="password" required autocomplete="new-password"/>
    if @was_turned_away or (@is_door_locked == true and linked_code() is none) {
      <Field label="Door phrase or invitation code" name="pass" type="password" autocomplete="off"/>
    } else {
      <input type="hidden" name="pass" value={linked_code() else ""}/>
    }
    <button class="primary">"Create my account"</button>
  </form>
}

// For a session that ends while a screen is open. The same member signs in with no reload.
pub view SignInAgain() {
  // Escape does nothing, since there's no screen to go back to.
  <dialog aria-label="Sign in again" class="sign-in-again" on.cancel={}>
    <SignInForm/>

    // This follows the form so that it doesn't get the focus, where a typed space would press it.
    <div class="row">
      <p>"Your session has ended."</p>
      <button class="end" on.click={Nav.reload()}>"Continue as a visitor"</button>
    </div>
  </dialog>
}
