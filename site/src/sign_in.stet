// Signing in, which loads the page afresh at the same address, and signing out.
import icons { Icon }
import ../../src/account
import ./half_written
import ./layout { Field }

pub view Welcome() {
  live has_accounts = Server.account.has_accounts()

  <main class="welcome">
    <div class="stack">
      <p class="brand"><Icon name={icons.list_checks}/>"Shortlist"</p>
      <h1>"Know what your interviews haven't told you yet."</h1>
      <p class="muted">
        "See which skills are untested or disputed, ask the right colleagues to follow up, and decide with nothing left to guess."
      </p>
    </div>
    <div class="stack">
      if @has_accounts == false {
        <p class="alert warning">
          "This server has no accounts yet. Start it with ADMIN_EMAIL and ADMIN_PASSWORD set, to add its first admin."
        </p>
      }
      <SignInForm/>
    </div>
  </main>
}

view SignInForm() {
  <form class="card" on.submit={await Server.account.sign_in(form)}>
    <h2>"Welcome"</h2>
    <Field label="Email" name="email" type="email" required autocomplete="username"/>
    <Field
      label="Password"
      name="password"
      type="password"
      required
      autocomplete="current-password"
    />
    <button class="primary">"Sign in"</button>
    // This loads a new page, so that SignInAgain doesn't stay over it.
    <a href="/forgot-password" rel="external">"Forgot your password?"</a>
    <small class="muted">"New here? Ask a hiring manager to invite you."</small>
  </form>
}

// For a session that ends while a screen is open. The same member signs in with no reload.
pub view SignInAgain() {
  // Escape does nothing, since there's no screen to go back to.
  <dialog aria-label="Sign in again" class="sign-in-again" on.cancel={}>
    <SignInForm/>

    // This follows the form so that it doesn't get the focus, where a typed space would press it.
    <div class="row">
      <p>"Your session has ended."</p>
      <button class="end" on.click={Nav.reload()}>"Continue as a visitor"</button>
    </div>
  </dialog>
}

pub view SignOutButton() {
  task erase_after_saves { await half_written.erase_again_at_sign_out() }

  <button
    class="ghost"
    on.click={
      half_written.erase_all()
      Server.sign_out("/")
    }
  >
    "Sign out"
  </button>
}
