// Signing in loads the page afresh, at the same address.
import icons { Icon }
import ../../src/account
import ./layout { Field }

pub view FrontDoor() {
  <main class="front-door">
    <div class="stack">
      <p class="wordmark"><Icon name={icons.house}/>"Fair Share"</p>
      <h1>"A clean house, without the weekly argument."</h1>
      <p class="muted">
        "Each chore goes to whoever has done the least for the days they've spent at home, and everyone can see why."
      </p>
    </div>
    <div class="stack">
      <SignInForm/>
      <small class="muted">"New here? Ask your house's organizer to invite you."</small>
    </div>
  </main>
}

view SignInForm() {
  <form class="card" on.submit={await Server.account.sign_in(form)}>
    <Field label="Email" name="email" type="email" required autocomplete="username"/>
    <Field
      label="Password"
      name="password"
      type="password"
      required
      autocomplete="current-password"
    />
    <button class="primary">"Sign in"</button>
    // This loads a new page, so that SignInAgain doesn't stay over it.
    <a href="/forgot-password" rel="external">"Forgot your password?"</a>
  </form>
}

// For a session that ends while a screen is open. The same member signs in with no reload.
pub view SignInAgain() {
  // Escape does nothing, since there's no screen to go back to.
  <dialog aria-label="Sign in again" class="sign-in-again" on.cancel={}>
    <SignInForm/>

    // This follows the form so that it doesn't get the focus, where a typed space would press it.
    <div class="row">
      <p>"Your session has ended."</p>
      <button class="end" on.click={Nav.reload()}>"Continue as a visitor"</button>
    </div>
  </dialog>
}
