// The frames that go around the screens.
import avatar { Avatar }
import icons { Icon }
import locale
import router
import widgets/dialog
import widgets/toasts
import widgets/tooltips
import ../../src/house
import ./questions { UndoOffers }
import ./sign_in { SignInAgain }

// Goes around every screen, including the sign-in form.
pub view Layout(children: view()) {
  <title>"Fair Share"</title>
  if Server.session_ended { <SignInAgain/> }

  // An invisible screen keeps its typing and its scroll position.
  <div class.signed-out={Server.session_ended}>children()</div>
  <dialog.ConfirmDialog/>
  <toasts.ToastList/>
  <UndoOffers/>
  <tooltips.Tooltips/>

  // The last title wins, and the screen's may be private.
  if Server.session_ended { <title>"Sign in again"</title> }
}

// Goes around the screens that need an account.
pub view Shell(children: view()) in Layout {
  live me = await Server.house.me()

  task live { await Server.follow_changes() }

  // Nothing is saved at midnight, so following changes wouldn't bring the new day's chores.
  task follow_the_date {
    loop {
      await sleep(1m)
      zone = copy (@me.house?.zone else "UTC")
      if locale.local_date(Clock.now(), zone) != @me.today { Server.refresh() }
    }
  }

  <div class="shell">
    <header>
      <a class="brand" href="/"><Icon name={icons.house}/>{@me.house?.name else "Fair Share"}</a>
      <nav>
        <NavLink href="/" section=""><Icon name={icons.sun}/>"Today"</NavLink>
        <NavLink href="/chores" section="chores"><Icon name={icons.list_checks}/>"Chores"</NavLink>
        <NavLink href="/away" section="away"><Icon name={icons.luggage}/>"Away"</NavLink>
        <NavLink href="/figures" section="figures"><Icon name={icons.scale}/>"Figures"</NavLink>
        if @me.is_organizer {
          <NavLink href="/house" section="house"><Icon name={icons.users}/>"House"</NavLink>
        }
      </nav>
      <a class="row me" href="/account" aria-label="Your account">
        <Avatar name={@me.name}/>
        <span class="wide-only">{@me.name}</span>
      </a>
    </header>
    <main class="flow">children()</main>
  </div>
}

// `section` is the first part of the path on the screens for which this link is the current one.
view NavLink(section: Str, children: view(), ...a) {
  live is_current = (router.segments().first() else "") == section

  <a aria-current={if @is_current { "page" }} ...>
    children()
  </a>
}

// Goes around the screens for someone who can't sign in yet.
pub view Porch(children: view()) in Layout { <main class="flow narrow">children()</main> }

// An input and its label. If what's typed is refused, Stet puts the reason after the label, inside
// the div.
pub view Field(label: Str, hint: Str = "", ...input) {
  <div>
    <label>{label} <input .../></label>
    if not hint.is_empty() { <small class="muted">{hint}</small> }
  </div>
}
