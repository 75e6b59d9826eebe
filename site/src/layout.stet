// What goes around the screens.
import icons { Icon }
import router
import widgets/dialog
import widgets/toasts
import ../../src/account
import ./parts { Initials }
import ./sign_in { SignInAgain }

// Goes around every screen, including those for visitors.
pub view Layout(children: view()) {
  <title>"Thesis Match"</title>
  if Server.session_ended { <SignInAgain/> }

  // An invisible screen keeps its typing and its scroll position.
  <div class.signed-out={Server.session_ended}>children()</div>
  <dialog.ConfirmDialog/>
  <toasts.ToastList/>

  // The last title wins, and the screen's may be private.
  if Server.session_ended { <title>"Sign in again"</title> }
}

// Goes around the screens that need an account.
pub view Shell(children: view()) in Layout {
  live me = await Server.account.me()

  task live { await Server.follow_changes() }

  <div class="shell">
    <header>
      <a class="brand" href="/"><Icon name={icons.atom}/>"Thesis Match"</a>
      <nav>
        if @me.side is not none {
          <NavLink section=""><Icon name={icons.house}/>"Home"</NavLink>
        }
        if @me.side is not none or @me.is_coordinator {
          <NavLink section="projects"><Icon name={icons.telescope}/>"Projects"</NavLink>
        }
        if @me.side == :supervisor {
          <NavLink section="my-projects"><Icon name={icons.flask_conical}/>"My projects"</NavLink>
          <NavLink section="students"><Icon name={icons.list_ordered}/>"Students"</NavLink>
        }
        if @me.side == :student {
          <NavLink section="profile"><Icon name={icons.user_round}/>"Profile"</NavLink>
        }
        if @me.is_coordinator {
          <NavLink section="round"><Icon name={icons.gauge}/>"Round"</NavLink>
          <NavLink section="people"><Icon name={icons.users}/>"People"</NavLink>
        }
      </nav>
      <a class="row account-link" href="/account" aria-label="Your account">
        <span class="wide-only">{@me.name}</span>
        <Initials name={@me.name}/>
      </a>
    </header>
    children()
  </div>
}

view NavLink(section: Str, children: view()) {
  live is_current = (router.segments().first() else "") == section

  <a
    href={if section.is_empty() { "/" } else { "/{section}" }}
    aria-current={if @is_current { "page" }}
  >
    children()
  </a>
}

// An input and its label. If what's typed is refused, Stet puts the reason after the label, inside
// the div.
pub view Field(label: Str, ...input) {<div><label>{label} <input .../></label></div>}
