// What the screens share.
import avatar { Avatar }
import icons { Icon }
import router
import widgets/dialog
import widgets/toasts
import widgets/tooltips
import ../../src/account
import ./editors { InterruptedEdits }
import ./sign_in { SignInAgain }

// Goes around every screen.
pub view Layout(children: view()) {
  <title>"Skein"</title>
  if Server.session_ended { <SignInAgain/> }

  // An invisible screen keeps its typing and its scroll position.
  <div class.signed-out={Server.session_ended}>children()</div>

  // The last title wins, and the screen's may be private.
  if Server.session_ended { <title>"Sign in again"</title> }
}

// Goes around the screens that need an account.
pub view Shell(children: view()) in Layout {
  live name = await Server.account.my_name()
  live is_moderator = await Server.account.is_moderator()

  // Shows what other people write and move, as they do it.
  task live { await Server.follow_changes() }

  <InterruptedEdits/>
  <div class="shell">
    <header>
      <a class="brand" href="/"><Icon name={icons.spool}/>"Skein"</a>
      <nav>
        <NavLink href="/" section=""><Icon name={icons.messages_square}/>"Topics"</NavLink>
        <NavLink href="/search" section="search"><Icon name={icons.search}/>"Search"</NavLink>
        <NavLink href="/history" section="history"><Icon name={icons.history}/>"History"</NavLink>
        if @is_moderator {
          <NavLink href="/people" section="people"><Icon name={icons.users}/>"People"</NavLink>
        }
      </nav>
      <div class="row account">
        <a href="/account" aria-label="Your account">
          <Avatar name={@name}/><span class="wide-only">{@name}</span>
        </a>
        <button class="ghost small" on.click={Server.sign_out("/")}>"Sign out"</button>
      </div>
    </header>
    children()
  </div>
  <dialog.ConfirmDialog/>
  <toasts.ToastList/>
  <tooltips.Tooltips/>
}

// Goes around the forms that someone uses before they've signed in.
pub view Doorstep(children: view()) in Layout { <main class="flow narrow">children()</main> }

view NavLink(section: Str, children: view(), ...a) {
  live is_current = (router.segments().first() else "") == section

  <a aria-current={if @is_current { "page" }} ...>
    children()
  </a>
}

// An input and its label. If what's typed is refused, Stet puts the reason after the label, inside
// the div.
pub view Field(label: Str, ...input) {<div><label>{label} <input .../></label></div>}
