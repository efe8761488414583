// What the screens share.
import avatar { Avatar }
import icons { Icon }
import router
import widgets/dialog
import widgets/toasts
import ../../src/account
import ./sign_in { SignInAgain }

// Goes around every screen.
pub view Layout(children: view()) {
  <title>"Stall Break Cover Sheet"</title>
  if Server.session_ended { <SignInAgain/> }

  // An invisible screen keeps its typing and its scroll position.
  <div class.signed-out={Server.session_ended}>children()</div>

  // The last title wins, and the screen's may be private.
  if Server.session_ended { <title>"Sign in again"</title> }
}

// Goes around the screens that a visitor may open.
pub view VisitorLayout(children: view()) in Layout { <main class="flow narrow">children()</main> }

// Goes around the screens that need an account.
pub view Shell(children: view()) in Layout {
  live me = await Server.account.me()
  live section = router.segments().first() else "sheets"

  task live { await Server.follow_changes() }

  <div class="shell">
    <header>
      <a class="brand" href="/"><Icon name={icons.store}/>"Stall Break"</a>
      if @me.is_let_in {
        <nav>
          <a href="/" aria-current={if @section == "sheets" { "page" }}>
            <Icon name={icons.clipboard_list}/>"Sheet"
          </a>
          <a href="/days" aria-current={if @section == "days" { "page" }}>
            <Icon name={icons.calendar_days}/>"Market days"
          </a>
          if @me.is_manager {
            <a href="/people" aria-current={if @section == "people" { "page" }}>
              <Icon name={icons.users}/>"People"
            </a>
          }
        </nav>
      }
      <div class="row">
        <a class="row me" href="/account" aria-label="Your account">
          <Avatar name={@me.profile.name}/>
          <span class="wide-only">{@me.profile.name}</span>
        </a>
        <button class="ghost small" on.click={Server.sign_out("/")}>"Sign out"</button>
      </div>
    </header>
    children()
  </div>
  <dialog.ConfirmDialog/>
  <toasts.ToastList/>
}

// An input and its label. If what's typed is refused, Stet puts the reason after the label, inside
// the div.
pub view Field(label: Str, ...input) {<div><label>{label} <input .../></label></div>}
