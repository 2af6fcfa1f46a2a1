// What the screens share.
import avatar { Avatar }
import icons { Icon }
import widgets/dialog
import widgets/toasts
import ../../src/account
import ./sign_in { SignInAgain }

// Goes around every screen.
pub view Layout(children: view()) {
  <title>"Estimation Rounds"</title>
  if Server.session_ended { <SignInAgain/> }

  // An invisible screen keeps its typing and its scroll position.
  <div class.signed-out={Server.session_ended}>
    children()
    <dialog.ConfirmDialog/>
    <toasts.ToastList/>
  </div>

  // The last title wins, and the screen's may be private.
  if Server.session_ended { <title>"Sign in again"</title> }
}

// Goes around the screens that a visitor can open.
pub view VisitorLayout(children: view()) in Layout {
  <main class="flow narrow">children()</main>
}

// Goes around the screens that need an account, but aren't part of a team.
pub view UserLayout(children: view()) in Layout {
  live name = await Server.account.my_name()

  <div class="shell">
    <header><Brand/><UserLinks name={@name}/></header>
    <main class="flow narrow">children()</main>
  </div>
}

pub view Brand() {
  <a class="brand" href="/"><Icon name={icons.spade}/>"Estimation Rounds"</a>
}

pub view UserLinks(name: Str) {
  <div class="row end">
    <a class="person" href="/account" aria-label="Your account">
      <Avatar name={name}/>
      <span class="wide-only">{name}</span>
    </a>
    <button class="ghost small" on.click={Server.sign_out("/")}>"Sign out"</button>
  </div>
}

// An input and its label. If what's typed is refused, Stet puts the reason after the label, inside
// the div.
pub view Field(label: Str, ...input) {<div><label>{label} <input .../></label></div>}
