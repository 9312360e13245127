// What the screens share.
import avatar { Avatar }
import browser
import icons { Icon }
import widgets/dialog
import ../../src/account
import ./sign_in { SignInAgain }

pub const app_name = "Heirs' Wish Lists"

// Goes around every screen.
pub view Layout(children: view()) {
  <title>{app_name}</title>
  if Server.session_ended { <SignInAgain/> }

  // An invisible screen keeps its typing and its scroll position.
  <div class.signed-out={Server.session_ended} on.dragstart={hold_pictures(event)}>children()</div>
  <dialog.ConfirmDialog/>

  // The last title wins, and the screen's may be private.
  if Server.session_ended { <title>"Sign in again"</title> }
}

// A browser offers a dragged picture as a file, which a belonging's card would take for a new
// photo, even in another tab. So no picture can be dragged.
fn hold_pictures(drag: PointerEvent) {
  dragged = browser.event_of(drag.handle)?.target
  if dragged?.as<HTMLImageElement>() is not none { drag.prevent_default() }
}

// Goes around the screens that need an account.
pub view Shell(children: view()) in Layout {
  live name = await Server.account.my_name()

  task live { await Server.follow_changes() }

  <div class="shell">
    <header>
      <a class="brand" href="/"><Icon name={icons.feather}/>{app_name}</a>
      <div class="row end">
        <a class="account" href="/account" aria-label="Your account">
          <Avatar name={@name}/>
          <span class="wide-only">{@name}</span>
        </a>
        // This waits for unfinished saves itself, and holds even if the tab is closed meanwhile.
        <button class="ghost" on.click={Server.sign_out("/")}>"Sign out"</button>
      </div>
    </header>
    children()
  </div>
}

// Goes around the screens about accounts.
pub view AccountPage(children: view()) in Shell { <main class="flow narrow">children()</main> }

// Goes around the screens where a visitor chooses a password.
pub view FormPage(children: view()) in Layout { <main class="flow narrow">children()</main> }

// An input and its label. If what's typed is refused, Stet puts the reason after the label, inside
// the div.
pub view Field(label: Str, ...input) {<div><label>{label} <input .../></label></div>}
