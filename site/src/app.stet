// The page. Each screen is a view with an address. Each is in a file of its own, imported here.
import calls { CallError }
import site
import ./layout { Layout }
import ./account_screen
import ./belongings_screen
import ./handover_screen
import ./home_screen
import ./new_offer_screen
import ./offers_screen
import ./overview_screen
import ./people_screen
import ./reset_screens
import ./shares_screen
import ./welcome { Welcome }
import ./wishes_screen

// The page's settings, which an ordinary app leaves as they are.
const config = site.Config {}

// This takes a screen's place if there's no such address, or if a query that the screen awaits is
// refused.
view ErrorPage(error: CallError) at else in Layout {
  // If a session has just ended, the layout is already offering a sign-in.
  if error.kind is :signed_out and not Server.session_ended {
    <Welcome/>
  } else {
    <div class="refusal stack">
      <h1>{error.message}</h1>
      <a href="/">"Go to your estates"</a>
    </div>
  }
}
