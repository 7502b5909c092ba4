// The page. Each screen is a view with an address.
import calls { CallError }
import site
import ./layout { Layout }
import ./account_screen
import ./corrections
import ./entry_screens
import ./form_screen
import ./groups_screen
import ./paper_screen
import ./people_screen
import ./plan_screen
import ./reset_screens
import ./sign_in { Welcome }
import ./village_screen
import ./villages_screen

const config = site.Config {}

// This takes a screen's place if there's no such address, or if a query that the screen awaits is
// refused.
view ErrorPage(error: CallError) at else in Layout {
  // If a session has just ended, the layout is already offering a sign-in.
  if error.kind is :signed_out and not Server.session_ended {
    <Welcome/>
  } else {
    <div class="stack refusal">
      <h1>{error.message}</h1>
      <a href="/">"Go to the villages"</a>
    </div>
    if error.kind is :not_found { <corrections.DropQuotedNotes/> }
  }
}
