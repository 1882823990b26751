// The page. Each screen is a view with an address.
import calls { CallError }
import site
import ./layout { Layout }
import ./account_screen
import ./draft_screen
import ./drafts_screen
import ./entry_screens
import ./patch_screens
import ./people_screen
import ./preview_screen
import ./reset_screens
import ./sign_in { SignInForm }

const config = site.Config {}

// This takes a screen's place if there's no such address, or if a query that the screen awaits is
// refused.
view ErrorPage(error: CallError) at else in Layout {
  // If a session has just ended, the layout is already offering a sign-in.
  if error.kind is :signed_out and not Server.session_ended {
    <main class="flow narrow"><SignInForm/></main>
  } else {
    <main class="flow narrow">
      <h1>{error.message}</h1>
      <p><a href="/">"Go to the patch notes"</a></p>
    </main>
  }
}
