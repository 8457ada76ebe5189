// The page. Each screen is a view with an address. To add one, write it in a file of its own and
// import that file here.
import calls { CallError }
import site
import ./layout { Layout }
import ./account_screen
import ./board_screen
import ./hosting_screen
import ./listing_screens
import ./people_screen
import ./profile_screen
import ./requests_screen
import ./reset_screens
import ./room_screen
import ./welcome { Welcome }

// A draft may have an address or a number in it, so it mustn't stay on a shared device.
const config = site.Config { erase_unsent_at_sign_out: true }

// This takes a screen's place if there's no such address, or if a query that the screen awaits is
// refused.
view ErrorPage(error: CallError) at else in Layout {
  // If a session has just ended, the layout is already offering a sign-in.
  if error.kind is :signed_out and not Server.session_ended {
    <Welcome/>
  } else {
    <div class="empty">
      <h1>{error.message}</h1>
      <a class="button primary" href="/">"Go to the board"</a>
    </div>
  }
}
