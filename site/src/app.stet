// The page. Each screen is a view with an address. To add one, write it in a file of its own and
// import that file here.
import calls { CallError }
import site
import ./layout { Layout }
import ./account_screen
import ./draft_screen
import ./learn_screen
import ./lobby_screen
import ./people_screen
import ./puzzle_screen
import ./reset_screens
import ./season_screens
import ./welcome { Welcome }
import ./workshop_screen

// The page uses Stet's usual settings.
const config = site.Config {}

// Signing out erases a player's unfired parts, so it's done only when they ask for that.
claim never uses Server.sign_out except [layout.SignOutButton]

// This takes a screen's place if there's no such address, or if a query that the screen awaits is
// refused.
view ErrorPage(error: CallError) at else in Layout {
  <div class="outside stack">
    // If a session has just ended, the layout is already offering a sign-in.
    if error.kind is :signed_out and not Server.session_ended {
      <Welcome/>
    } else {
      <h1>{error.message}</h1>
      <a href="/">"Go to the puzzles"</a>
    }
  </div>
}
