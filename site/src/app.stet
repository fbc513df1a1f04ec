// The page. Each screen is a view with an address. They are in the files that are imported here.
import calls { CallError }
import site
import ./layout { Lobby }
import ./account_screen
import ./game_screen
import ./games_screen
import ./guide_screen
import ./people_screen
import ./practice_screen
import ./reset_screens
import ./setup_screen
import ./welcome { Welcome }

// A classroom's computers are shared, so an unfinished note mustn't stay on one after a sign-out.
const config = site.Config { erase_unsent_at_sign_out: true }

// This takes a screen's place if there's no such address, or if a query that the screen awaits is
// refused.
view ErrorPage(error: CallError) at else in Lobby {
  // If a session has just ended, the layout is already offering a sign-in.
  if error.kind is :signed_out and not Server.session_ended {
    <Welcome/>
  } else {
    <h1>{error.message}</h1>
    <a href="/">"Go to your games"</a>
  }
}
