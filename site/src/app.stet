// The page. Each screen is a view with an address. Each is in a file that's imported here.
import calls { CallError }
import site
import ./layout { Layout }
import ./account_screen
import ./batch_forms
import ./batch_screen
import ./batches_screen
import ./guide_screen
import ./people_screen
import ./reset_screens
import ./sign_in { SignInForm }
import ./today_screen

const config = site.Config { language: "en-AU" }

// This takes a screen's place if there's no such address, or if a query that the screen awaits is
// refused. It's drawn inside whichever of that screen's layouts could be shown.
view ErrorPage(error: CallError) at else in Layout {
  // If a session has just ended, the layout is already offering a sign-in.
  if error.kind is :signed_out and not Server.session_ended {
    <main class="flow narrow lobby"><SignInForm/></main>
  } else {
    <div class="empty lobby">
      <h1>{error.message}</h1>
      <a href="/">"Go to the seed store"</a>
    </div>
  }
}
