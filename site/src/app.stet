// The page. Each screen is a view with an address. To add one, write it in a file of its own and
// import that file here.
import calls { CallError }
import site
import ../../src/parents
import ./layout { Layout, NarrowPage }
import ./account_screen
import ./child_screen
import ./class_screen
import ./family_forms
import ./home_screen
import ./people_screen
import ./practice_screen
import ./reset_screens
import ./sign_in { SignInForm }
import ./test_screen
import ./worksheet_screen

// Only the form that asks for a new parent can let someone see a child. A button beside a parent
// mustn't, since they may have been removed by the time that its call arrives.
claim never uses parents.add except [family_forms.AddParentDialog]

// The page's settings, which an ordinary app leaves as they are.
const config = site.Config {}

// This takes a screen's place if there's no such address, or if a query that the screen awaits is
// refused.
view ErrorPage(error: CallError) at else in Layout {
  <NarrowPage>
    // If a session has just ended, the layout is already offering a sign-in.
    if error.kind is :signed_out and not Server.session_ended {
      <SignInForm/>
    } else {
      <h1>{error.message}</h1>
      <a href="/">"Go to the home page"</a>
    }
  </NarrowPage>
}
