// The page. Each screen is a view with an address. To add one, write it in a file of its own and
// import that file here.
import calls { CallError }
import messages
import site
import ./layout { Entrance, Layout, UnsavedTyping }
import ./account_screen
import ./binder_screen
import ./binders_screen
import ./draft_screens
import ./handbook_screens
import ./inspection_screen
import ./people_screen
import ./reset_screens
import ./review_screen
import ./revision_screens
import ./sign_in { SignInForm }

table Say | text: Literal? {
  go_home | `Go to the binders`
}

Say is translated

// The page's settings, which an ordinary app leaves as they are.
const config = site.Config {}

// This takes a screen's place if there's no such address, or if a query that the screen awaits is
// refused.
view ErrorPage(error: CallError) at else in Layout {
  <UnsavedTyping/>

  // If a session has just ended, the layout is already offering a sign-in.
  if error.kind is :signed_out and not Server.session_ended {
    <Entrance><SignInForm/></Entrance>
  } else {
    <div class="empty refusal">
      <h1>{error.message}</h1>
      <a href="/">{say(:go_home)}</a>
    </div>
  }
}
