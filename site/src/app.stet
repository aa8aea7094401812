// The page. Each screen is a view with an address. To add one, write it in a file of its own and
// import that file here.
import calls { CallError }
import site
import ./account_screen
import ./booking_screen
import ./closures_screen
import ./home_screen
import ./layout { Doorway, Layout }
import ./machines_screen
import ./people_screen
import ./reset_screens
import ./room_screen
import ./schedule_screen
import ./sign_in { SignInForm }

// The page's settings, which an ordinary app leaves as they are.
const config = site.Config {}

// This takes a screen's place if there's no such address, or if a query that the screen awaits is
// refused.
view ErrorPage(error: CallError) at else in Layout {
  // If a session has just ended, the layout is already offering a sign-in.
  if error.kind is :signed_out and not Server.session_ended {
    <main><Doorway><SignInForm/></Doorway></main>
  } else if error.code == "waiting" {
    <Doorway><WaitingRoom/></Doorway>
  } else {
    <Doorway>
      <div class="card stack"><h1>{error.message}</h1><a href="/">"Back to my loads"</a></div>
    </Doorway>
  }
}

view WaitingRoom() {
  <div class="card stack">
    <h1>"Almost there"</h1>
    <p>"You've joined. Once the caretaker has checked that you live here, you can book."</p>
    <a href="/account">"Check your details"</a>
  </div>
}
