// The page. Each screen is a view with an address, in one of the files that's imported here.
import calls { CallError }
import icons { Icon }
import site
import ../../src/account
import ../../src/shelf { Stock }
import ./layout { Doorstep, Layout }
import ./account_screen
import ./advice_screen
import ./closet_screen
import ./orders_screen
import ./people_screen
import ./reset_screens
import ./sign_in { SignInForm }
import ./stock_views { ShelfPicture }
import ./supplies_screen
import ./supply_screen

const config = site.Config {}

// This takes a screen's place if there's no such address, or if a query that the screen awaits is
// refused.
view ErrorPage(error: CallError) at else in Layout {
  // If a session has just ended, the layout is already offering a sign-in.
  if error.kind is :signed_out and not Server.session_ended {
    <Welcome/>
  } else if error.kind is :forbidden {
    <Forbidden message={error.message}/>
  } else {
    <DeadEnd message={error.message}/>
  }
}

const pictured_shelf = Stock { spares: 5, spares_left: 3, to_order: 1, on_order: 1, is_bare: false }

view Welcome() {
  <Doorstep>
    <p class="muted">
      "The supply closet that nobody has to count. Open a spare, press one button, and its replacement is on the list."
    </p>
    <ShelfPicture stock={pictured_shelf}/>
    <SignInForm/>
  </Doorstep>
}

view Forbidden(message: Str) {
  live found = Server.account.me()

  me = @found else return

  if me.is_waiting {
    <div class="empty">
      <Icon name={icons.door_closed}/>
      <h1>"Nearly there, {me.name}"</h1>
      <p>"Ask whoever buys your office's supplies to let you in. This page opens when they do."</p>
      <button on.click={Server.sign_out("/")}>"Sign out"</button>
    </div>
  } else {
    <DeadEnd message={message}/>
  }
}

view DeadEnd(message: Str) {
  <div class="empty">
    <h1>{message}</h1>
    <a href="/">"Go to the closet"</a>
  </div>
}
