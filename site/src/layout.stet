// What the screens share.
import avatar { Avatar }
import icons { Icon }
import router
import widgets/dialog
import widgets/toasts
import ../../src/account
import ../../src/orders
import ../../src/people
import ./sign_in { SignInAgain }

// Goes around every screen, including those for signing in.
pub view Layout(children: view()) {
  <title>"Opened the Spare"</title>
  if Server.session_ended { <SignInAgain/> }

  // An invisible screen keeps its typing and its scroll position.
  <div class.signed-out={Server.session_ended}>children()</div>

  // The last title wins, and the screen's may be private.
  if Server.session_ended { <title>"Sign in again"</title> }
}

// Goes around the screens that need an account.
pub view Shell(children: view()) in Layout {
  live me = await Server.account.me()

  task live { await Server.follow_changes() }

  <div class="shell">
    <header>
      <Brand/>
      if @me.is_buyer { <BuyerNav/> }
      <a class="row end me" href="/account" aria-label="Your account">
        <Avatar name={@me.name}/>
        <span class="wide-only">{@me.name}</span>
      </a>
    </header>
    <main class="flow">children()</main>
  </div>
  <dialog.ConfirmDialog/>
  <toasts.ToastList/>
}

view BuyerNav() {
  live board = Server.orders.board()
  live everyone = Server.people.list()
  live packs_to_order = @board.map(it => it.to_order.sum(line => line.batch.packs)) else 0
  live newcomers = (@everyone else []).count(it => it.role is :waiting and not it.is_disabled)

  <nav>
    <NavLink to="/"><Icon name={icons.boxes}/>"Closet"</NavLink>
    <NavLink to="/orders" count={@packs_to_order}>
      <Icon name={icons.clipboard_list}/>"Orders"
    </NavLink>
    <NavLink to="/advice"><Icon name={icons.chart_column}/>"Advice"</NavLink>
    <NavLink to="/supplies"><Icon name={icons.tags}/>"Supplies"</NavLink>
    <NavLink to="/people" count={@newcomers}><Icon name={icons.users}/>"People"</NavLink>
  </nav>
}

// `count` is how many things are waiting for the buyer there.
view NavLink(to: Href, count: Int = 0, children: view()) {
  live is_current = "/{router.segments().first() else ""}" == "{to}"

  <a href={to} aria-current={if @is_current { "page" }}>
    children()
    if count > 0 { <span class="badge primary">"{count}"</span> }
  </a>
}

// Goes around what's shown to someone who isn't inside, such as the form for signing in.
pub view Doorstep(children: view()) {
  <main class="flow narrow doorstep">
    <Brand/>
    children()
  </main>
}

view Brand() {
  <a class="brand" href="/"><Icon name={icons.package_open}/>"Opened the Spare"</a>
}

// An input and its label. If what's typed is refused, Stet puts the reason after the label, inside
// the div.
pub view Field(label: Str, ...input) {<div><label>{label} <input .../></label></div>}
