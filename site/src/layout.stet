// What the screens share.
import avatar { Avatar }
import icons { Icon }
import router
import widgets/dialog
import widgets/menus
import widgets/toasts
import ../../src/account
import ../../src/roles { Role }
import ./sign_in { SignInAgain }

// Goes around every screen.
pub view Layout(children: view()) {
  <title>"Oil on Your Way"</title>
  if Server.session_ended { <SignInAgain/> }

  // An invisible screen keeps its typing and its scroll position.
  <div class.signed-out={Server.session_ended}>children()</div>
  <dialog.ConfirmDialog/>
  <toasts.ToastList/>

  // The last title wins, and the screen's may be private.
  if Server.session_ended { <title>"Sign in again"</title> }
}

// Goes around the screens that need no account.
pub view Lobby(children: view()) in Layout { <main class="flow narrow">children()</main> }

// Goes around the screens that need one.
pub view Shell(children: view()) in Layout {
  live me = await Server.account.me()

  task live { await Server.follow_changes() }

  // Offers and arrival times move with the clock, even when nothing is saved.
  task follow_clock {
    loop {
      await sleep(30s)
      Server.refresh()
    }
  }

  <div class="shell">
    <header>
      <a class="brand" href="/"><Icon name={icons.droplets}/>"Oil on Your Way"</a>
      <nav><Links role={@me.role}/></nav>
      <menus.Menu class="ghost" aria-label="Your account">
        view label() {
          <Avatar name={@me.name}/> <span class="wide-only">{@me.name}</span>
        }
        <menus.MenuLink href="/account">"Change your password"</menus.MenuLink>
        <menus.MenuItem on.click={Server.sign_out("/")}>"Sign out"</menus.MenuItem>
      </menus.Menu>
    </header>
    <main class="flow">children()</main>
  </div>
}

view Links(role: Role) {
  match role {
    :restaurant => {
      <Link to="drums"><Icon name={icons.cylinder}/>"Drums"</Link>
      <Link to="restaurant"><Icon name={icons.store}/>"Restaurant"</Link>
    }
    :driver => <Link to="route"><Icon name={icons.route}/>"Today"</Link>
    :dispatcher | :admin => {
      <Link to="dispatch"><Icon name={icons.truck}/>"Today"</Link>
      <Link to="travel"><Icon name={icons.map}/>"Travel times"</Link>
      <Link to="people"><Icon name={icons.users}/>"People"</Link>
    }
  }
  <Link to="collected"><Icon name={icons.clipboard_check}/>"Collected"</Link>
}

view Link(to: Str, children: view()) {
  <a href="/{to}" aria-current={if router.segments().join("/") == to { "page" }}>
    children()
  </a>
}

// An input and its label. If what's typed is refused, Stet puts the reason after the label, inside
// the div.
pub view Field(label: Str, ...input) {<div><label>{label} <input .../></label></div>}
