// The frames that go around the screens.
import avatar { Avatar }
import icons { Icon }
import router
import widgets/dialog
import widgets/menus
import widgets/toasts
import widgets/tooltips
import ../../src/account
import ./sign_in { SignInAgain }

// Goes around every screen.
pub view Layout(children: view()) {
  <title>"Signed Off"</title>
  if Server.session_ended { <SignInAgain/> }

  // An invisible screen keeps its typing and its scroll position.
  <div class.signed-out={Server.session_ended}>
    children()
    <dialog.ConfirmDialog/>
    <toasts.ToastList/>
    <tooltips.Tooltips/>
  </div>

  // The last title wins, and the screen's may be private.
  if Server.session_ended { <title>"Sign in again"</title> }
}

// Goes around the screens that a visitor can see.
pub view Lobby(children: view()) in Layout { <main class="stack lobby">children()</main> }

// Goes around the screens that need an account.
pub view Shell(children: view()) in Layout {
  live me = await Server.account.me()
  live section = router.segments().first() else "owners"

  fn current(name: Str) -> Literal? {
    if @section == name { "page" } else { none }
  }

  task live { await Server.follow_changes() }

  <div class="shell">
    <header>
      <a class="brand" href="/"><Icon name={icons.clapperboard}/>"Signed Off"</a>
      <nav>
        <a href="/" aria-current={current("owners")}><Icon name={icons.house}/>"Owners"</a>
        <a href="/complaints" aria-current={current("complaints")}>
          <Icon name={icons.triangle_alert}/>"Complaints"
        </a>
        <a href="/releases" aria-current={current("releases")}>
          <Icon name={icons.file_check}/>"Releases"
        </a>
        if @me.is_accountant {
          <a href="/accounts" aria-current={current("accounts")}>
            <Icon name={icons.wallet}/>"Accounts"
          </a>
        }
      </nav>
      <div class="row"><AccountMenu me={@me}/></div>
    </header>
    <main class="flow">children()</main>
  </div>
}

view AccountMenu(me: account.Me) {
  <menus.Menu class="ghost" aria-label="Account menu">
    view label() {
      <Avatar name={me.name}/><span class="wide-only">{me.name}</span>
    }
    <menus.MenuLink href="/account">"Your account"</menus.MenuLink>
    if me.is_accountant {
      <menus.MenuLink href="/people">"People"</menus.MenuLink>
      <menus.MenuLink href="/production">"Production"</menus.MenuLink>
    }
    <menus.MenuItem on.click={Server.sign_out("/")}>"Sign out"</menus.MenuItem>
  </menus.Menu>
}
