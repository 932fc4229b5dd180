// The frame that the screens share.
import avatar { Avatar }
import icons { Icon }
import router
import widgets/dialog
import widgets/menus
import widgets/toasts
import ../../src/account
import ./sign_in { SignInAgain }

// Goes around every screen, including the sign-in form.
pub view Layout(children: view()) {
  <title>"Watering Log"</title>
  if Server.session_ended { <SignInAgain/> }

  // An invisible screen keeps its typing and its scroll position.
  <div class.signed-out={Server.session_ended}>children()</div>

  // The last title wins, and the screen's may be private.
  if Server.session_ended { <title>"Sign in again"</title> }
}

// Goes around the screens that a visitor may see.
pub view Doorway(children: view()) in Layout { <Signboard>children()</Signboard> }

pub view Signboard(children: view()) {
  <main class="flow narrow doorway">
    <a class="brand" href="/"><Icon name={icons.sprout}/>"Young Tree Watering Log"</a>
    children()
  </main>
}

// Goes around the screens that need an account.
pub view Shell(children: view()) in Layout {
  live name = await Server.account.my_name()
  live is_supervisor = await Server.account.is_supervisor()

  task live { await Server.follow_changes() }

  <div class="shell">
    <header>
      <a class="brand" href="/"><Icon name={icons.sprout}/>"Watering Log"</a>
      <Sections/>
      <menus.Menu aria-label="Your menu" class="ghost end">
        view label() {
          <Avatar name={@name}/> <span class="wide-only">{@name}</span>
        }
        <menus.MenuLink href="/account">"Your account"</menus.MenuLink>
        if @is_supervisor { <menus.MenuLink href="/people">"People"</menus.MenuLink> }
        <menus.MenuItem on.click={Server.sign_out("/")}>"Sign out"</menus.MenuItem>
      </menus.Menu>
    </header>
    <main class="flow">children()</main>
  </div>
  <dialog.ConfirmDialog/>
  <toasts.ToastList/>
}

view Sections() {
  <nav>
    <a href="/" aria-current={if is_under(["", "entries"]) { "page" }}>
      <Icon name={icons.clipboard_list}/>"Log"
    </a>
    <a href="/next" aria-current={if is_under(["next"]) { "page" }}>
      <Icon name={icons.navigation}/>"Where next"
    </a>
    <a href="/rounds" aria-current={if is_under(["rounds"]) { "page" }}>
      <Icon name={icons.route}/>"Rounds"
    </a>
    <a href="/parks" aria-current={if is_under(["parks", "trees"]) { "page" }}>
      <Icon name={icons.trees}/>"Parks"
    </a>
    <a href="/trucks" aria-current={if is_under(["trucks"]) { "page" }}>
      <Icon name={icons.truck}/>"Trucks"
    </a>
    <a href="/rule" aria-current={if is_under(["rule"]) { "page" }}>
      <Icon name={icons.sliders_horizontal}/>"Rule"
    </a>
  </nav>
}

fn is_under(sections: [Str]) -> Bool { sections.has(router.segments().first() else "") }
