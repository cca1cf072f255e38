// The frame that the screens share.
import avatar { Avatar }
import icons { Icon }
import router
import widgets/dialog
import widgets/menus
import widgets/toasts
import ../../src/account
import ./sign_in { SignInAgain }

// Goes around every screen, including those for visitors.
pub view Layout(children: view()) {
  <title>"May We Scratch It"</title>
  if Server.session_ended { <SignInAgain/> }

  // An invisible screen keeps its typing and its scroll position.
  <div class.signed-out={Server.session_ended}>
    children()
    <dialog.ConfirmDialog/>
    <toasts.ToastList/>
  </div>

  // The last title wins, and the screen's may be private.
  if Server.session_ended { <title>"Sign in again"</title> }
}

// Goes around the screens that need an account.
pub view Shell(children: view()) in Layout {
  live name = await Server.account.my_name()
  live is_curator = await Server.account.is_curator()

  // This is what lets an owner watch the results come in.
  task live { await Server.follow_changes() }

  <div class="shell">
    <header>
      <a class="brand" href="/"><Icon name={icons.gem}/>"May We Scratch It"</a>
      <nav>
        <a href="/" aria-current={if is_in("specimens") { "page" }}>
          <Icon name={icons.microscope}/>"Specimens"
        </a>
        <a href="/minerals" aria-current={if is_in("minerals") { "page" }}>
          <Icon name={icons.table_2}/>"Minerals"
        </a>
        <a href="/tests" aria-current={if is_in("tests") { "page" }}>
          <Icon name={icons.flask_conical}/>"Tests"
        </a>
        if @is_curator {
          <a href="/people" aria-current={if is_in("people") { "page" }}>
            <Icon name={icons.users}/>"People"
          </a>
        }
      </nav>
      <div class="row"><AccountMenu name={@name}/></div>
    </header>
    <main class="flow">children()</main>
  </div>
}

// Goes around a visitor's small forms.
pub view VisitorFrame(children: view()) in Layout { <main class="flow narrow">children()</main> }

fn is_in(section: Str) -> Bool { (router.segments().first() else "specimens") == section }

view AccountMenu(name: Str) {
  <menus.Menu aria-label="Account" class="ghost">
    view label() {
      <Avatar name={name}/> <span class="wide-only">{name}</span>
    }
    <menus.MenuLink href="/account">"Your account"</menus.MenuLink>
    <menus.MenuItem on.click={Server.sign_out("/")}>"Sign out"</menus.MenuItem>
  </menus.Menu>
}

// An input and its label. If what's typed is refused, Stet puts the reason after the label, inside
// the div.
pub view Field(label: Str, ...input) {<div><label>{label} <input .../></label></div>}
