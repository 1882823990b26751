// What the screens share.
import avatar { Avatar }
import icons { Icon }
import router
import widgets/dialog
import widgets/menus
import widgets/toasts
import widgets/tooltips
import ../../src/account { Me }
import ./sign_in { SignInAgain }

// Goes around every screen.
pub view Layout(children: view()) {
  live me = await Server.account.me()

  task live { await Server.follow_changes() }

  <title>"Patch Notes"</title>
  if Server.session_ended { <SignInAgain/> }

  // An invisible screen keeps its typing and its scroll position.
  <div class="shell" class.signed-out={Server.session_ended}>
    <header>
      <a class="brand" href="/"><Icon name={icons.swords}/>"Patch Notes"</a>
      <Sections me={@me}/>
      <div class="row">
        if @me is some(me) {
          <AccountMenu me={me}/>
        } else if section() != "sign-in" {
          <a class="button" href="/sign-in">"Sign in"</a>
        }
      </div>
    </header>
    children()
    <dialog.ConfirmDialog/>
    <toasts.ToastList/>
    <tooltips.Tooltips/>
  </div>

  // The last title wins, and the screen's may be private.
  if Server.session_ended { <title>"Sign in again"</title> }
}

// Goes around a screen that's just a form.
pub view FormPage(children: view()) in Layout { <main class="flow narrow">children()</main> }

// The first part of the address.
fn section() -> Text { router.segments().first() else "" }

view Sections(me: Me?) {
  live allowed = me?.allowed else []

  <nav aria-label="Sections">
    <a href="/" aria-current={if section() is "" | "patches" { "page" }}>
      <Icon name={icons.scroll_text}/>
      "Notes"
    </a>
    <a href="/entries" aria-current={if section() == "entries" { "page" }}>
      <Icon name={icons.book_open}/>
      "Numbers"
    </a>
    if @allowed.has(:see_drafts) {
      <a href="/drafts" aria-current={if section() == "drafts" { "page" }}>
        <Icon name={icons.pencil_ruler}/>
        "Drafts"
      </a>
    }
    if @allowed.has(:manage_people) {
      <a href="/people" aria-current={if section() == "people" { "page" }}>
        <Icon name={icons.users}/>
        "People"
      </a>
    }
  </nav>
}

view AccountMenu(me: Me) {
  <menus.Menu aria-label="Account menu" class="ghost">
    view label() {
      <Avatar name={me.name}/>
      <span class="wide-only">{me.name}</span>
    }
    <menus.MenuLink href="/account">"{me.name}, {me.role.name}"</menus.MenuLink>
    <menus.MenuItem on.click={Server.sign_out("/")}>"Sign out"</menus.MenuItem>
  </menus.Menu>
}

// An input and its label. If what's typed is refused, Stet puts the reason after the label, inside
// the div.
pub view Field(label: Str, ...input) {<div><label>{label} <input .../></label></div>}
