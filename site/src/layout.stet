// What the screens share.
import avatar { Avatar }
import icons { Icon }
import router
import widgets/dialog
import widgets/menus
import widgets/toasts
import widgets/tooltips
import ../../src/account { Me }
import ./sign_in { SignInAgain }

// Goes around every screen.
pub view Layout(children: view()) {
  <title>"The Short Bug List"</title>
  if Server.session_ended { <SignInAgain/> }

  // An invisible screen keeps its typing and its scroll position.
  <div class.signed-out={Server.session_ended}>children()</div>
  <dialog.ConfirmDialog/>
  <toasts.ToastList/>
  <tooltips.Tooltips/>

  // The last title wins, and the screen's may be private.
  if Server.session_ended { <title>"Sign in again"</title> }
}

// Goes around the screens that need no account.
pub view Lobby(children: view()) in Layout {
  <main class="flow narrow">children()</main>
}

// Goes around the screens that do.
pub view Shell(children: view()) in Layout {
  live me = await Server.account.me()

  // Shows what the rest of the team has done meanwhile.
  task live { await Server.follow_changes() }

  <div class="shell">
    <header>
      <a class="brand" href="/"><Icon name={icons.bug}/>"The Short Bug List"</a>
      <Sections me={@me}/>
      <div class="row">
        <a class="button primary" href="/report" aria-label="Report a bug">
          <Icon name={icons.plus}/><span class="wide-only">"Report a bug"</span>
        </a>
        <AccountMenu me={@me}/>
      </div>
    </header>
    <main class="flow">children()</main>
  </div>
}

view Sections(me: Me) {
  <nav>
    <SectionLink to="/"><Icon name={icons.list_ordered}/>"Board"</SectionLink>
    <SectionLink to="/archive"><Icon name={icons.archive}/>"Archive"</SectionLink>
    <SectionLink to="/bugs"><Icon name={icons.search}/>"All bugs"</SectionLink>
    if me.is_triager {
      <SectionLink to="/people"><Icon name={icons.users}/>"Team"</SectionLink>
    }
    if me.is_admin {
      <SectionLink to="/limits"><Icon name={icons.sliders_horizontal}/>"Limits"</SectionLink>
    }
  </nav>
}

view SectionLink(to: Href, children: view()) {
  live is_current = "/{router.segments().first() else ""}" == "{to}"

  <a href={to} aria-current={if @is_current { "page" }}>
    children()
  </a>
}

view AccountMenu(me: Me) {
  <menus.Menu class="ghost icon" aria-label="Signed in as {me.name}">
    view label() { <Avatar name={me.name}/> }
    <menus.MenuLink href="/account">"Your account"</menus.MenuLink>
    <menus.MenuItem on.click={Server.sign_out("/")}>"Sign out"</menus.MenuItem>
  </menus.Menu>
}

// An input and its label. If what's typed is refused, Stet puts the reason after the label, inside
// the div.
pub view Field(label: Str, ...input) {<div><label>{label} <input .../></label></div>}
