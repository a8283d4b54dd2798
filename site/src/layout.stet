// What the screens share.
import avatar { Avatar }
import icons { Icon }
import router
import widgets/menus
import widgets/toasts
import ../../src/games
import ../../src/players { Me }
import ./sign_in { SignInAgain }

// Goes around every screen.
pub view Layout(children: view()) {
  <title>"Office Table Tennis"</title>
  if Server.session_ended { <SignInAgain/> }

  // An invisible screen keeps its typing and its scroll position.
  <div class.signed-out={Server.session_ended}>children()</div>

  // The last title wins, and the screen's may be private.
  if Server.session_ended { <title>"Sign in again"</title> }
}

// Goes around the screens that need an account.
pub view Shell(children: view()) in Layout {
  live me = await Server.players.me()
  live to_do = await Server.games.to_do()

  task live { await Server.follow_changes() }

  <div class="shell">
    <header>
      <a class="brand" href="/"><span class="ball"></span>"Office Table Tennis"</a>
      <nav>
        <NavLink to="/" icon={icons.swords}>"Play" <Count count={@to_do.to_answer}/></NavLink>
        <NavLink to="/rankings" icon={icons.trophy}>"Rankings"</NavLink>
        <NavLink to="/games" icon={icons.list}>"Games"</NavLink>
        <NavLink to="/rules" icon={icons.book_open}>"Rules"</NavLink>
        if @me.is_organizer {
          <NavLink to="/desk" icon={icons.gavel}>
            "Desk" <Count count={@to_do.to_settle}/>
          </NavLink>
        }
      </nav>
      <div class="row"><AccountMenu me={@me}/></div>
    </header>
    children()
  </div>
  <toasts.ToastList/>
}

view NavLink(to: Href, icon: icons.Drawing, children: view()) {
  section: Text = "/{router.segments().first() else ""}"

  <a href={to} aria-current={if section == "{to}" { "page" }}>
    <Icon name={icon}/>
    children()
  </a>
}

view Count(count: Int) {
  if count > 0 { <span class="to-do">"{count}"</span> }
}

view AccountMenu(me: Me) {
  <menus.Menu class="ghost" aria-label="Your account">
    view label() {
      <Avatar name={me.name}/> <span class="own-name">{me.name}</span>
    }
    <menus.MenuLink href="/players/{me.id}">"Your results"</menus.MenuLink>
    <menus.MenuLink href="/account">"Profile and password"</menus.MenuLink>
    if me.is_organizer { <menus.MenuLink href="/people">"People"</menus.MenuLink> }
    <menus.MenuItem on.click={Server.sign_out("/")}>"Sign out"</menus.MenuItem>
  </menus.Menu>
}

// Goes around a short screen that a visitor can open.
pub view VisitorLayout(children: view()) in Layout { <main class="flow narrow">children()</main> }

// An input and its label. If what's typed is refused, Stet puts the reason after the label, inside
// the div.
pub view Field(label: Str, ...input) {<div><label>{label} <input .../></label></div>}
