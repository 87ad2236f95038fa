// What the screens share.
import avatar { Avatar }
import icons { Icon }
import router
import widgets/dialog
import widgets/menus
import widgets/toasts
import widgets/tooltips
import ../../src/account
import ../../src/rulings
import ./asking { WaitingBanner }
import ./sign_in { SignInAgain }

// Goes around every screen, including the sign-in form.
pub view Layout(children: view()) {
  <title>"Aftercare"</title>
  if Server.session_ended { <SignInAgain/> }

  // An invisible screen keeps its typing and its scroll position.
  <div class.signed-out={Server.session_ended}>children()</div>

  // The last title wins, and the screen's may be private.
  if Server.session_ended { <title>"Sign in again"</title> }
}

// Goes around the screens for choosing a password.
pub view Lobby(children: view()) in Layout { <main class="lobby stack">children()</main> }

// Goes around the screens that need an account.
pub view Shell(children: view()) in Layout {
  live me = await Server.account.me()

  task live { await Server.follow_changes() }

  <div class="shell">
    <header>
      <a class="brand" href="/"><Tooth/>"Aftercare"</a>
      <nav>
        <NavLink to="/" icon={icons.clipboard_list} label="Front desk"/>
        <NavLink to="/treatments" icon={icons.book_open} label="Treatments"/>
        if @me.is_dentist {
          <NavLink to="/activities" icon={icons.tags} label="Activities"/>
          <RulingsLink/>
        }
      </nav>
      <div class="row"><AccountMenu me={@me}/></div>
    </header>
    <main class="flow">
      if @me.is_dentist { <WaitingBanner/> }
      children()
    </main>
  </div>
  <dialog.ConfirmDialog/>
  <toasts.ToastList/>
  <tooltips.Tooltips/>
}

view NavLink(to: Href, icon: icons.Drawing, label: Str, children: view()) {
  live is_current = to.text() == "/{router.segments().first() else ""}"

  <a href={to} aria-current={if @is_current { "page" }}>
    <Icon name={icon}/>
    {label}
    children()
  </a>
}

view RulingsLink() {
  live within_one_visit = Server.rulings.unsettled_count()
  live awaited = Server.rulings.awaited()
  live count = (@within_one_visit else 0) + (@awaited?.size else 0)

  <NavLink to="/rulings" icon={icons.scale} label="Rulings">
    if @count > 0 { <span class="badge warning">"{@count}"</span> }
  </NavLink>
}

view AccountMenu(me: account.Me) {
  <menus.Menu aria-label="Account menu" class="ghost">
    view label() {
      <Avatar name={me.name}/>
      <span class="wide-only">{me.name}</span>
      <Icon name={icons.chevron_down}/>
    }
    <menus.MenuLink href="/account">"Your account"</menus.MenuLink>
    if me.is_dentist {
      <menus.MenuLink href="/practice">"Practice details"</menus.MenuLink>
      <menus.MenuLink href="/people">"People"</menus.MenuLink>
    }
    <menus.MenuItem on.click={Server.sign_out("/")}>"Sign out"</menus.MenuItem>
  </menus.Menu>
}

// The icons have no tooth, so this one is drawn to match them.
pub view Tooth() {
  <svg class="tooth" viewBox="0 0 24 24" aria-hidden="true">
    <path d="M12 4.6C10.6 3.6 9.3 3 7.8 3 5.1 3 3.5 5.1 3.5 7.8c0 2.4 1.2 3.8 1.7 6C5.8 16.5 6 21 8.1 21c2.3 0 1.5-6.2 3.9-6.2s1.6 6.2 3.9 6.2c2.1 0 2.3-4.5 2.9-7.2.5-2.2 1.7-3.6 1.7-6C20.5 5.1 18.9 3 16.2 3c-1.5 0-2.8.6-4.2 1.6Z"/>
  </svg>
}

// An input and its label. If what's typed is refused, Stet puts the reason after the label, inside
// the div.
pub view Field(label: Str, ...input) {<div><label>{label} <input .../></label></div>}

pub view FormButtons(accept: Str, on.cancel) {
  <footer>
    <button type="button" on.click={on.cancel()}>"Cancel"</button>
    <button class="primary">{accept}</button>
  </footer>
}
