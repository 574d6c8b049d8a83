// The frame around every screen that needs an account.
import avatar { Avatar }
import icons { Icon }
import router
import widgets/dialog
import widgets/menus
import widgets/toasts
import ../../src/account { Me }
import ./layout { Layout }

pub view Shell(children: view()) in Layout {
  live me = await Server.account.me()

  task live { await Server.follow_changes() }

  <div class="shell">
    <header>
      <a class="brand" href="/"><Icon name={icons.scale}/>"Second Look"</a>
      <nav aria-label="Main">
        <a href="/" aria-current={current([""])}><Icon name={icons.book_open}/>"Rules"</a>
      </nav>
      <div class="row"><AccountMenu me={@me}/></div>
    </header>
    <main class="flow">children()</main>
  </div>
  <dialog.ConfirmDialog/>
  <toasts.ToastList/>
}

// Marks a link if the address begins with one of these segments.
fn current(sections: [Str]) -> Literal? {
  if sections.has(router.segments().first() else "") { "page" } else { none }
}

view AccountMenu(me: Me) {
  <menus.Menu class="ghost" aria-label="Your menu">
    view label() {
      <Avatar name={me.name}/>
      <span class="wide-only own-name">{me.name}</span>
      <Icon name={icons.chevron_down}/>
    }
    <menus.MenuLink href="/account">"Your account"</menus.MenuLink>
    if me.role is not :member { <menus.MenuLink href="/people">"People"</menus.MenuLink> }
    <menus.MenuItem on.click={Server.sign_out("/")}>"Sign out"</menus.MenuItem>
  </menus.Menu>
}
