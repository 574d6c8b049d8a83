// The frame around every screen that needs an account.
import avatar { Avatar }
import icons { Icon }
import router
import widgets/dialog
import widgets/menus
import widgets/toasts
import ../../src/account { Me }
import ../../src/appeal_queue
import ../../src/reviews
import ../../src/splits
import ./layout { Layout }

pub view Shell(children: view()) in Layout {
  live me = await Server.account.me()

  task live { await Server.follow_changes() }

  <div class="shell">
    <header>
      <a class="brand" href="/"><Icon name={icons.scale}/>"Second Look"</a>
      <nav aria-label="Main">
        <NavLink href="/" icon={icons.messages_square} label="Forum" sections={["", "topics"]}/>
        if @me.role is :moderator { <QueueLink/> }
        if @me.role is :lead { <SplitsLink/><AppealsLink/> }
        if @me.role is not :member {
          <NavLink href="/cases" icon={icons.folder_open} label="Cases" sections={["cases"]}/>
          <NavLink
            href="/agreement"
            icon={icons.chart_bar}
            label="Agreement"
            sections={["agreement"]}
          />
        }
        <NavLink href="/rules" icon={icons.book_open} label="Rules" sections={["rules"]}/>
        <NavLink href="/activity" icon={icons.flag} label="Activity" sections={["activity"]}/>
      </nav>
      <div class="row"><AccountMenu me={@me}/></div>
    </header>
    <main class="flow">children()</main>
  </div>
  <dialog.ConfirmDialog/>
  <toasts.ToastList/>
}

// The link is marked as current if the address begins with one of its `sections`.
view NavLink(icon: icons.Drawing, label: Str, sections: [Str], count: Int = 0, ...a) {
  <a aria-current={if sections.has(router.segments().first() else "") { "page" }} ...>
    <Icon name={icon}/>
    {label}
    if count > 0 { <span class="count">"{count}"</span> }
  </a>
}

view QueueLink() {
  live queue = Server.reviews.queue()

  <NavLink
    href="/queue"
    icon={icons.inbox}
    label="Queue"
    sections={["queue"]}
    count={@queue?.size else 0}
  />
}

view SplitsLink() {
  live waiting = Server.splits.waiting()

  <NavLink
    href="/splits"
    icon={icons.split}
    label="Splits"
    sections={["splits"]}
    count={@waiting?.size else 0}
  />
}

view AppealsLink() {
  live waiting = Server.appeal_queue.count()

  <NavLink
    href="/appeals"
    icon={icons.gavel}
    label="Appeals"
    sections={["appeals"]}
    count={@waiting else 0}
  />
}

view AccountMenu(me: Me) {
  <menus.Menu class="ghost" aria-label="Your menu">
    view label() {
      <Avatar name={me.name}/>
      <span class="wide-only own-name">{me.name}</span>
      <Icon name={icons.chevron_down}/>
    }
    <menus.MenuLink href="/account">"Your account"</menus.MenuLink>
    if me.role is not :member { <menus.MenuLink href="/people">"People"</menus.MenuLink> }
    if me.role is :lead { <menus.MenuLink href="/limits">"Limits"</menus.MenuLink> }
    <menus.MenuItem on.click={Server.sign_out("/")}>"Sign out"</menus.MenuItem>
  </menus.Menu>
}
