// What the screens share.
import avatar { Avatar }
import icons { Icon }
import router
import widgets/toasts
import widgets/tooltips
import ../../src/account
import ./sign_in { SignInAgain }

const app_name = "The Least Painful Outage"

// Goes around every screen.
pub view Layout(children: view()) {
  <title>{app_name}</title>
  if Server.session_ended { <SignInAgain/> }

  // An invisible screen keeps its typing and its scroll position.
  <div class.signed-out={Server.session_ended}>children()</div>
  <toasts.ToastList/>
  <tooltips.Tooltips/>

  // The last title wins, and the screen's may be private.
  if Server.session_ended { <title>"Sign in again"</title> }
}

// Goes around the screens that need no account.
pub view Lobby(children: view()) in Layout { <Doorway>children()</Doorway> }

pub view Doorway(children: view()) {
  <main class="doorway">
    <div class="pitch">
      <Icon name={icons.scale}/>
      <p class="name">{app_name}</p>
      <p>
        "Cash agents, merchants and bill payments each rate the week's hours. The pause goes where the worst-hit team suffers least."
      </p>
    </div>
    <div class="stack">children()</div>
  </main>
}

// Goes around the screens that need an account.
pub view Shell(children: view()) in Layout {
  live me = await Server.account.me()

  task live { await Server.follow_changes() }

  // Nothing is saved when an hour begins, but the answers change.
  task follow_the_clock {
    loop {
      now = Clock.now()
      await sleep(now.round_up(1h) - now + 5s)
      Server.refresh()
    }
  }

  <div class="shell">
    <header>
      <a class="brand" href="/"><Icon name={icons.scale}/>"Least Painful Outage"</a>
      <nav>
        if @me.rights.may_see_points {
          <NavLink section="ranking"><Icon name={icons.list_ordered}/>"Ranking"</NavLink>
          <NavLink section="points"><Icon name={icons.flame}/>"Pain points"</NavLink>
        }
        <NavLink section="announcements"><Icon name={icons.megaphone}/>"Announcements"</NavLink>
        if @me.rights.may_give_roles {
          <NavLink section="people"><Icon name={icons.users}/>"People"</NavLink>
        }
      </nav>
      <div class="row">
        <a class="me" href="/account" aria-label="Your account">
          <Avatar name={@me.name}/>
          <span class="who">{@me.name}<small>{@me.role.label}</small></span>
        </a>
        <button
          class="ghost icon"
          aria-label="Sign out"
          title="Sign out"
          on.click={Server.sign_out("/")}
        >
          <Icon name={icons.log_out}/>
        </button>
      </div>
    </header>
    <main class="flow">children()</main>
  </div>
}

view NavLink(section: Str, children: view()) {
  <a href="/{section}" aria-current={if router.segments().first() == section { "page" }}>
    children()
  </a>
}

// An input and its label. If what's typed is refused, Stet puts the reason after the label, inside
// the div.
pub view Field(label: Str, ...input) {<div><label>{label} <input .../></label></div>}
