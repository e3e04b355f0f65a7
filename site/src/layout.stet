// What the screens share.
import avatar { Avatar }
import icons { Icon }
import router
import ../../src/account
import ./sign_in { SignInAgain }

// Goes around every screen.
pub view Layout(children: view()) {
  <title>"Permission to Close Valves"</title>
  if Server.session_ended { <SignInAgain/> }

  // An invisible screen keeps its typing and its scroll position.
  <div class.signed-out={Server.session_ended}>children()</div>

  // The last title wins, and the screen's may be private.
  if Server.session_ended { <title>"Sign in again"</title> }
}

// Goes around the screens that need no account.
pub view Plain(children: view()) in Layout { <main class="flow narrow">children()</main> }

// Goes around the screens that need an account.
pub view Shell(children: view()) in Layout {
  live me = await Server.account.me()

  task live { await Server.follow_changes() }

  <div class="shell">
    <header>
      <a class="brand" href="/"><Icon name={icons.droplets}/>"Wendlebrook Water"</a>
      <nav>
        <a href="/" aria-current={current_if("")}><Icon name={icons.map}/>"Today"</a>
        <a href="/jobs" aria-current={current_if("jobs")}>
          <Icon name={icons.calendar_clock}/>"Schedule"
        </a>
        <a href="/faults" aria-current={current_if("faults")}>
          <Icon name={icons.triangle_alert}/>"Faults"
        </a>
        if @me.role is :technician {
          <a href="/request" aria-current={current_if("request")}>
            <Icon name={icons.circle_plus}/>"Request"
          </a>
        }
        if @me.role is :admin {
          <a href="/people" aria-current={current_if("people")}>
            <Icon name={icons.users}/>"People"
          </a>
        }
      </nav>
      <a class="row whoami" href="/account" aria-label="Your account">
        <span class="wide-only">{@me.name} <small class="detail">{@me.role.title}</small></span>
        <Avatar name={@me.name}/>
      </a>
    </header>
    children()
  </div>
}

fn current_if(section: Str) -> Text? {
  if (router.segments().first() else "") == section { "page" } else { none }
}

// An input and its label. If what's typed is refused, Stet puts the reason after the label, inside
// the div.
pub view Field(label: Str, ...input) {<div><label>{label} <input .../></label></div>}
