// The frame around the screens.
import avatar { Avatar }
import icons { Icon }
import router
import widgets/toasts
import ../../src/account
import ./sign_in { SignInAgain }
import ./stale_warning { StaleWarning }

// Goes around every screen, including the sign-in form.
pub view Layout(children: view()) {
  <title>"Permission to Dig"</title>
  if Server.session_ended { <SignInAgain/> }

  // An invisible screen keeps its typing and its scroll position.
  <div class.signed-out={Server.session_ended}>children()</div>

  // The last title wins, and the screen's may be private.
  if Server.session_ended { <title>"Sign in again"</title> }
}

// Goes around the screens that need an account.
pub view Shell(children: view()) in Layout {
  live me = await Server.account.me()
  live section = Text(router.segments().first() else "")

  task live { await Server.follow_changes() }

  <div class="shell">
    <header>
      <a class="brand" href="/"><Icon name={icons.shovel}/>"Permission to Dig"</a>
      <nav>
        <a href="/" aria-current={if @section is "" | "leaks" | "new-leak" { "page" }}>
          <Icon name={icons.droplets}/>
          "Board"
        </a>
        <a href="/closed" aria-current={if @section == "closed" { "page" }}>
          <Icon name={icons.archive}/>
          "Closed"
        </a>
        if @me.may_manage_people {
          <a href="/people" aria-current={if @section == "people" { "page" }}>
            <Icon name={icons.users}/>
            "People"
          </a>
        }
      </nav>
      <div class="row">
        <a class="me" href="/account" aria-label="Your account">
          <Avatar name={@me.name}/>
          <span class="wide-only">{@me.name} <small>{@me.role.name}</small></span>
        </a>
        // This waits for unfinished saves itself, and holds even if the tab is closed meanwhile.
        <button class="ghost icon" aria-label="Sign out" on.click={Server.sign_out("/")}>
          <Icon name={icons.log_out}/>
        </button>
      </div>
    </header>
    <StaleWarning/>
    children()
  </div>
  <toasts.ToastList/>
}
