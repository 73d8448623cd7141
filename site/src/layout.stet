// What the screens share.
import avatar { Avatar }
import icons { Icon }
import widgets/dialog
import widgets/toasts
import ../../share/names { isolated }
import ../../src/account
import ./how_to_play { HowToPlay }
import ./sign_in { SignInAgain }

// Goes around every screen.
pub view Layout(children: view()) {
  <title>"Mind the Racks"</title>
  if Server.session_ended { <SignInAgain/> }

  // An invisible screen keeps its typing and its scroll position.
  <div class.signed-out={Server.session_ended}>children()</div>

  // The last title wins, and the screen's may be private.
  if Server.session_ended { <title>"Sign in again"</title> }
}

// Goes around the screens that need an account.
pub view Shell(children: view()) in Layout {
  live name = await Server.account.my_name()
  var shows_rules = false

  task follow { await Server.follow_changes() }

  <div class="shell">
    <header>
      <a class="brand" href="/"><Icon name={icons.forklift}/>"Mind the Racks"</a>
      <div class="row end">
        <button class="ghost small" aria-label="How to play" on.click={@shows_rules = true}>
          <Icon name={icons.circle_help}/>
          <span class="wide-only">"How to play"</span>
        </button>
        <a class="account" href="/account" aria-label="Your account">
          <Avatar name={@name}/>
          <span class="wide-only">{isolated(@name)}</span>
        </a>
        // This waits for unfinished saves itself, and holds even if the tab is closed meanwhile.
        <button class="ghost small" on.click={Server.sign_out("/")}>"Sign out"</button>
      </div>
    </header>
    children()
  </div>
  if @shows_rules {
    <dialog.Dialog class="rules" aria-label="The rules" on.close={@shows_rules = false}>
      <div class="stack">
        // With the focus on its button, a short screen would open it scrolled to the end.
        <h2 tabindex="-1" autofocus>"How to play"</h2>
        <HowToPlay/>
        <button on.click={@shows_rules = false}>"Got it"</button>
      </div>
    </dialog.Dialog>
  }
  <dialog.ConfirmDialog/>
  <toasts.ToastList/>
}

// Goes around the screens that are about accounts, and not games.
pub view Narrow(children: view()) in Layout { <main class="flow narrow">children()</main> }

// An input and its label. If what's typed is refused, Stet puts the reason after the label, inside
// the div.
pub view Field(label: Str, ...input) {<div><label>{label} <input .../></label></div>}
