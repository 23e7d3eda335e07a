// What the screens share.
import avatar { Avatar }
import icons { Icon }
import router
import widgets/dialog
import widgets/toasts
import widgets/tooltips
import ../../share/direction { isolated }
import ../../src/account
import ./sign_in { SignInAgain }

// Goes around every screen.
pub view Layout(children: view()) {
  <title>"All Beams at Once"</title>
  if Server.session_ended { <SignInAgain/> }

  // An invisible screen keeps its typing and its scroll position.
  <div class.signed-out={Server.session_ended}>children()</div>
  <dialog.ConfirmDialog/>
  <toasts.ToastList/>
  <tooltips.Tooltips/>

  // The last title wins, and the screen's may be private.
  if Server.session_ended { <title>"Sign in again"</title> }
}

// Goes around the screens that need no account.
pub view Plain(children: view()) in Layout { <main class="flow outside">children()</main> }

// Goes around the screens that need an account.
pub view Shell(children: view()) in Layout {
  live name = await Server.account.my_name()
  live section = Text(router.segments().first() else "puzzles")

  task live { await Server.follow_changes() }

  <div class="shell">
    <header>
      <a class="brand" href="/"><Icon name={icons.split}/>"All Beams at Once"</a>
      <nav>
        <a href="/" aria-current={if @section == "puzzles" { "page" }}>
          <Icon name={icons.target}/>"Puzzles"
        </a>
        <a href="/seasons" aria-current={if @section == "seasons" { "page" }}>
          <Icon name={icons.trophy}/>"Seasons"
        </a>
        <a href="/workshop" aria-current={if @section == "workshop" { "page" }}>
          <Icon name={icons.pencil_ruler}/>"Workshop"
        </a>
        <a href="/learn" aria-current={if @section == "learn" { "page" }}>
          <Icon name={icons.lightbulb}/>"Learn"
        </a>
      </nav>
      <div class="row">
        <a class="row account-link" href="/account" aria-label="Your account">
          <Avatar name={@name}/>
          <span class="wide-only">{isolated(@name)}</span>
        </a>
        <SignOutButton/>
      </div>
    </header>
    <main class="flow">children()</main>
  </div>
}

pub view SignOutButton() {
  <button class="ghost small" on.click={Server.sign_out("/")}>"Sign out"</button>
}

// An input and its label. If what's typed is refused, Stet puts the reason after the label, inside
// the div.
pub view Field(label: Str, ...input) {<div><label>{label} <input .../></label></div>}
