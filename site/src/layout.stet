// What the screens share.
import avatar { Avatar }
import icons { Icon }
import router
import widgets/dialog
import widgets/toasts
import ../../src/account
import ../../src/queue
import ./sign_in { SignInAgain }
import ./words { role_title }

// Goes around every screen, including the sign-in form.
pub view Layout(children: view()) {
  <title>"Tiles and Their Seams"</title>
  if Server.session_ended { <SignInAgain/> }

  // An invisible screen keeps its typing and its scroll position.
  <div class.signed-out={Server.session_ended}>children()</div>
  <dialog.ConfirmDialog/>
  <toasts.ToastList/>

  // The last title wins, and the screen's may be private.
  if Server.session_ended { <title>"Sign in again"</title> }
}

// Goes around the screens that need an account.
pub view Shell(children: view()) in Layout {
  live me = await Server.account.me()
  live check_count = await Server.queue.count()
  live section = router.segments().first() else "jobs"

  // Shows what the rest of the team does, as they do it.
  task live { await Server.follow_changes() }

  <div class="shell">
    <header>
      <a class="brand" href="/"><Logo/><span class="wide-only">"Tiles and Their Seams"</span></a>
      <nav>
        <a href="/" aria-current={if @section == "jobs" { "page" }}>
          <Icon name={icons.layout_grid}/>
          "Jobs"
        </a>
        if @me.role is not :analyst {
          <a href="/checks" aria-current={if @section == "checks" { "page" }}>
            <Icon name={icons.scan_search}/>
            "Checks"
            if @check_count > 0 {
              <span class="badge is-waiting">{@check_count.with_commas()}</span>
            }
          </a>
        }
        if @me.role is :lead {
          <a href="/people" aria-current={if @section == "people" { "page" }}>
            <Icon name={icons.users}/>
            "People"
          </a>
        }
      </nav>
      <div class="row">
        <a class="person me" href="/account" aria-label="Your account">
          <Avatar name={@me.name}/>
          <span>{@me.name}<small>{role_title(@me.role)}</small></span>
        </a>
        <button class="ghost" on.click={Server.sign_out("/")}>"Sign out"</button>
      </div>
    </header>
    children()
  </div>
}

// Four squares, of which the top two are joined.
pub view Logo() {
  <svg class="logo" viewBox="0 0 24 24" aria-hidden="true">
    <rect x="1" y="1" width="22" height="10" rx="2" fill="#1f8a63"/>
    <rect x="1" y="13" width="10" height="10" rx="2" fill="#e8a317"/>
    <rect x="13" y="13" width="10" height="10" rx="2" fill="#2f6fe0"/>
  </svg>
}

// An input and its label. If what's typed is refused, Stet puts the reason after the label, inside
// the div.
pub view Field(label: Str, ...input) {<div><label>{label} <input .../></label></div>}
