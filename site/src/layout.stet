// The frames that go around the screens.
import avatar { Avatar }
import icons { Icon }
import router
import widgets/dialog
import widgets/toasts
import widgets/tooltips
import ../../src/account
import ./sign_in { SignInAgain }

// Goes around every screen.
pub view Layout(children: view()) {
  <title>"Days in the Vase"</title>
  if Server.session_ended { <SignInAgain/> }

  // An invisible screen keeps its typing and its scroll position.
  <div class.signed-out={Server.session_ended}>children()</div>

  // The last title wins, and the screen's may be private.
  if Server.session_ended { <title>"Sign in again"</title> }
}

// Goes around the screens that need no account.
pub view Porch(children: view()) in Layout { <main class="flow narrow">children()</main> }

// Goes around the screens that need one.
pub view Shell(children: view()) in Layout {
  live me = await Server.account.me()

  task live { await Server.follow_changes() }

  <div class="shell">
    <header>
      <a class="brand" href="/"><Icon name={icons.flower_2}/>"Days in the Vase"</a>
      // A judge has only one screen, and needs the room on a phone.
      if @me.role is not :judge { <nav><Links me={@me}/></nav> }
      <div class="row end">
        <a class="me" href="/account" aria-label="Your account">
          <Avatar name={@me.name}/>
          <span class="wide-only">{@me.name}</span>
        </a>
        <button class="ghost" on.click={Server.sign_out("/")}>"Sign out"</button>
      </div>
    </header>
    <main class="flow">children()</main>
    <dialog.ConfirmDialog/>
    <toasts.ToastList/>
    <tooltips.Tooltips/>
  </div>
}

view Links(me: account.Me) {
  if me.keeps_room {
    <Link section="room" icon={icons.flower}>"Today"</Link>
    <Link section="batches" icon={icons.package_open}>"Batches"</Link>
    <Link section="growers" icon={icons.sprout}>"Growers"</Link>
    <Link section="people" icon={icons.users}>"People"</Link>
  } else {
    <Link section="results" icon={icons.award}>"Promises"</Link>
    <Link section="certificates" icon={icons.file_badge}>"Certificates"</Link>
  }
}

view Link(section: Str, icon: icons.Drawing, children: view()) {
  <a href="/{section}" aria-current={if router.segments().first() == section { "page" }}>
    <Icon name={icon}/>
    children()
  </a>
}

// An input and its label. If what's typed is refused, Stet puts the reason after the label, inside
// the div.
pub view Field(label: Str, ...input) {<div><label>{label} <input .../></label></div>}
