// The frames that go around the screens.
import avatar { Avatar }
import icons { Icon }
import router
import widgets/dialog
import widgets/toasts
import ../../src/account
import ../../src/people
import ./sign_in { SignInAgain }

// Goes around every screen.
pub view Layout(children: view()) {
  <title>"Wash Then Dry"</title>
  if Server.session_ended { <SignInAgain/> }

  // An invisible screen keeps its typing and its scroll position.
  <div class.signed-out={Server.session_ended}>
    children()
    <dialog.ConfirmDialog/>
    <toasts.ToastList/>
  </div>

  // The last title wins, and the screen's may be private.
  if Server.session_ended { <title>"Sign in again"</title> }
}

// The app's name, above something that needs no account.
pub view Doorway(children: view()) {
  <div class="stack doorway">
    <hgroup>
      <Icon name={icons.washing_machine}/>
      <strong>"Wash Then Dry"</strong>
      <p>"Book a wash, and a dryer is waiting when it ends."</p>
    </hgroup>
    children()
  </div>
}

// Goes around the screens that need no account.
pub view Outside(children: view()) in Layout { <main><Doorway>children()</Doorway></main> }

// Goes around the screens that need an account.
pub view Shell(children: view()) in Layout {
  live me = await Server.account.me()

  task live { await Server.follow_changes() }

  <div class="shell side">
    <header>
      <a class="brand" href="/"><Icon name={icons.washing_machine}/>"Wash Then Dry"</a>
      <nav>
        if @me.is_let_in {
          <NavLink section="" icon={icons.shirt}>"My loads"</NavLink>
          <NavLink section="book" icon={icons.circle_plus}>"Book"</NavLink>
          <NavLink section="schedule" icon={icons.calendar_days}>"Schedule"</NavLink>
        }
        if @me.is_caretaker {
          <NavLink section="machines" icon={icons.wrench}>"Machines"</NavLink>
          <NavLink section="closures" icon={icons.construction}>"Closures"</NavLink>
          <NavLink section="room" icon={icons.clock}>"Rules"</NavLink>
          <NavLink section="people" icon={icons.users}>"People"<WaitingCount/></NavLink>
        }
      </nav>
      <div class="row whoami">
        <a href="/account" aria-label="Your account">
          <Avatar name={@me.details.name}/>
          <span class="wide-only">{@me.details.name}</span>
        </a>
        <button
          class="ghost icon"
          aria-label="Sign out"
          title="Sign out"
          on.click={Server.sign_out("/")}
        >
          <Icon name={icons.log_out}/>
        </button>
      </div>
    </header>
    <main class="flow">children()</main>
  </div>
}

view NavLink(section: Str, icon: icons.Drawing, children: view()) {
  live is_current = (router.segments().first() else "") == section

  <a href="/{section}" aria-current={if @is_current { "page" }}>
    <Icon name={icon}/>children()
  </a>
}

view WaitingCount() {
  live waiting = Server.people.waiting_count()

  if @waiting is some(count) and count > 0 {
    <span class="badge warning waiting-count">{count}<span class="sr-only">" waiting"</span></span>
  }
}

// An input and its label. If what's typed is refused, Stet puts the reason after the label, inside
// the div.
pub view Field(label: Str, hint: Str = "", ...input) {
  <div>
    <label>{label} <input .../></label>
    if not hint.is_empty() { <small class="hint">{hint}</small> }
  </div>
}
