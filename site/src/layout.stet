// What the screens share.
import avatar { Avatar }
import drafts
import icons { Icon }
import router
import widgets/dialog
import widgets/toasts
import ../../src/account
import ./corrections
import ./sign_in { SignInAgain }

// Goes around every screen.
pub view Layout(children: view()) {
  <title>"Twenty Beans, Twelve Months"</title>
  if Server.session_ended { <SignInAgain/> }
  <corrections.EraseDeleted/>

  // An invisible screen keeps its typing and its scroll position.
  <div class.signed-out={Server.session_ended}>children()</div>

  // The last title wins, and the screen's may be private.
  if Server.session_ended { <title>"Sign in again"</title> }
}

// Goes around the screens that a visitor may open.
pub view Narrow(children: view()) in Layout { <main class="flow narrow">children()</main> }

// Goes around the screens that need an account.
pub view Shell(children: view()) in Layout {
  live me = await Server.account.me()

  // Shows what the rest of the team has done meanwhile.
  task live { await Server.follow_changes() }

  <div class="shell">
    <header>
      <a class="brand" href="/"><Icon name={icons.bean}/>"Twenty Beans"</a>
      <Navigation is_officer={@me.is_officer}/>
      <div class="row">
        <a class="account-link" href="/account" aria-label="Your account">
          <Avatar name={@me.name}/>
          <span class="wide-only">{@me.name}</span>
        </a>
        <button class="ghost small" on.click={Server.sign_out("/")}>"Sign out"</button>
      </div>
    </header>
    <main class="flow">children() <drafts.UnsavedDrafts/></main>
  </div>
  <dialog.ConfirmDialog/>
  <toasts.ToastList/>
}

view Navigation(is_officer: Bool) {
  <nav>
    <a href="/" aria-current={current_in("villages")}><Icon name={icons.map_pin}/>"Villages"</a>
    <a href="/groups" aria-current={current_in("groups")}><Icon name={icons.users}/>"Groups"</a>
    <a href="/my-forms" aria-current={current_in("my-forms")}>
      <Icon name={icons.clipboard_list}/>"My forms"
    </a>
    <a href="/paper" aria-current={current_in("paper")}>
      <Icon name={icons.printer}/>"Paper sheet"
    </a>
    if is_officer {
      <a href="/people" aria-current={current_in("people")}><Icon name={icons.contact}/>"People"</a>
    }
  </nav>
}

fn current_in(section: Str) -> Literal? {
  if (router.segments().first() else "villages") == section { "page" } else { none }
}

pub view BackLink(children: view(), ...a) {
  <a class="back-link" ...><Icon name={icons.arrow_left}/> children()</a>
}

// An input and its label. If what's typed is refused, Stet puts the reason after the label, inside
// the div.
pub view Field(label: Str, hint: Str? = none, ...input) {
  <div>
    <label>{label} <input .../></label>
    if hint is some(text) { <small class="muted">{text}</small> }
  </div>
}
