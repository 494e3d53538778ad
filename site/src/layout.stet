// What the screens share.
import icons { Icon }
import notices { Notices }
import router
import widgets/dialog
import widgets/toasts
import ../../src/account { Me }
import ./quoting_notice { QuotingNotice }
import ./sign_in { SignInAgain }

// Goes around every screen.
pub view Layout(children: view()) {
  live me = await Server.account.me()

  task live { await Server.follow_changes() }

  <title>"Our Ten Research Questions"</title>
  if Server.session_ended { <SignInAgain/> }

  // An invisible screen keeps its typing and its scroll position.
  <div class="shell" class.signed-out={Server.session_ended}>
    <TopBar me={@me}/>
    <main class="flow">children()</main>
  </div>
  <dialog.ConfirmDialog/>
  <toasts.ToastList/>
  <Notices status class="card at-foot screen-only">
    view show(notice) { <QuotingNotice notice={notice}/> }
  </Notices>

  // The last title wins, and the screen's may be private.
  if Server.session_ended { <title>"Sign in again"</title> }
}

// Goes around a screen that's just one small form.
pub view FormLayout(children: view()) in Layout { <div class="stack form-screen">children()</div> }

view TopBar(me: Me?) {
  <header>
    <a class="brand" href="/"><span class="logo" aria-hidden="true">"10"</span>"Our Ten"</a>
    <nav>
      <NavLink to="/"><Icon name={icons.vote}/>"Take part"</NavLink>
      <NavLink to="/results"><Icon name={icons.list_ordered}/>"Results"</NavLink>
      <NavLink to="/how-it-works"><Icon name={icons.scale}/>"How it works"</NavLink>
      if me?.is_coordinator == true {
        <NavLink to="/coordinate"><Icon name={icons.clipboard_check}/>"Coordinate"</NavLink>
        <NavLink to="/people"><Icon name={icons.users}/>"People"</NavLink>
      }
    </nav>
    if me is some(member) {
      <div class="row">
        <a class="button ghost account-link" href="/account">{member.name}</a>
        // This waits for unfinished saves itself, and holds even if the tab is closed meanwhile.
        <button class="ghost" on.click={Server.sign_out("/")}>"Sign out"</button>
      </div>
    }
  </header>
}

view NavLink(to: Href, children: view()) {
  live is_current = "{to}" == "/{router.segments().first() else ""}"

  <a href={to} aria-current={if @is_current { "page" }}>
    children()
  </a>
}

// An input and its label. If what's typed is refused, Stet puts the reason after the label, inside
// the div.
pub view Field(label: Str, ...input) {<div><label>{label} <input .../></label></div>}

// The same for a longer text, with a line of advice below it.
pub view TextBox(label: Str, hint: Str, ...textarea) {
  <div class="text-box">
    <label>{label} <textarea ...></textarea></label>
    <small class="muted">{hint}</small>
  </div>
}

// Stands in for a list or a screen that has nothing to show.
pub view Empty(title: Str, children: view()) {
  <div class="empty"><h2>{title}</h2>children()</div>
}
