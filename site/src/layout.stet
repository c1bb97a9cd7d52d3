// What the screens share.
import avatar { Avatar }
import icons { Icon }
import router
import widgets/dialog
import widgets/toasts
import ../../src/book
import ./sample_note { SampleNote }
import ./sign_in { SignInAgain }

// Goes around every screen.
pub view Layout(children: view()) {
  <title>"The Cash Book"</title>
  if Server.session_ended { <SignInAgain/> }

  // An invisible screen keeps its typing and its scroll position.
  <div class.signed-out={Server.session_ended}>children()</div>
  <dialog.ConfirmDialog/>
  <toasts.ToastList/>

  // The last title wins, and the screen's may be private.
  if Server.session_ended { <title>"Sign in again"</title> }
}

// Goes around the screens that a visitor can reach.
pub view Doorway(children: view()) in Layout {
  <main class="flow doorway">children()</main>
}

// Goes around the screens that need an account.
pub view Shell(children: view()) in Layout {
  live desk = await Server.book.desk()

  task live { await Server.follow_changes() }

  <div class="shell">
    <header>
      <a class="brand" href="/">
        <Icon name={icons.coffee}/>
        <span>{@desk.cover?.cafe else "The Cash Book"}</span>
      </a>
      <nav>
        <a href="/" aria-current={current_if("")}><Icon name={icons.book_open_text}/>"Ledger"</a>
        if @desk.cover is not none {
          <a href="/months" aria-current={current_if("months")}>
            <Icon name={icons.calendar_days}/>"Months"
          </a>
        }
        if @desk.role is :bookkeeper {
          <a href="/people" aria-current={current_if("people")}>
            <Icon name={icons.users}/>"People"
          </a>
        }
      </nav>
      <div class="row">
        <a class="me" href="/account" aria-label="Your account">
          <Avatar name={@desk.name}/>
          <span class="wide-only">{@desk.name}</span>
        </a>
        <button class="ghost small" on.click={Server.sign_out("/")}>"Sign out"</button>
      </div>
    </header>
    <main class="flow">
      if @desk.is_sample { <SampleNote may_discard={@desk.role is :bookkeeper}/> }
      children()
    </main>
  </div>
}

fn current_if(section: Str) -> Literal? {
  if (router.segments().first() else "") == section { "page" } else { none }
}

// An input and its label. If what's typed is refused, Stet puts the reason after the label, inside
// the div.
pub view Field(label: Str, ...input) {<div><label>{label} <input .../></label></div>}

// A field for a question, an answer or a note. Its children say who will see it. A café's staff
// share devices, so what's typed isn't kept on this one.
pub view RemarkField(label: Str, children: view(), ...textarea) {
  <div>
    <label>{label} <textarea rows="2" data-never-store="" .../> <small>children()</small></label>
  </div>
}
