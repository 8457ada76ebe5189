// What the screens share.
import avatar { Avatar }
import drafts
import icons { Icon }
import router
import widgets/dialog
import widgets/toasts
import ../../src/account
import ../../src/inbox
import ./sign_in { SignInAgain }
import ./undo { UndoOffers }

// Goes around every screen.
pub view Layout(children: view()) {
  <title>"Rooms Without Dealbreakers"</title>
  if Server.session_ended { <SignInAgain/> }

  // An invisible screen keeps its typing and its scroll position.
  <div class.signed-out={Server.session_ended}>children()</div>
  <UndoOffers/>

  // The last title wins, and the screen's may be private.
  if Server.session_ended { <title>"Sign in again"</title> }
}

// Goes around the screens that a visitor can open.
pub view Narrow(children: view()) in Layout {
  <main class="flow narrow"><Brand/> children()</main>
}

// Goes around the screens that need an account.
pub view Shell(children: view()) in Layout {
  live name = await Server.account.my_name()
  live waiting = await Server.inbox.waiting_count()
  live section = Text(router.segments().first() else "")

  task live { await Server.follow_changes() }

  <div class="shell">
    <header>
      <Brand/>
      <nav>
        <a href="/" aria-current={if @section is "" | "rooms" | "profile" { "page" }}>
          <Icon name={icons.search}/>
          "Find a room"
        </a>
        <a href="/hosting" aria-current={if @section == "hosting" { "page" }}>
          <Icon name={icons.house}/>
          "Your rooms"
        </a>
        <a href="/requests" aria-current={if @section == "requests" { "page" }}>
          <Icon name={icons.inbox}/>
          "Requests"
          if @waiting > 0 { <span class="badge">"{@waiting}"</span> }
        </a>
      </nav>
      <div class="row">
        <a href="/account" aria-label="Your account"><Avatar name={@name}/></a>
        <button class="ghost small" on.click={Server.sign_out("/")}>"Sign out"</button>
      </div>
    </header>
    <main id="screen" class="flow">children() <drafts.UnsavedDrafts/></main>
  </div>
  <dialog.ConfirmDialog/>
  <toasts.ToastList/>
}

pub view Brand() {
  <a class="brand" href="/"><Icon name={icons.door_open}/> "Rooms Without Dealbreakers"</a>
}

// An input and its label. If what's typed is refused, Stet puts the reason after the label, inside
// the div.
pub view Field(label: Str, ...input) {<div><label>{label} <input .../></label></div>}
