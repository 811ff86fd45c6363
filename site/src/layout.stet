// What the screens share.
import avatar { Avatar }
import icons { Icon }
import router
import widgets/dialog
import widgets/toasts
import ../../src/account
import ../../src/village
import ./sign_in { SignInAgain }

// Goes around every screen.
view Layout(children: view()) {
  <title>"Finishes Before Moving Day"</title>
  if Server.session_ended { <SignInAgain/> }

  // An invisible screen keeps its typing and its scroll position.
  <div class.signed-out={Server.session_ended}>children()</div>
  <dialog.ConfirmDialog/>
  <toasts.ToastList/>

  // The last title wins, and the screen's may be private.
  if Server.session_ended { <title>"Sign in again"</title> }
}

// Goes around the screens that a visitor can see.
pub view Plain(children: view()) in Layout {
  <main class="flow narrow">children()</main>
}

// Goes around the screens that need an account.
pub view Shell(children: view()) in Layout {
  live name = await Server.account.my_name()
  live is_counselor = await Server.account.is_counselor()
  live is_admin = await Server.account.is_admin()
  live settings = await Server.village.get()
  live section = router.segments().first() else "apartments"

  task live { await Server.follow_changes() }

  // Deadlines pass at midnight without anything being saved, so following changes isn't enough.
  task follow_the_date {
    loop {
      await sleep(2m)
      Server.refresh()
    }
  }

  <div class="shell">
    <header>
      <a class="brand" href="/"><Icon name={icons.swatch_book}/>{@settings.name}</a>
      <nav aria-label="Main">
        <a href="/" aria-current={if @section == "apartments" { "page" }}>
          <Icon name={icons.house}/>
          if @is_counselor { "Apartments" } else { "My apartment" }
        </a>
        if @is_counselor {
          <a href="/orders" aria-current={if @section == "orders" { "page" }}>
            <Icon name={icons.truck}/>"Orders"
          </a>
          <a href="/people" aria-current={if @section == "people" { "page" }}>
            <Icon name={icons.users}/>"People"
          </a>
        }
        if @is_admin {
          <a href="/village" aria-current={if @section == "village" { "page" }}>
            <Icon name={icons.settings}/>"Village"
          </a>
        }
      </nav>
      <div class="row">
        <a href="/account" aria-label="Your account"><Avatar name={@name}/></a>
        <button class="ghost" on.click={Server.sign_out("/")}>"Sign out"</button>
      </div>
    </header>
    <main class="flow">children()</main>
  </div>
}

// An input and its label. If what's typed is refused, Stet puts the reason after the label, inside
// the div.
pub view Field(label: Str, ...input) {<div><label>{label} <input .../></label></div>}

// A dialog for a form. A stray click outside doesn't close it.
pub view FormDialog(title: Str, on.close, children: view()) {
  <dialog.AlertDialog class="form-dialog" aria-label={title} on.close={on.close()}>
    <h2>{title}</h2>
    children()
  </dialog.AlertDialog>
}

pub view FormButtons(submit: Str, on.cancel) {
  <footer>
    <button type="button" on.click={on.cancel()}>"Cancel"</button>
    <button class="primary">{submit}</button>
  </footer>
}
