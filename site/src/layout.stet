// The frames that go around the screens.
import avatar { Avatar }
import icons { Icon }
import router
import widgets/dialog
import widgets/toasts
import widgets/tooltips
import ../../src/account { Me }
import ./sign_in { SignInAgain }
import ./words

// Goes around every screen.
pub view Layout(children: view()) {
  // Bills also change at midnight, when nobody has saved anything.
  task follow_the_date {
    loop {
      await sleep(5m)
      Server.refresh()
    }
  }

  <title>"The Border Holding Shed"</title>
  if Server.session_ended { <SignInAgain/> }

  // An invisible screen keeps its typing and its scroll position.
  <div class.signed-out={Server.session_ended}>children()</div>
  <dialog.ConfirmDialog/>
  <toasts.ToastList/>
  <tooltips.Tooltips/>

  // The last title wins, and the screen's may be private.
  if Server.session_ended { <title>"Sign in again"</title> }
}

// Goes around a small form that needs no account.
pub view Plain(children: view()) in Layout { <main class="flow narrow">children()</main> }

// Goes around the screens that need an account.
pub view Shell(children: view()) in Layout {
  live me = await Server.account.me()

  task live { await Server.follow_changes() }

  <div class="shell">
    <header>
      <a class="brand" href="/">
        <Icon name={icons.warehouse}/><span class="one-line">{@me.post.name}</span>
      </a>
      <Links me={@me}/>
      <div class="row">
        <a class="me" href="/account" aria-label="Your account">
          <Avatar name={@me.name}/>
          <span class="wide-only one-line">
            {@me.name} <small>{words.role(@me.post, @me.role)}</small>
          </span>
        </a>
        <button
          class="ghost icon"
          aria-label="Sign out"
          title="Sign out"
          on.click={Server.sign_out("/")}
        >
          <Icon name={icons.log_out}/>
        </button>
      </div>
    </header>
    <main class="flow">children()</main>
  </div>
}

view Links(me: Me) {
  <nav>
    if me.officer_of is not none {
      <Link to="/" icon={icons.stamp} label="Our desk"/>
      <Link to="/shed" icon={icons.boxes} label="In the shed"/>
    } else {
      <Link
        to="/"
        icon={icons.boxes}
        label={if me.role is :trader { "Your goods" } else { "In the shed" }}
      />
    }
    <Link to="/ledger" icon={icons.book_open} label="Ledger"/>
    if me.role is :supervisor {
      <Link to="/people" icon={icons.users} label="People"/>
      <Link to="/settings" icon={icons.settings} label="Settings"/>
    }
  </nav>
}

view Link(to: Href, icon: icons.Drawing, label: Str) {
  live is_current = to.text() == "/{router.segments().first() else ""}"

  <a href={to} aria-current={if @is_current { "page" }}>
    <Icon name={icon}/>{label}
  </a>
}

// An input and its label. If what's typed is refused, Stet puts the reason after the label, inside
// the div.
pub view Field(label: Str, hint: Str = "", ...input) {
  <div>
    <label>{label} <input .../></label>
    if not hint.is_empty() { <small class="hint">{hint}</small> }
  </div>
}

// The foot of a form that's in a dialog.
pub view DialogButtons(accept: Str, on.cancel) {
  <footer>
    <button type="button" on.click={on.cancel()}>"Cancel"</button>
    <button class="primary">{accept}</button>
  </footer>
}
