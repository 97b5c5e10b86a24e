// What the screens share.
import avatar { Avatar }
import icons { Icon }
import router
import widgets/dialog
import widgets/toasts
import widgets/tooltips
import ../../src/account
import ./sign_in { SignInAgain }

// Goes around every screen.
pub view Layout(children: view()) {
  <title>"Break sheet"</title>
  if Server.session_ended { <SignInAgain/> }

  // An invisible screen keeps its typing and its scroll position.
  <div class.signed-out={Server.session_ended}>children()</div>
  <dialog.ConfirmDialog/>
  <toasts.ToastList/>
  <tooltips.Tooltips/>

  // The last title wins, and the screen's may be private.
  if Server.session_ended { <title>"Sign in again"</title> }
}

// Goes around the screens for choosing a password.
pub view Doorway(children: view()) in Layout { <main class="flow narrow doorway">children()</main> }

// Goes around the screens that need an account.
pub view Shell(children: view()) in Layout {
  live me = await Server.account.me()

  task live { await Server.follow_changes() }

  <div class="shell">
    <header>
      <a class="brand" href="/"><Icon name={icons.coffee}/>"Break sheet"</a>
      <nav>
        <NavLink href="/" sections={["", "sheets"]}>
          <Icon name={icons.chart_gantt}/>"Sheet"
        </NavLink>
        <NavLink href="/plaza" sections={["plaza"]}>
          <Icon name={icons.traffic_cone}/>"Plaza"
        </NavLink>
        if @me.is_supervisor {
          <NavLink href="/people" sections={["people"]}><Icon name={icons.users}/>"People"</NavLink>
        }
        <NavLink href="/account" sections={["account"]}>
          <Icon name={icons.key_round}/>"Account"
        </NavLink>
      </nav>
      <div class="row">
        <Avatar name={@me.name}/>
        <span class="wide-only">{@me.name} <small class="muted">{@me.role.name}</small></span>
        <button class="ghost small" on.click={Server.sign_out("/")}>"Sign out"</button>
      </div>
    </header>
    children()
  </div>
}

// Goes around a signed-in screen that's mostly a form.
pub view FormShell(children: view()) in Shell { <main class="flow narrow">children()</main> }

// The link is marked as current while the address begins with one of `sections`.
view NavLink(sections: [Text], children: view(), ...a) {
  live is_current = sections.has(router.segments().first() else "")

  <a aria-current={if @is_current { "page" }} ...>
    children()
  </a>
}

// An input and its label. If what's typed is refused, Stet puts the reason after the label, inside
// the div.
pub view Field(label: Str, ...input) {<div><label>{label} <input .../></label></div>}
