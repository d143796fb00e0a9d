// What the screens share.
import avatar { Avatar }
import icons { Icon }
import router
import widgets/dialog
import widgets/toasts
import widgets/tooltips
import ../../src/account
import ../../src/pickups
import ./sign_in { SignInAgain }

// Goes around every screen.
pub view Layout(children: view()) {
  <title>"The Annealer Book"</title>
  if Server.session_ended { <SignInAgain/> }

  // An invisible screen keeps its typing and its scroll position.
  <div class.signed-out={Server.session_ended}>children()</div>

  // The last title wins, and the screen's may be private.
  if Server.session_ended { <title>"Sign in again"</title> }
}

// Goes around the screens that a visitor sees.
pub view Cover(children: view()) in Layout { <main class="flow narrow cover">children()</main> }

// Goes around the screens that need an account.
pub view Shell(children: view()) in Layout {
  live name = await Server.account.my_name()
  live is_technician = await Server.account.is_technician()
  live to_ring = await Server.pickups.count_to_ring()

  // Every screen shows what others write as they write it.
  task live { await Server.follow_changes() }

  <div class="shell">
    <header>
      <a class="brand" href="/" aria-label="The Annealer Book">
        <Icon name={icons.flame}/><span>"The Annealer Book"</span>
      </a>
      <nav>
        <NavLink to="/" icon={icons.thermometer}>"Ovens"</NavLink>
        <NavLink to="/pickups" icon={icons.package_check}>"Pickups"</NavLink>
        <NavLink to="/daybook" icon={icons.book_open}>"Daybook"</NavLink>
        <NavLink to="/mine" icon={icons.wine}>"Mine" <ToRing count={@to_ring}/></NavLink>
        <NavLink to="/cycles" icon={icons.ruler}>"Cycles"</NavLink>
        if @is_technician {
          <NavLink to="/setup" icon={icons.wrench}>"Setup"</NavLink>
          <NavLink to="/people" icon={icons.users}>"People"</NavLink>
        }
      </nav>
      <div class="row">
        <a class="account-link" href="/account" aria-label="Your account">
          <Avatar name={@name}/>
          <span class="wide-only">{@name}</span>
        </a>
        <button class="ghost small" on.click={Server.sign_out("/")}>"Sign out"</button>
      </div>
    </header>
    <main class="flow">children()</main>
  </div>
  <dialog.ConfirmDialog/>
  <toasts.ToastList/>
  <tooltips.Tooltips/>
}

view NavLink(to: Href, icon: icons.Drawing, children: view()) {
  live is_current = "{to}" == "/" + router.segments().join("/")

  <a href={to} aria-current={if @is_current { "page" }}>
    <Icon name={icon}/>children()
  </a>
}

view ToRing(count: Int) {
  if count > 0 {
    " "
    <span
      class="to-ring"
      data-tip="{count.with_noun("customer", "customers")} to ring: see Pickups"
    >
      "{count}"
    </span>
  }
}

// An input and its label. If what's typed is refused, Stet puts the reason after the label, inside
// the div.
pub view Field(label: Str, hint: Str? = none, ...input) {
  <div>
    <label>{label} <input aria-description={hint} .../></label>
    if hint is some(words) { <small class="muted">{words}</small> }
  </div>
}
