// The frames that the screens are drawn in.
import avatar { Avatar }
import drafts
import icons { Icon }
import locale
import messages
import router
import widgets/dialog
import widgets/toasts
import ../../src/account
import ./sign_in { SignInAgain }

table Say       | text: Literal? {
  app_name      | `Rescue Binder`
  purpose       | `The right pages in every binder, at every station.`
  binders       | `Binders`
  handbook      | `Handbook`
  revisions     | `Revisions`
  draft         | `Draft`
  people        | `People`
  your_account  | `Your account`
  sign_out      | `Sign out`
  sign_in_again | `Sign in again`
}

Say is translated

// Goes around every screen.
pub view Layout(children: view()) {
  <title>{say(:app_name)}</title>
  if Server.session_ended { <SignInAgain/> }

  // An invisible screen keeps its typing and its scroll position.
  <div class.signed-out={Server.session_ended}>children()</div>
  <dialog.ConfirmDialog/>
  <toasts.ToastList/>

  // The last title wins, and the screen's may be private.
  if Server.session_ended { <title>{say(:sign_in_again)}</title> }
}

// Each frame draws this above its screen, and below any menu bar. A screen fills the window, so
// typing whose form has gone wouldn't be noticed under it.
pub view UnsavedTyping() {
  <div class="unsaved screen-only"><drafts.UnsavedDrafts/></div>
}

// Goes around the screens that need no account.
pub view Outside(children: view()) in Layout {
  <UnsavedTyping/>
  <Entrance>children()</Entrance>
}

pub view Entrance(children: view()) {
  <main class="entrance stack">
    <header>
      <Icon name={icons.hard_hat}/>
      <strong>{say(:app_name)}</strong>
      <p class="muted">{say(:purpose)}</p>
    </header>
    children()
    <LanguageLink/>
  </main>
}

// Goes around the screens that need an account.
pub view Shell(children: view()) in Layout {
  live me = await Server.account.me()

  task live { await Server.follow_changes() }

  <div class="shell">
    <header class="dark screen-only">
      <a class="brand" href="/" aria-label={say(:app_name)}>
        <Icon name={icons.hard_hat}/><span>{say(:app_name)}</span>
      </a>
      <Sections is_commander={@me.is_commander}/>
      <div class="row">
        <LanguageLink/>
        <a class="account row" href="/account" aria-label={say(:your_account)}>
          <Avatar name={@me.name}/>
          <span class="name">{@me.name}</span>
        </a>
        <button
          class="ghost icon"
          aria-label={say(:sign_out)}
          title={say(:sign_out)}
          on.click={Server.sign_out("/")}
        >
          <Icon name={icons.log_out}/>
        </button>
      </div>
    </header>
    <UnsavedTyping/>
    children()
  </div>
}

// Goes around a screen that's read from top to bottom.
pub view Column(children: view()) in Shell { <main class="flow">children()</main> }

view Sections(is_commander: Bool) {
  <nav>
    <SectionLink section="binders" href="/">
      <Icon name={icons.library_big}/>{say(:binders)}
    </SectionLink>
    <SectionLink section="handbook" href="/handbook">
      <Icon name={icons.book_open}/>{say(:handbook)}
    </SectionLink>
    <SectionLink section="revisions" href="/revisions">
      <Icon name={icons.history}/>{say(:revisions)}
    </SectionLink>
    if is_commander {
      <SectionLink section="draft" href="/draft">
        <Icon name={icons.pencil_line}/>{say(:draft)}
      </SectionLink>
      <SectionLink section="people" href="/people">
        <Icon name={icons.users}/>{say(:people)}
      </SectionLink>
    }
  </nav>
}

view LanguageLink() {
  live other = if locale.language().starts_with("pl") { "en" } else { "pl" }

  // A link that's followed in the usual way scrolls to the top.
  <a
    class="button ghost small"
    href={in_language(@other)}
    lang={@other}
    aria-label={if @other == "en" { "English" } else { "Polski" }}
    on.click.prevent={router.replace(in_language(@other))}
  >
    {@other.upper_ascii()}
  </a>
}

// The present address with only its language changed. A mailed link's code is in the fragment.
fn in_language(language: Str) -> Href {
  fragment = router.fragment()
  router.with_current_query(
    if fragment.is_empty() { "?lang={language}" } else { "?lang={language}#{fragment}" }
  )
}

view SectionLink(section: Str, children: view(), ...a) {
  live current: Text = router.segments().first() else "binders"

  <a aria-current={if @current == section { "page" }} ...>
    children()
  </a>
}

// An input and its label. If what's typed is refused, Stet puts the reason after the label, inside
// the div.
pub view Field(label: Str, ...input) {<div><label>{label} <input .../></label></div>}
