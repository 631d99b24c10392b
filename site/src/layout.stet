// What the screens share.
import avatar { Avatar }
import drafts
import icons { Icon }
import router
import widgets/dialog
import widgets/toasts
import widgets/tooltips
import ../../src/account
import ../../src/comparisons
import ./sign_in { SignInAgain }

// Goes around every screen, including the sign-in form.
pub view Layout(children: view()) {
  <title>"Ladles, Bowls and Pots"</title>
  if Server.session_ended { <SignInAgain/> }

  // An invisible screen keeps its typing and its scroll position.
  <div class.signed-out={Server.session_ended}>children()</div>
  <dialog.ConfirmDialog/>
  <toasts.ToastList/>
  <tooltips.Tooltips/>

  // The last title wins, and the screen's may be private.
  if Server.session_ended { <title>"Sign in again"</title> }
}

// Goes around the screens that a visitor can open.
pub view Narrow(children: view()) in Layout { <main class="flow narrow">children()</main> }

// Goes around the screens that need an account.
pub view Shell(children: view()) in Layout {
  live name = await Server.account.my_name()
  live is_head_cook = await Server.account.is_head_cook()
  live waiting = await Server.comparisons.waiting_count()

  // Shows what the other cooks have done meanwhile.
  task live { await Server.follow_changes() }

  <div class="shell">
    <header>
      <a class="brand" href="/"><Icon name={icons.cooking_pot}/>"Ladles, Bowls and Pots"</a>
      <nav>
        <Section path="recipes" icon={icons.book_open}>"Recipes"</Section>
        <Section path="trips" icon={icons.tent}>"My trips"</Section>
        <Section path="vessels" icon={icons.soup}>"Vessels"</Section>
        <Section path="comparisons" icon={icons.scale}>
          "Comparisons"
          if @is_head_cook and @waiting > 0 {
            <span class="badge warning" data-tip="Waiting for you">"{@waiting}"</span>
          }
        </Section>
        if @is_head_cook {
          <Section path="people" icon={icons.users}>"Cooks"</Section>
        }
      </nav>
      <div class="row account">
        <a href="/account" aria-label="Your account">
          <Avatar name={@name}/>
          <span class="wide-only">{@name}</span>
        </a>
        // This waits for unfinished saves itself, and holds even if the tab is closed meanwhile.
        <button class="ghost small" on.click={Server.sign_out("/")}>"Sign out"</button>
      </div>
    </header>
    children()
    <drafts.UnsavedDrafts/>
  </div>
}

view Section(path: Str, icon: icons.Drawing, children: view()) {
  // The recipes' list is the first screen, though each recipe is under /recipes.
  live first = Text(router.segments().first() else "recipes")

  <a
    href={if path == "recipes" { "/" } else { "/{path}" }}
    aria-current={if @first == path { "page" }}
  >
    <Icon name={icon}/>
    children()
  </a>
}

// An input and its label. If what's typed is refused, Stet puts the reason after the label, inside
// the div.
pub view Field(label: Str, ...input) {<div><label>{label} <input .../></label></div>}
