// The buttons that copy or print. Each is held back while what it would take is out of date.
import icons { Icon }
import widgets/toasts
import ./unsaved

// Copies one card, as `text`.
pub view CopyCard(text: Str, ...button) {
  <button
    aria-disabled={unsaved.is_card_outdated}
    on.click={
      if unsaved.is_card_outdated { say_still_saving("Not copied.") } else { await copy_out(text) }
    }
    ...
  >
    <Icon name={icons.clipboard_copy}/>"Copy"
  </button>
}

// Prints a whole tab, or copies it as `text`.
pub view PrintAndCopy(text: Str, children: view()) {
  <button
    class="end"
    aria-disabled={unsaved.is_tab_outdated}
    on.click={
      if unsaved.is_tab_outdated { say_still_saving("Not printed.") } else { Window.print() }
    }
  >
    <Icon name={icons.printer}/>"Print"
  </button>
  <button
    class="primary"
    aria-disabled={unsaved.is_tab_outdated}
    on.click={
      if unsaved.is_tab_outdated { say_still_saving("Not copied.") } else { await copy_out(text) }
    }
  >
    <Icon name={icons.clipboard_copy}/>
    children()
  </button>
}

fn copy_out(text: Str) {
  if await Clipboard.write(text) {
    toasts.show("Copied.", kind: :success)
  } else {
    toasts.show("This browser wouldn't copy it. Select the text instead.", kind: :error)
  }
}

// Leaving a field saves it, so the very press of a button can hold that button back. That's why
// these are `aria-disabled`, since a `disabled` one couldn't answer.
fn say_still_saving(outcome: Str) {
  toasts.show("{outcome} The trip is still being saved, so try again in a moment.", kind: :warning)
}
