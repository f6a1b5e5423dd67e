// Keeps the setup in the page's address, so that a reload, Back, a bookmark or a shared link shows
// it again.
import browser
import router
import widgets/toasts
import ./link
import ./setup { Setup }
import ./state { setup_in_address }

fn address_of(setup: Setup) -> Href { "?night={link.write(setup)}" }

// Replaces all that was entered, and leaves that in the history for Back to return to.
pub fn step_to(replacement: Setup) {
  router.step(address_of(replacement))
  state.replace_setup(replacement)
}

// An older link counts as out of date, so that what's copied from the address bar can't be cut.
fn is_address_current() -> Bool {
  if setup_in_address() is none { return state.setup == Setup {} }
  router.query("night") == link.write(state.setup)
}

pub view AddressKeeper() {
  task report_damage {
    if router.query("night") is not none and setup_in_address() is none {
      toasts.show(
        "That link is damaged, so this is the opening example.",
        kind: :warning,
        duration: 10s,
      )
    }
  }

  task follow_setup {
    restart on state.setup

    // The router keeps a dragged slider within a browser's limit on changes of address.
    if not is_address_current() { router.replace(address_of(state.setup)) }
  }

  task follow_history {
    restart on router.url

    if router.arrival == :back_forward { state.replace_setup(setup_in_address() else Setup {}) }
  }
}

pub action copy_link() {
  skip if running

  // The address bar can be half a second behind a slider, so the link isn't read from there.
  here = browser.window.location
  if await Clipboard.write("{here.origin}{here.pathname}{address_of(state.setup)}") {
    toasts.show("The link to this night is copied.", kind: :success)
  } else {
    toasts.show("This browser wouldn't copy it. The link is in the address bar.", kind: :warning)
  }
}
