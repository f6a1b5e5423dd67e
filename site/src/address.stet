// Keeps the setup in the page's address, so that a reload, a bookmark or a shared link shows it
// again.
import browser
import router
import widgets/toasts
import ./link
import ./setup { Setup }
import ./state { setup_in_address }

fn update_address() { router.replace("?night={link.write(state.setup)}") }

pub view AddressKeeper() {
  task report_damage {
    if router.query("night") is not none and setup_in_address() is none {
      toasts.show(
        "That link is damaged, so this is the opening example.",
        kind: :warning,
        duration: 10s,
      )
    }
  }

  task follow_setup {
    restart on state.setup

    // Browsers limit how often an address may change, so this waits for a slider to rest.
    await sleep(250ms)
    if state.setup != (setup_in_address() else Setup {}) { update_address() }
  }
}

pub action copy_link() {
  skip if running

  update_address()
  if await Clipboard.write(browser.window.location.href) {
    toasts.show("The link to this night is copied.", kind: :success)
  } else {
    toasts.show("This browser wouldn't copy it. The link is in the address bar.", kind: :warning)
  }
}
