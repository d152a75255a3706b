// The links that open shared burns.
import browser
import router
import widgets/toasts
import ./rules/link
import ./rules/sharing { SharedBurn }
import ./screens

pub fn link_to(shared: SharedBurn) -> Text {
  "{window.origin}{router.url.cut('#').0.cut('?').0}#{link.code_for(shared)}"
}

// Opens the burn whose code has come in the page's address. A notice lasts until the next link.
pub action follow(code: Text) {
  restart if running

  // The code leaves the address, so that a reload doesn't follow it again.
  if Href.on_this_site(router.url.cut('#').0) is some(address) { router.replace(address) }
  if link.burn_in(code) is some(shared) {
    screens.visit_burn(:shared(shared))
  } else {
    _ = await toasts.show_with_button("That link is damaged.", "OK", kind: :warning, duration: 0s)
  }
}
