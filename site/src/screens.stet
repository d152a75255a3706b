// Which part of the page is showing.
import ./notebook
import ./rules/saved_work { Place }

pub table Tab | label: Str {
  plot        | "Test plot"
  notes       | "Field notes"
  hillside    | "Hillside"
}

// The player is either studying a burn, in one of its tabs, or making one.
pub type Screen = fieldwork(Tab) | workshop

// A page that's reloaded in the workshop stays there.
const workshop_key = "in_workshop"

pub var current: Screen = if Storage.get(:session, workshop_key) is none {
  :fieldwork(:plot)
} else {
  :workshop
}

fn show(screen: Screen) {
  @current = screen
  _ = Storage.set(:session, workshop_key, if screen == :workshop { "yes" } else { none })
}

pub fn show_tab(tab: Tab) { show(:fieldwork(tab)) }

pub fn show_workshop() { show(:workshop) }

pub fn visit_burn(place: Place) {
  notebook.go_to_burn(place)
  show_tab(:plot)
}
