// Which part of the page is showing.
import ./notebook
import ./rules/saved_work { Place }

pub table Screen | label: Str {
  plot           | "Test plot"
  notes          | "Field notes"
  hillside       | "Hillside"
  workshop       | "The workshop"
}

pub const of_a_burn: List<Screen> = [:plot, :notes, :hillside]

// A tab that's reloaded in the workshop stays there.
const workshop_key = "in_workshop"

pub var current: Screen = if Storage.get(:session, workshop_key) is none {
  :plot
} else {
  :workshop
}

pub fn show(screen: Screen) {
  @current = screen
  _ = Storage.set(:session, workshop_key, if screen == :workshop { "yes" } else { none })
}

pub fn visit_burn(place: Place) {
  notebook.go_to_burn(place)
  show(:plot)
}
