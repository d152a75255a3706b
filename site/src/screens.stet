// Which part of the page is showing.
import ./notebook { Place }

pub table Screen | label: Str {
  plot           | "Test plot"
  notes          | "Field notes"
  hillside       | "Hillside"
}

pub var current = Screen.plot

pub fn show(screen: Screen) { @current = screen }

pub fn visit_burn(place: Place) {
  notebook.go_to_burn(place)
  show(:plot)
}
