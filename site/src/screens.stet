// Which part of the page is showing.
import ./notebook
import ./rules/burns { BurnNumber }

pub table Screen | label: Str {
  plot           | "Test plot"
  notes          | "Field notes"
  hillside       | "Hillside"
}

pub var current = Screen.plot

pub fn show(screen: Screen) { @current = screen }

pub fn visit_burn(number: BurnNumber) {
  notebook.go_to_burn(number)
  show(:plot)
}
