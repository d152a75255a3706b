// Which part of the page is showing.
pub table Screen | label: Str {
  plot           | "Test plot"
  notes          | "Field notes"
  hillside       | "Hillside"
}

pub var current = Screen.plot

pub fn show(screen: Screen) { @current = screen }
