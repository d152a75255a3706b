// Steps and questions that the page tests share.
import test_tabs { BrowserTab, css }

// Where a cell of a plot is on the screen. This doesn't use the layout that it's there to check.
pub fn cell_point(
  tab: BrowserTab,
  plot: Str,
  column: Int,
  row: Int,
  dx: F64 = 0.0,
  dy: F64 = 0.0,
) -> (F64, F64) {
  scale = tab.bounding_box(css(plot)).width / 420.0
  ((F64(45 + 60 * column + 30 * (row % 2)) + dx) * scale, (F64(49 + 52 * row) + dy) * scale)
}

// Reads a plot back from its pixels, by the color of the soil under each plant.
pub fn read_plot(tab: BrowserTab, plot: Str) -> List<Text> {
  var rows = List<Text>()
  for row in 0..7 {
    var letters = ""
    for column in 0..6 {
      (x, y) = cell_point(tab, plot, column, row, dy: 26.0)
      letters.add(soil_letter(tab.color_at(css(plot), x, y)))
    }

    rows.push(letters)
  }

  rows
}

pub fn soil_letter(color: test_tabs.TestColor) -> Str {
  if color.g > color.r + 15 { return "f" }
  if color.r > color.g + 15 { return "b" }
  if color.b > color.r + 15 { "p" } else { "." }
}
