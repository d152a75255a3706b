import test_tabs { BrowserTab, css, open_tab, wait }
import ./helpers {
  cell_point, click_cell, open_still, open_with_few_frames, point_at_cell, read_plot,
}

with test_tabs

fn top_row(tab: BrowserTab) -> Text { read_plot(tab, "#planting", rows: 1)[0] }

fn settled_plot(tab: BrowserTab) -> List<Text> {
  wait(1s)
  read_plot(tab, "#planting")
}

test "a click plants the chosen seedling, and a second pulls it up" {
  tab = open_tab("/")
  click_cell(tab, 0, 0)
  tab.click("Emberbell")
  for column in [1, 2, 2, 3] { click_cell(tab, column, 0) }
  expect top_row(tab) == "fb.b.."
  tab.click("Dig up")
  click_cell(tab, 0, 0)
  tab.reload()
  expect top_row(tab) == ".b.b.."
}

test "a quick stroke misses no cell, and is undone as one step" {
  tab = open_tab("/")
  point_at_cell(tab, 0, 0)
  tab.pointer_down()
  point_at_cell(tab, 4, 0)
  tab.pointer_up()
  point_at_cell(tab, 5, 0)
  expect top_row(tab) == "fffff."
  tab.click("Undo planting")
  expect top_row(tab) == "......" and tab.is_disabled("Undo planting")
  tab.click("Redo planting")
  expect top_row(tab) == "fffff."
}

test "a stroke that starts on the chosen plant digs up all that it crosses, and 4 digs too" {
  set_time_limit(2m)
  tab = open_still("/")
  point_at_cell(tab, 1, 1)
  tab.pointer_down()
  point_at_cell(tab, 5, 1)
  tab.pointer_up()
  expect settled_plot(tab) == ["......", "......", "......", "....b.", ".f...b", "....p.", "..f..."]
  tab.click("Undo planting")
  expect settled_plot(tab) == ["......", ".ff..p", "......", "....b.", ".f...b", "....p.", "..f..."]
  tab.press("4")
  click_cell(tab, 4, 3)
  expect settled_plot(tab) == ["......", ".ff..p", "......", "......", ".f...b", "....p.", "..f..."]
}

test "an interrupted touch stops planting" {
  tab = open_tab("/")
  (x, y) = cell_point(tab, "#planting", 1, 0)
  tab.finger_down(css("#planting"), x, y)
  tab.cancel_touch()
  point_at_cell(tab, 4, 0)
  expect top_row(tab) == ".f...."
}

test "the keys plant too, and stop at the edge" {
  tab = open_tab("/")
  tab.focus(css("#planting"))
  for key in ["3", "left", "left", "up", "right", "space"] { tab.press(key) }
  expect top_row(tab) == ".p...."
  tab.click("Clear plot")
  expect read_plot(tab, "#planting").all(row => row == "......")
  tab.press("ctrl+z")
  expect top_row(tab) == ".p...."
}

test "two tabs share a plot, and neither undoes the other's work" {
  (first, second) = (open_tab("/"), open_tab("/"))
  point_at_cell(first, 0, 0)
  first.pointer_down()
  second.click("Smokepuff")
  click_cell(second, 5, 0)
  point_at_cell(first, 1, 0)
  first.pointer_up()
  expect top_row(first) == "ff...p" and top_row(second) == "ff...p"
  expect first.is_disabled("Undo planting") and second.is_disabled("Undo planting")
}

test "a stroke ends when the plot goes out of sight" {
  tab = open_tab("/")
  point_at_cell(tab, 0, 0)
  tab.pointer_down()
  tab.press_in("Test plot", "right")
  tab.pointer_up()
  tab.press_in("Field notes", "left")
  point_at_cell(tab, 4, 0)
  expect top_row(tab) == "f....."
}

test "a stroke that goes on after an undo can be undone too" {
  tab = open_tab("/")
  point_at_cell(tab, 0, 0)
  tab.pointer_down()
  tab.press("ctrl+z")
  point_at_cell(tab, 3, 0)
  tab.pointer_up()
  tab.press("ctrl+z")
  expect top_row(tab) == "......"
}

test "whatever is pressed during a stroke, the history runs from the first plot to the last" {
  set_time_limit(2m)
  tab = open_with_few_frames("/")
  click_cell(tab, 5, 0)
  point_at_cell(tab, 0, 0)
  tab.pointer_down()
  pressed = each("a", "2 space", "ctrl+z", "ctrl+z ctrl+z", "ctrl+z ctrl+shift+z")
  for key in pressed.words() { tab.press(key) }
  point_at_cell(tab, 3, 0)
  tab.pointer_up()
  last = top_row(tab)
  expect last.starts_with("ffff")
  for _ in 0..4 { tab.press("ctrl+z") }
  expect top_row(tab) == "......"
  for _ in 0..4 { tab.press("ctrl+shift+z") }
  expect top_row(tab) == last
}
