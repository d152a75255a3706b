import test_tabs { css, open_tab }
import ../helpers { add_card, click_cell }

with test_tabs

test "the notes list each situation once, with what's unexplained first" {
  tab = open_tab("/")
  tab.click("Clear plot")
  for column in [2, 3] { click_cell(tab, column, 2) }
  tab.click("Smokepuff")
  click_cell(tab, 0, 6)
  tab.click("Advance one season")
  tab.click("Field notes")
  add_card(tab, "Ashfern sprouts", "ferns", ["2 ferns"])
  expect tab.texts(css("tbody tr:has(.cell)")) == [
    "Smokepuff 0 0 0 0 Dies Unexplained",
    "Ashfern 1 0 0 1 Waits Fits",
    "Bare ground 2 0 0 2 Ashfern sprouts Fits",
    "Bare ground 0 0 0 0 Stays bare Fits",
    "Bare ground 1 0 0 1 Stays bare Fits",
    "Bare ground 0 0 1 1 Stays bare Fits",
  ]
}

test "the notes start empty, and the plot's keys do nothing there" {
  tab = open_tab("/")
  tab.click("Field notes")
  tab.press("a")
  expect tab.is_visible("Nothing here yet. Each trial adds what it shows.")
}

test "each plant is counted in its own column" {
  tab = open_tab("/")
  for label in ["Advance one season", "Field notes"] { tab.click(label) }
  rows = tab.texts(css("tbody tr:has(.cell)"))
  expect rows.has("Bare ground 0 2 1 3 Stays bare Fits")
}
