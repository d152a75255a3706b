import test_tabs { BrowserTab, css, open_tab }
import ../helpers { click_cell, write_card }
import ../rules/examples { fern_sprouts }

with test_tabs

fn rows_in(tab: BrowserTab) -> List<Text> { tab.texts(css("tbody tr:has(.cell)")) }

test "the notes list each situation once, with what's unexplained first" {
  tab = open_tab("/")
  tab.click("Clear plot")
  for column in [2, 3] { click_cell(tab, column, 2) }
  tab.click("Smokepuff")
  click_cell(tab, 0, 6)
  tab.click("Advance one season")
  tab.click("Field notes")
  write_card(tab, fern_sprouts)
  expect rows_in(tab) == [
    "Smokepuff 0 0 0 0 Dies Unexplained",
    "Ashfern 1 0 0 1 Waits Fits",
    "Bare ground 2 0 0 2 Ashfern sprouts Fits",
    "Bare ground 0 0 0 0 Stays bare Fits",
    "Bare ground 1 0 0 1 Stays bare Fits",
    "Bare ground 0 0 1 1 Stays bare Fits",
  ]
}

test "the notes start empty, and the plot's keys do nothing there" {
  tab = open_tab("/")
  tab.click("Field notes")
  tab.press("a")
  expect tab.is_visible("Nothing here yet. Each trial adds what it shows.")
}

test "each plant is counted in its own column" {
  tab = open_tab("/")
  for label in ["Advance one season", "Field notes"] { tab.click(label) }
  rows = rows_in(tab)
  expect rows.has("Bare ground 0 2 1 3 Stays bare Fits")
}

fn filter(tab: BrowserTab, column: Str, choice: Str) {
  for label in ["Filter by {column}", choice] { tab.click(label) }
  tab.press("escape")
}

test "the filters narrow the notes together, and cost no move" {
  tab = open_tab("/")
  for label in ["Advance one season", "Field notes"] { tab.click(label) }
  expect rows_in(tab).size == 14
  filter(tab, "Theory", "Unexplained")
  expect rows_in(tab)
    == ["Bare ground 2 0 0 2 Ashfern sprouts Unexplained", "Smokepuff 0 0 0 0 Dies Unexplained"]
  filter(tab, "Cell", "Smokepuff")
  expect rows_in(tab) == ["Smokepuff 0 0 0 0 Dies Unexplained"]
  expect tab.texts(css("#scoreline")) == ["Find 3 secret laws · 1 move · par 5"]
}
