import test_tabs { css, open_tab, wait }
import ../helpers { click_cell, marked_cells, point_at_cell, read_plot }

with test_tabs

const gold = (255, 214, 107)

test "a season grows the plot by the secret laws, and leaves the planting as it was" {
  tab = open_tab("/")
  tab.click("Advance one season")
  wait(2s)

  // Three gaps touch exactly two ferns, and the puff at the top has no neighbor.
  expect read_plot(tab, "#outcome")
    == ["..f...", ".ff...", "..f...", "....b.", ".f...b", ".f..p.", "..f..."]
  expect tab.texts(css("#summary")) == ["4 changes · 4 unexplained"]
  expect read_plot(tab, "#planting", rows: 2) == ["......", ".ff..p"]
}

test "nothing is given away before the season has passed" {
  tab = open_tab("/")
  point_at_cell(tab, 2, 0, plot: "#outcome")
  expect tab.texts(css("#reading"))
    == ["Bare ground beside 2 ferns → Not tested yet. Your theory: Stays bare."]
  expect read_plot(tab, "#outcome", rows: 2) == ["......", ".ff..p"]
  tab.press("a")
  expect tab.texts(css("#reading"))
    == ["Bare ground beside 2 ferns → Ashfern sprouts. Your theory: Stays bare."]
  tab.click("Plant what grew")
  expect read_plot(tab, "#outcome", rows: 2) == ["..f...", ".ff..."]
  expect tab.is_enabled("Advance one season")
}

test "the plot counts its different situations, and marks the new ones" {
  tab = open_tab("/")
  tab.click("Clear plot")
  click_cell(tab, 2, 2)
  expect tab.texts(css("#packing")) == ["3 situations · ✦ 3 new"]
  tab.click("Advance one season")
  click_cell(tab, 3, 2)
  expect tab.texts(css("#packing")) == ["4 situations · ✦ 2 new"]
  expect marked_cells(tab, "#planting", gold) == [(2, 1), (2, 2)]
}

test "a trial is never paid for twice, and can be looked at again" {
  tab = open_tab("/")
  for _ in 0..2 { tab.press("a") }
  tab.click("Clear plot")
  tab.click("Advance one season")
  expect tab.texts(css(".trials button")) == ["1", "2"]
  tab.click("Trial 1")
  expect read_plot(tab, "#outcome", rows: 1) == ["..f..."]
  expect tab.is_disabled("Advance one season")
}
