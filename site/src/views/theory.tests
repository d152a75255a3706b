import test_tabs { BrowserTab, css, open_tab }
import ../helpers { add_card, read_plot }

with test_tabs

fn sentences(tab: BrowserTab) -> List<Text> { tab.texts(css(".sentence")) }

test "a card's sentence follows its controls, and is kept" {
  tab = open_tab("/")
  add_card(tab, "Emberbell spreads over a puff", "bells", [
    "3 bells", "1 bell", "2 bells", "1 bell",
  ])
  tab.click("Add a condition")
  tab.click("0 ferns")
  tab.reload()
  expect sentences(tab) == ["Emberbell spreads over a puff beside 2 or 3 bells and no ferns."]
  tab.click(css(".sentence"))
  tab.click("Remove condition 2")
  expect sentences(tab) == ["Emberbell spreads over a puff beside 2 or 3 bells."]
}

test "the forecast follows the cards, in their order" {
  tab = open_tab("/")
  add_card(tab, "Emberbell sprouts", "ferns", ["2 ferns"])
  add_card(tab, "Smokepuff sprouts", "ferns", ["1 fern", "2 ferns"])
  expect read_plot(tab, "#outcome", rows: 1) == [".pbp.."]
  tab.focus(css("aside li:last-child > button"))
  for key in ["space", "up", "space"] { tab.press(key) }
  expect read_plot(tab, "#outcome", rows: 1) == [".ppp.."]
}

test "a discarded card can be put back where it was" {
  tab = open_tab("/")
  add_card(tab, "Ashfern dies", "puffs", ["0 puffs"])
  add_card(tab, "Smokepuff dies", "ferns", ["6 ferns"])
  tab.click("Discard: Ashfern dies beside no puffs.")
  expect sentences(tab) == ["Smokepuff dies beside exactly 6 ferns."]
  tab.click("Undo")
  expect sentences(tab)
    == ["Ashfern dies beside no puffs.", "Smokepuff dies beside exactly 6 ferns."]
}
