import test_tabs { css, open_tab, wait }
import ../helpers { marked_cells, read_plot, sentences, write_card }
import ../rules/cards { spreads_over, sprouts }
import ../rules/examples { fern_sprouts }

with test_tabs

test "a card's sentence follows its controls, and is kept" {
  tab = open_tab("/")
  write_card(tab, spreads_over(:bell, :puff).beside([3, 1, 2, 1], :bells))
  tab.click("Add a condition")
  tab.click("0 ferns")
  tab.reload()
  expect sentences(tab) == ["Emberbell spreads over a puff beside 2 or 3 bells and no ferns."]
  tab.click(css(".sentence"))
  tab.click("Remove condition 2")
  expect sentences(tab) == ["Emberbell spreads over a puff beside 2 or 3 bells."]
}

test "the forecast follows the cards, in their order" {
  tab = open_tab("/")
  write_card(tab, sprouts(:bell).beside([2], :ferns))
  write_card(tab, sprouts(:puff).beside([1, 2], :ferns))
  expect read_plot(tab, "#outcome", rows: 1) == [".pbp.."]
  tab.focus(css("aside li:last-child > button"))
  for key in ["space", "up", "space"] { tab.press(key) }
  expect read_plot(tab, "#outcome", rows: 1) == [".ppp.."]
}

test "cards are weighed against the findings, and only against those" {
  tab = open_tab("/")
  write_card(tab, fern_sprouts)
  expect tab.texts(css(".standing")) == ["No finding tests this yet"]
  expect tab.texts(css(".tally")) == List.filled(7, "–")
  tab.click("Advance one season")
  expect tab.texts(css(".tally")) == ["0/6", "0/1", "1/1", "–", "–", "–", "–"]
  expect tab.texts(css(".standing")) == ["Explains 1 finding"]
  expect tab.texts(css("#fit")) == ["Fits 13 of your 14 findings. 322 situations untested."]
  tab.click("1 fern")
  expect tab.texts(css(".standing")) == ["Contradicted by 1 finding"]
  tab.click("Add a condition")
  expect tab.texts(css(".tally"))[7..] == ["1/2", "–", "–", "–", "–", "–", "–"]
}

test "the cells that the theory gets wrong are marked" {
  tab = open_tab("/")
  tab.click("Advance one season")
  write_card(tab, fern_sprouts)
  wait(2s)
  expect marked_cells(tab, "#outcome", (255, 111, 145)) == [(5, 1)]
  expect tab.texts(css("#summary")) == ["4 changes · 1 unexplained"]
}

test "a new card starts on a change that hasn't been explained" {
  tab = open_tab("/")
  tab.click("Advance one season")
  for label in ["New card", "2 ferns", "New card"] { tab.click(label) }
  expect sentences(tab)
    == ["Ashfern sprouts beside exactly 2 ferns.", "Smokepuff dies beside … ferns."]
}

test "a new card at the end of a long theory is scrolled into sight" {
  tab = open_tab("/")
  for _ in 0..7 { tab.click("New card") }
  wait(1s)
  (editor, pane) = (tab.bounding_box(css(".editor")), tab.bounding_box(css(".deck")))
  expect pane.y <= editor.y and editor.y + editor.height <= pane.y + pane.height
}
