import test_tabs { css, open_tab }
import ../helpers { go_to, open_still, open_workshop, sentences, start_over, write_card }
import ../rules/cards { dies, sprouts }
import ../rules/examples { fern_sprouts }

with test_tabs

test "a card is marked if it's untested, overruled, impossible or missing a count" {
  set_time_limit(2m)
  tab = open_tab("/")
  overruled = sprouts(:bell).beside([2], :ferns)
  impossible = sprouts(:puff).beside([4], :ferns).beside([3], :bells)
  for card in [fern_sprouts, overruled, impossible] { write_card(tab, card) }
  expect tab.texts(css(".standing")) == [
    "No finding tests this yet",
    "A higher card always decides first",
    "No cell can have these neighbors",
  ]

  tab.click("Add a condition")
  expect sentences(tab)[2]
    == "Smokepuff sprouts beside exactly 4 ferns and exactly 3 bells and … puffs."
  expect tab.texts(css(".standing"))[2] == "Choose a count to finish this card"
  expect not tab.is_visible("Add a condition")
}

test "opening a card doesn't open the one that has its id in another stack" {
  set_time_limit(2m)
  tab = open_still("/")
  write_card(tab, fern_sprouts)
  open_workshop(tab)
  write_card(tab, fern_sprouts)
  expect tab.count(css(".editor")) == 1
  tab.click("Back to the plot")
  expect sentences(tab).size == 1 and tab.count(css(".editor")) == 0
}

test "a discarded card can be put back where it was" {
  tab = open_tab("/")
  write_card(tab, dies(:fern).beside([0], :puffs))
  write_card(tab, dies(:puff).beside([6], :ferns))
  tab.click("Discard: Ashfern dies beside no puffs.")
  expect sentences(tab) == ["Smokepuff dies beside exactly 6 ferns."]
  tab.click("Undo")
  expect sentences(tab)
    == ["Ashfern dies beside no puffs.", "Smokepuff dies beside exactly 6 ferns."]
}

test "two discarded cards come back in their order, if the older is undone first" {
  tab = open_tab("/")
  for card in [fern_sprouts, sprouts(:bell).beside([2], :ferns)] { write_card(tab, card) }
  written = sentences(tab)
  for sentence in written { tab.click("Discard: {sentence}") }
  tab.click(css(".toasts > :last-child button", text: "Undo"))
  tab.click("Undo")
  expect sentences(tab) == written
}

test "a discarded card goes back to its own burn" {
  tab = open_tab("/")
  write_card(tab, dies(:fern).beside([0], :puffs))
  tab.click("Discard: Ashfern dies beside no puffs.")
  go_to(tab, "Whorl Ridge")
  tab.click("Undo")
  expect tab.count(css(".sentence")) == 0
  go_to(tab, "Cinder Flat")
  expect sentences(tab) == ["Ashfern dies beside no puffs."]
}

test "Undo brings a card back even if the burn has been started over since" {
  tab = open_tab("/")
  write_card(tab, dies(:fern).beside([0], :puffs))
  tab.click("Discard: Ashfern dies beside no puffs.")
  start_over(tab)
  write_card(tab, dies(:puff).beside([6], :ferns))
  tab.click("Undo")
  expect sentences(tab)
    == ["Ashfern dies beside no puffs.", "Smokepuff dies beside exactly 6 ferns."]
}
