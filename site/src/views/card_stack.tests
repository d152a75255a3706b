import test_tabs { css, open_tab }
import ../helpers { sentences, write_card }
import ../rules/cards { sprouts }
import ../rules/examples { fern_sprouts }

with test_tabs

test "a card is marked if it's untested, overruled, impossible or missing a count" {
  set_time_limit(2m)
  tab = open_tab("/")
  overruled = sprouts(:bell).beside([2], :ferns)
  impossible = sprouts(:puff).beside([4], :ferns).beside([3], :bells)
  for card in [fern_sprouts, overruled, impossible] { write_card(tab, card) }
  expect tab.texts(css(".standing")) == [
    "No finding tests this yet",
    "A higher card always decides first",
    "No cell can have these neighbors",
  ]

  tab.click("Add a condition")
  expect sentences(tab)[2]
    == "Smokepuff sprouts beside exactly 4 ferns and exactly 3 bells and … puffs."
  expect tab.texts(css(".standing"))[2] == "Choose a count to finish this card"
  expect not tab.is_visible("Add a condition")
}
