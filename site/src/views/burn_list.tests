import test_tabs { css, open_tab }
import ../helpers { submit_cards, take_clue, write_right_cards }

with test_tabs

test "each burn keeps its own work" {
  set_time_limit(2m)
  tab = open_tab("/")
  tab.click("Clear plot")
  tab.click("Advance one season")
  write_right_cards(tab)
  submit_cards(tab)
  tab.click("Next burn")
  expect tab.is_disabled("Undo planting") and tab.count(css(".sentence")) == 0
  for _ in 0..2 { take_clue(tab) }
  tab.reload()
  expect tab.texts(css("#scoreline")) == ["Find 4 secret laws · 2 moves · par 6"]
  tab.click("Burns")
  expect tab.texts(css(".burn"))[..3]
    == ["1 Cinder Flat Solved in 1 move ★★★", "2 Whorl Ridge 2 moves so far", "3 Quarrel Field"]
}

test "starting over asks first" {
  tab = open_tab("/")
  tab.click("Advance one season")
  tab.click("Burns")
  tab.click("Start this burn over")
  tab.click("Cancel")
  expect tab.has_text(css("#scoreline"), "· 1 move ·")
  tab.click("Start this burn over")
  tab.click("Erase")
  expect tab.has_text(css("#scoreline"), "· 0 moves ·")
}
