// The wild burns on the page, from the first to the last. Their laws are tested in
// rules/burns.tests.
import test_tabs { css, open_tab }
import ./helpers { burn_rows, damage_notice, go_to, open_old_notebook, open_saved, submit_cards }
import ./rules/burns
import ./rules/cards
import ./rules/example_saves { old_work }
import ./rules/wording

with test_tabs

test "each wild burn leads on to another" {
  tab = open_tab("/")
  for name in ["Wild Burn 7", "Wild Burn 8"] { go_to(tab, name) }
  expect tab.texts(css("#story")) == ["Wild Burn 8. Nobody has charted this ground."]
}

test "a wild burn that was only looked at doesn't lengthen the list" {
  tab = open_tab("/")
  for name in ["Wild Burn 7", "Cinder Flat"] { go_to(tab, name) }
  expect burn_rows(tab).size == 7
}

// The other tests pin the laws in native code, but a player gets them from JavaScript.
test "the page invents the same laws and par as the tests do" {
  set_time_limit(2m)
  number = each(8, 41, 100, 999)
  expected = burns.numbered(number)
  tab = open_old_notebook(number, [old_work(number, 1, is_solved: true)])
  tab.click("Hillside")
  expect tab.texts(css(".laws li")) == expected.laws.cards.map(wording.card)
  expect tab.texts(css("#score")) == ["★★★ Solved in 1 move. Par is {expected.par()}."]
}

test "the list stops at the last burn" {
  set_time_limit(3m)
  (number, row_count) = each((997, 998), (998, 999), (999, 999))
  tab = open_saved(`{"burn_number":` + "{number}" + `}`)
  expect tab.has_text(css("#story"), "Wild Burn {number}.") and not tab.is_visible(damage_notice)
  rows = burn_rows(tab)
  expect rows.size == row_count and rows.last() == "{row_count} Wild Burn {row_count}"
}

test "only the last burn's verdict has no next burn" {
  set_time_limit(3m)
  tab = open_old_notebook(998, [old_work(998, 1), old_work(999, 1)])
  submit_cards(tab)
  expect not tab.is_visible("That was the last burn.")
  tab.click("Next burn")
  expect tab.has_text(css("#story"), "Wild Burn 999.")
  submit_cards(tab)
  expect tab.is_visible("That was the last burn.") and not tab.is_visible("Next burn")
}
