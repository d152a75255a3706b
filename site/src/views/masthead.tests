import test_tabs { BrowserTab, TestColor, css, open_tab }
import ../helpers {
  address_of, burn_rows, click_cell, go_to, open_still, start_over, submit_cards, write_card,
  write_right_cards,
}
import ../rules/examples { bell_sprouts, fern_sprouts, puff_dies, two_step }

with test_tabs

test "the score line stands still from the solving of a burn until it's started over" {
  set_time_limit(2m)
  tab = open_tab("/")
  tab.click("Advance one season")
  write_card(tab, puff_dies)
  write_card(tab, fern_sprouts)
  write_card(tab, bell_sprouts)
  submit_cards(tab)
  tab.click("Test plot")
  expect tab.has_text(css("#fit"), "of your 14 findings")
  for column in 0..6 {
    click_cell(tab, column, 0)
    tab.click("Advance one season")
  }

  expect tab.count(css(".trials button")) == 7
  expect not tab.has_text(css("#fit"), "of your 14 findings")
  expect tab.texts(css("#scoreline")) == ["Solved · 1 move · par 5"]
  expect burn_rows(tab)[0] == "1 Cinder Flat Solved in 1 move ★★★"
  tab.click("Hillside")
  expect tab.texts(css("#score")) == ["★★★ Solved in 1 move. Par is 5."]

  tab.click("Test plot")
  tab.click("Clue")
  tab.reload()
  expect tab.texts(css(".clues p")) == ["Ashfern sprouts. Count the ferns."]
  expect tab.texts(css("#scoreline")) == ["Solved · 1 move · par 5"]

  tab.click("Emberbell sprouts beside at least 3 ferns.")
  tab.click("6 ferns")
  submit_cards(tab)
  expect tab.texts(css("#verdict h2")) == ["Not quite"]
  expect tab.has_text(css("#verdict"), "goes wrong in 1 of the 336 situations")
  expect tab.texts(css("#verdict figcaption"))[0] == "The middle cell Bare ground beside 6 ferns"
  expect tab.texts(css("#scoreline")) == ["Solved · 1 move · par 5"]
  expect burn_rows(tab)[0] == "1 Cinder Flat Solved in 1 move ★★★"
  tab.click("Field notes")
  expect tab.texts(css("tbody tr")).has("Bare ground 6 0 0 6 Emberbell sprouts Unexplained")

  start_over(tab)
  expect tab.texts(css("#scoreline")) == ["Find 3 secret laws · 0 moves · par 5"]
  expect burn_rows(tab)[0] == "1 Cinder Flat"
  for label in ["Advance one season", "Clue"] { tab.click(label) }
  expect tab.texts(css("#scoreline")) == ["Find 3 secret laws · 2 moves · par 5"]
}

test "a clue isn't said to cost a move once it's free" {
  tab = open_tab("/")
  expect tab.attribute("Clue", "data-tip") == "Costs a move"
  write_right_cards(tab)
  submit_cards(tab)
  tab.click("Test plot")
  expect tab.attribute("Clue", "data-tip") == "Free, now that this burn is solved"
}

// The colors along the banner's foreground, where its shoots come up.
fn read_banner(tab: BrowserTab) -> List<TestColor> {
  banner = css("header > canvas")
  box = tab.bounding_box(banner)
  List.filled_by(
    200,
    step => tab.color_at(banner, box.width * F64(step) / 200.0, box.height * 0.88),
  )
}

test "the banner greens while a numbered burn is solved, and not for a shared one" {
  set_time_limit(3m)
  tab = open_still(address_of(two_step()))
  at_first = read_banner(tab)
  for law in two_step().laws.cards { write_card(tab, law) }
  submit_cards(tab)
  expect tab.is_visible(css("#score")) and read_banner(tab) == at_first

  go_to(tab, "Cinder Flat")
  write_right_cards(tab)
  submit_cards(tab)
  expect read_banner(tab) != at_first
  start_over(tab)
  expect read_banner(tab) == at_first
}
