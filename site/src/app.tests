import test_tabs { css, open_tab, wait }
import ./helpers {
  address_of, open_with_few_frames, open_workshop, read_plot, sentences, submit_cards, write_card,
}
import ./rules/examples { fern_sprouts, puff_dies, two_step }

with test_tabs

test "the first plot is already planted" {
  tab = open_tab("/")
  wait(1s)
  expect read_plot(tab, "#planting")
    == ["......", ".ff..p", "......", "....b.", ".f...b", "....p.", "..f..."]
}

// README.md walks a new player through these steps.
test "a first trial, two cards that fit it, and a verdict that finds what it didn't show" {
  set_time_limit(2m)
  tab = open_tab("/")
  tab.click("Advance one season")
  expect tab.texts(css("#summary")) == ["4 changes · 4 unexplained"]
  for card in [fern_sprouts, puff_dies] { write_card(tab, card) }
  expect sentences(tab)
    == ["Ashfern sprouts beside exactly 2 ferns.", "Smokepuff dies beside no plants."]
  expect tab.texts(css("#summary")) == ["4 changes · all explained"]
  expect tab.texts(css("#reading")) == [
    "Your theory fits all that you've seen. Change the planting to test it somewhere new, or submit it.",
  ]

  submit_cards(tab)
  expect tab.texts(css("#verdict h2")) == ["Not quite"]
  expect tab.has_text(css("#verdict"), "Your theory goes wrong in 20 of the 336 situations.")
  expect tab.texts(css("#verdict figcaption"))[0] == "The middle cell Bare ground beside 3 ferns"
  expect tab.texts(css("#scoreline")) == ["Find 3 secret laws · 2 moves · par 5"]
}

test "the guide opens and closes, and the plot's keys do nothing behind it" {
  tab = open_tab("/")
  tab.click("How to play")
  expect tab.has_text(css("dialog"), "judged in all 336 situations")
  expect tab.has_text(css("dialog"), "a trial, a clue or a wrong theory costs a move")
  expect tab.has_text(css("dialog"), "does the same as one that you've already submitted")
  expect tab.has_text(css("dialog"), "open the workshop with “Make a burn”")
  expect tab.has_text(
    css("dialog"),
    "you've solved, the list also offers “Start a draft from this burn”",
  )
  for key in ["a", "escape"] { tab.press(key) }
  expect tab.count(css("dialog")) == 0 and tab.is_visible("No trials yet")
}

test "random use breaks nothing" {
  set_time_limit(5m)
  tab = open_with_few_frames("/")
  tab.run_random_steps(60)
}

test "random use of the workshop and a shared burn breaks nothing" {
  set_time_limit(5m)
  tab = open_with_few_frames(address_of(two_step()))
  open_workshop(tab)
  tab.type("Name", "Ash")
  for card in two_step().laws.cards { write_card(tab, card) }
  tab.run_random_steps(40)
}
