// What it costs to submit a theory. These are all on Cinder Flat.
import test_tabs { BrowserTab, css, open_tab }
import ./helpers { damage_notice, open_saved, sentences, start_over, submit_cards, write_card }
import ./rules/cards { sprouts }
import ./rules/examples { bell_sprouts, fern_sprouts, puff_dies }

with test_tabs

// This card is wrong. The three that come from `examples` are the burn's laws.
const lone_fern_sprouts = sprouts(:fern).beside([0], :plants)

fn expect_unsolved_after(tab: BrowserTab, moves: Str) {
  expect tab.texts(css("#scoreline")) == ["Find 3 secret laws · {moves} · par 5"]
}

test "each wrong theory costs a move, though they're all shown the same patch" {
  set_time_limit(2m)
  tab = open_tab("/")
  for (card, mistakes, moves) in [
    (lone_fern_sprouts, 37, "1 move"),
    (fern_sprouts, 22, "2 moves"),
    (bell_sprouts, 2, "3 moves"),
    (puff_dies, 1, "4 moves"),
  ] {
    write_card(tab, card)
    submit_cards(tab)
    expect tab.has_text(css("#verdict"), "goes wrong in {mistakes} of the 336 situations")
    expect tab.texts(css("#verdict figcaption"))[0]
      == "The middle cell Bare ground beside no plants"
    expect_unsolved_after(tab, moves)
    tab.click("Back to the plot")
    expect tab.has_text(css("#fit"), "of your 1 finding.")
  }

  tab.click("Discard: Ashfern sprouts beside no plants.")
  submit_cards(tab)
  expect tab.texts(css("#score")) == ["★★★ Solved in 4 moves. Par is 5."]
}

test "a wrong theory costs a move even if a trial has shown its patch" {
  tab = open_tab("/")
  tab.click("Advance one season")
  expect tab.has_text(css("#fit"), "of your 14 findings.")
  write_card(tab, fern_sprouts)
  submit_cards(tab)
  expect tab.texts(css("#verdict p"))
    == ["Your theory goes wrong in 21 of the 336 situations. This one is in your field notes."]
  expect tab.texts(css("#verdict figcaption"))[0] == "The middle cell Smokepuff beside no plants"
  expect_unsolved_after(tab, "2 moves")
  tab.click("Back to the plot")
  expect tab.has_text(css("#fit"), "of your 14 findings.")
}

// The page wrote this after the first test's four wrong theories, back when it charged for patches.
const old_four_guesses: [u8] = embed "old_four_guesses.json"

fn submit_and_expect(tab: BrowserTab, moves: Str) {
  submit_cards(tab)
  expect_unsolved_after(tab, moves)
  tab.click("Back to the plot")
}

test "an old save keeps its moves, and its last theory stays paid for" {
  set_time_limit(2m)
  tab = open_saved(old_four_guesses.utf8_lossy())
  expect_unsolved_after(tab, "1 move")
  expect not tab.is_visible(damage_notice)
  if each(true, false) { submit_and_expect(tab, "1 move") }
  tab.click("Discard: Smokepuff dies beside no plants.")
  submit_and_expect(tab, "2 moves")
  tab.reload()
  expect_unsolved_after(tab, "2 moves")
  write_card(tab, puff_dies)
  submit_and_expect(tab, "2 moves")
  tab.click("Discard: Ashfern sprouts beside no plants.")
  submit_cards(tab)
  expect tab.texts(css("#score")) == ["★★★ Solved in 2 moves. Par is 5."]
}

test "two tabs pay once for one theory, and once each for different ones" {
  set_time_limit(2m)
  first = open_tab("/")
  write_card(first, lone_fern_sprouts)
  second = open_tab("/")
  for tab in [first, second] { submit_and_expect(tab, "1 move") }
  write_card(first, fern_sprouts)
  submit_and_expect(first, "2 moves")
  write_card(second, bell_sprouts)
  submit_and_expect(second, "3 moves")
  expect_unsolved_after(first, "3 moves")
}

const costs_a_move = "Costs a move if it's wrong"
const free_as_repeat = "Free, since you've submitted this before"

fn expect_price(tab: BrowserTab, price: Str) {
  expect tab.is_visible(css("#price")) and tab.texts(css("#price")) == [price]
}

fn raise_last_card(tab: BrowserTab) {
  tab.focus(css("aside li:last-child > button"))
  for key in ["space", "up", "space"] { tab.press(key) }
}

fn submit_repeat(tab: BrowserTab, written: List<Text>) {
  expect sentences(tab) == written
  expect_price(tab, free_as_repeat)
  submit_and_expect(tab, "2 moves")
}

test "a theory is free if it does the same as an earlier one, whatever its wording or order" {
  set_time_limit(3m)
  tab = open_tab("/")
  for (card, moves) in [(lone_fern_sprouts, "1 move"), (fern_sprouts, "2 moves")] {
    write_card(tab, card)
    expect_price(tab, costs_a_move)
    submit_and_expect(tab, moves)
  }

  (lone_fern, fern) =
    ("Ashfern sprouts beside no plants.", "Ashfern sprouts beside exactly 2 ferns.")
  raise_last_card(tab)
  submit_repeat(tab, [fern, lone_fern])
  tab.click("Discard: {fern}")
  tab.reload()
  submit_repeat(tab, [lone_fern])

  tab.click("Discard: {lone_fern}")
  write_card(tab, sprouts(:fern).beside([0], :ferns))
  for label in ["Add a condition", "0 bells", "Add a condition", "0 puffs"] { tab.click(label) }
  reworded = "Ashfern sprouts beside no ferns and no bells and no puffs."
  submit_repeat(tab, [reworded])
  write_card(tab, sprouts(:bell).beside([0], :plants))
  submit_repeat(tab, [reworded, "Emberbell sprouts beside no plants."])

  raise_last_card(tab)
  expect_price(tab, costs_a_move)
  submit_cards(tab)
  expect_unsolved_after(tab, "3 moves")
  expect tab.has_text(css("#verdict"), "goes wrong in 37 of the 336 situations")
  expect tab.texts(css("#verdict figcaption"))[0] == "The middle cell Bare ground beside no plants"
}

test "a right theory is priced like a wrong one, and all are free until a solved burn starts over" {
  set_time_limit(3m)
  tab = open_tab("/")
  for card in [fern_sprouts, bell_sprouts] { write_card(tab, card) }
  expect_price(tab, costs_a_move)
  write_card(tab, puff_dies)
  expect_price(tab, costs_a_move)
  tab.click("Discard: Smokepuff dies beside no plants.")
  submit_and_expect(tab, "1 move")
  write_card(tab, puff_dies)
  expect_price(tab, costs_a_move)
  submit_cards(tab)
  expect tab.texts(css("#score")) == ["★★★ Solved in 1 move. Par is 5."]

  tab.click("Test plot")
  write_card(tab, lone_fern_sprouts)
  expect_price(tab, "Free, now that this burn is solved")
  submit_cards(tab)
  expect tab.texts(css("#scoreline")) == ["Solved · 1 move · par 5"]

  start_over(tab)
  for card in [fern_sprouts, bell_sprouts] { write_card(tab, card) }
  expect_price(tab, costs_a_move)
  submit_and_expect(tab, "1 move")
}

test "a theory that can't be submitted has no price" {
  tab = open_tab("/")
  expect tab.count(css("#price")) == 0
  tab.click("New card")
  expect tab.count(css("#price")) == 0
  tab.click("2 ferns")
  expect_price(tab, costs_a_move)
}
