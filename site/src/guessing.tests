// What it costs to submit a theory. These are all on Cinder Flat.
import test_tabs { BrowserTab, css, open_tab }
import ./helpers { add_card, damage_notice, open_saved, sentences, start_over, submit_cards }

with test_tabs

// The last three are the right theory.
type Guess = lone_fern | fern | bell | puff

fn write(tab: BrowserTab, guess: Guess) {
  match guess {
    :lone_fern => add_card(tab, "Ashfern sprouts", "plants of any kind", ["0 plants"])
    :fern => add_card(tab, "Ashfern sprouts", "ferns", ["2 ferns"])
    :bell =>
      add_card(tab, "Emberbell sprouts", "ferns", ["3 ferns", "4 ferns", "5 ferns", "6 ferns"])
    :puff => add_card(tab, "Smokepuff dies", "plants of any kind", ["0 plants"])
  }
}

fn expect_unsolved_after(tab: BrowserTab, moves: Str) {
  expect tab.texts(css("#scoreline")) == ["Find 3 secret laws · {moves} · par 5"]
}

test "each wrong theory costs a move, though they're all shown the same patch" {
  set_time_limit(2m)
  tab = open_tab("/")
  for (guess, mistakes, moves) in [
    (Guess.lone_fern, 37, "1 move"),
    (Guess.fern, 22, "2 moves"),
    (Guess.bell, 2, "3 moves"),
    (Guess.puff, 1, "4 moves"),
  ] {
    write(tab, guess)
    submit_cards(tab)
    expect tab.has_text(css("#verdict"), "goes wrong in {mistakes} of the 336 situations")
    expect tab.texts(css("#verdict figcaption"))[0]
      == "The middle cell Bare ground beside no plants"
    expect_unsolved_after(tab, moves)
    tab.click("Back to the plot")
    expect tab.has_text(css("#fit"), "of your 1 finding.")
  }

  tab.click("Discard: Ashfern sprouts beside no plants.")
  submit_cards(tab)
  expect tab.texts(css("#score")) == ["★★★ Solved in 4 moves. Par is 5."]
}

test "a wrong theory costs a move even if a trial has shown its patch" {
  tab = open_tab("/")
  tab.click("Advance one season")
  expect tab.has_text(css("#fit"), "of your 14 findings.")
  write(tab, :fern)
  submit_cards(tab)
  expect tab.texts(css("#verdict p"))
    == ["Your theory goes wrong in 21 of the 336 situations. This one is in your field notes."]
  expect tab.texts(css("#verdict figcaption"))[0] == "The middle cell Smokepuff beside no plants"
  expect_unsolved_after(tab, "2 moves")
  tab.click("Back to the plot")
  expect tab.has_text(css("#fit"), "of your 14 findings.")
}

// The page wrote this after the first test's four wrong theories, back when it charged for patches.
const old_four_guesses: [u8] = embed "old_four_guesses.json"

fn submit_and_expect(tab: BrowserTab, moves: Str) {
  submit_cards(tab)
  expect_unsolved_after(tab, moves)
  tab.click("Back to the plot")
}

test "an old save keeps its moves, and its last theory stays paid for" {
  set_time_limit(2m)
  tab = open_saved(old_four_guesses.utf8_lossy())
  expect_unsolved_after(tab, "1 move")
  expect not tab.is_visible(damage_notice)
  if each(true, false) { submit_and_expect(tab, "1 move") }
  tab.click("Discard: Smokepuff dies beside no plants.")
  submit_and_expect(tab, "2 moves")
  tab.reload()
  expect_unsolved_after(tab, "2 moves")
  write(tab, :puff)
  submit_and_expect(tab, "2 moves")
  tab.click("Discard: Ashfern sprouts beside no plants.")
  submit_cards(tab)
  expect tab.texts(css("#score")) == ["★★★ Solved in 2 moves. Par is 5."]
}

test "two tabs pay once for one theory, and once each for different ones" {
  set_time_limit(2m)
  first = open_tab("/")
  write(first, :lone_fern)
  second = open_tab("/")
  for tab in [first, second] { submit_and_expect(tab, "1 move") }
  write(first, :fern)
  submit_and_expect(first, "2 moves")
  write(second, :bell)
  submit_and_expect(second, "3 moves")
  expect_unsolved_after(first, "3 moves")
}

const costs_a_move = "Costs a move if it's wrong"
const free_as_repeat = "Free, since you've submitted this before"

fn expect_price(tab: BrowserTab, price: Str) {
  expect tab.is_visible(css("#price")) and tab.texts(css("#price")) == [price]
}

fn raise_last_card(tab: BrowserTab) {
  tab.focus(css("aside li:last-child > button"))
  for key in ["space", "up", "space"] { tab.press(key) }
}

fn submit_repeat(tab: BrowserTab, written: List<Text>) {
  expect sentences(tab) == written
  expect_price(tab, free_as_repeat)
  submit_and_expect(tab, "2 moves")
}

test "a theory is free if it does the same as an earlier one, whatever its wording or order" {
  set_time_limit(3m)
  tab = open_tab("/")
  for (guess, moves) in [(Guess.lone_fern, "1 move"), (Guess.fern, "2 moves")] {
    write(tab, guess)
    expect_price(tab, costs_a_move)
    submit_and_expect(tab, moves)
  }

  (lone_fern, fern) =
    ("Ashfern sprouts beside no plants.", "Ashfern sprouts beside exactly 2 ferns.")
  raise_last_card(tab)
  submit_repeat(tab, [fern, lone_fern])
  tab.click("Discard: {fern}")
  tab.reload()
  submit_repeat(tab, [lone_fern])

  tab.click("Discard: {lone_fern}")
  add_card(tab, "Ashfern sprouts", "ferns", ["0 ferns"])
  for label in ["Add a condition", "0 bells", "Add a condition", "0 puffs"] { tab.click(label) }
  reworded = "Ashfern sprouts beside no ferns and no bells and no puffs."
  submit_repeat(tab, [reworded])
  add_card(tab, "Emberbell sprouts", "plants of any kind", ["0 plants"])
  submit_repeat(tab, [reworded, "Emberbell sprouts beside no plants."])

  raise_last_card(tab)
  expect_price(tab, costs_a_move)
  submit_cards(tab)
  expect_unsolved_after(tab, "3 moves")
  expect tab.has_text(css("#verdict"), "goes wrong in 37 of the 336 situations")
  expect tab.texts(css("#verdict figcaption"))[0] == "The middle cell Bare ground beside no plants"
}

test "a right theory is priced like a wrong one, and all are free until a solved burn starts over" {
  set_time_limit(3m)
  tab = open_tab("/")
  for guess in [Guess.fern, :bell] { write(tab, guess) }
  expect_price(tab, costs_a_move)
  write(tab, :puff)
  expect_price(tab, costs_a_move)
  tab.click("Discard: Smokepuff dies beside no plants.")
  submit_and_expect(tab, "1 move")
  write(tab, :puff)
  expect_price(tab, costs_a_move)
  submit_cards(tab)
  expect tab.texts(css("#score")) == ["★★★ Solved in 1 move. Par is 5."]

  tab.click("Test plot")
  write(tab, :lone_fern)
  expect_price(tab, "Free, now that this burn is solved")
  submit_cards(tab)
  expect tab.texts(css("#scoreline")) == ["Solved · 1 move · par 5"]

  start_over(tab)
  for guess in [Guess.fern, :bell] { write(tab, guess) }
  expect_price(tab, costs_a_move)
  submit_and_expect(tab, "1 move")
}

test "a theory that can't be submitted has no price" {
  tab = open_tab("/")
  expect tab.count(css("#price")) == 0
  tab.click("New card")
  expect tab.count(css("#price")) == 0
  tab.click("2 ferns")
  expect_price(tab, costs_a_move)
}
