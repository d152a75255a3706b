// What it costs to submit a theory. These are all on Cinder Flat.
import test_tabs { BrowserTab, css, open_tab }
import ./helpers { add_card, submit_cards }

with test_tabs

// The last three are the right theory.
type Guess = lone_fern | fern | bell | puff

fn write(tab: BrowserTab, guess: Guess) {
  match guess {
    :lone_fern => add_card(tab, "Ashfern sprouts", "plants of any kind", ["0 plants"])
    :fern => add_card(tab, "Ashfern sprouts", "ferns", ["2 ferns"])
    :bell =>
      add_card(tab, "Emberbell sprouts", "ferns", ["3 ferns", "4 ferns", "5 ferns", "6 ferns"])
    :puff => add_card(tab, "Smokepuff dies", "plants of any kind", ["0 plants"])
  }
}

fn expect_unsolved_after(tab: BrowserTab, moves: Str) {
  expect tab.texts(css("#scoreline")) == ["Find 3 secret laws · {moves} · par 5"]
}

test "each wrong theory costs a move, though they're all shown the same patch" {
  set_time_limit(2m)
  tab = open_tab("/")
  for (guess, mistakes, moves) in [
    (Guess.lone_fern, 37, "1 move"),
    (Guess.fern, 22, "2 moves"),
    (Guess.bell, 2, "3 moves"),
    (Guess.puff, 1, "4 moves"),
  ] {
    write(tab, guess)
    submit_cards(tab)
    expect tab.has_text(css("#verdict"), "goes wrong in {mistakes} of the 336 situations")
    expect tab.texts(css("#verdict figcaption"))[0]
      == "The middle cell Bare ground beside no plants"
    expect_unsolved_after(tab, moves)
    tab.click("Back to the plot")
    expect tab.has_text(css("#fit"), "of your 1 finding.")
  }

  tab.click("Discard: Ashfern sprouts beside no plants.")
  submit_cards(tab)
  expect tab.texts(css("#score")) == ["★★★ Solved in 4 moves. Par is 5."]
}
