// Moves and stars, wherever they're shown. What a theory costs is in guessing.tests.
import json
import random
import test_tabs { BrowserTab, css, open_tab }
import ./helpers {
  burn_rows, click_cell, go_to, open_old_notebook, start_over, submit_cards, take_clue, write_card,
  write_right_cards,
}
import ./rules/burns
import ./rules/cards { Card }
import ./rules/example_saves { deck_of, old_work }
import ./rules/examples { bell_sprouts, fern_sprouts, puff_dies }
import ./rules/saved_work { Notebook, Work }

with test_tabs

// ## Moves

test "a trial, a clue and a wrong theory each cost a move" {
  set_time_limit(2m)
  tab = open_tab("/")
  tab.click("Advance one season")
  tab.click("Clue")
  expect tab.texts(css(".clues p")) == ["Ashfern sprouts. Count the ferns."]
  write_card(tab, fern_sprouts)
  for _ in 0..2 {
    submit_cards(tab)
    tab.click("Back to the plot")
  }

  expect tab.texts(css("#scoreline")) == ["Find 3 secret laws · 3 moves · par 5"]
  for _ in 0..2 { take_clue(tab) }
  expect tab.is_disabled("Clue")
}

test "the score line stands still from the solving of a burn until it's started over" {
  set_time_limit(2m)
  tab = open_tab("/")
  tab.click("Advance one season")
  write_card(tab, puff_dies)
  write_card(tab, fern_sprouts)
  write_card(tab, bell_sprouts)
  submit_cards(tab)
  tab.click("Test plot")
  expect tab.has_text(css("#fit"), "of your 14 findings")
  for column in 0..6 {
    click_cell(tab, column, 0)
    tab.click("Advance one season")
  }

  expect tab.count(css(".trials button")) == 7
  expect not tab.has_text(css("#fit"), "of your 14 findings")
  expect tab.texts(css("#scoreline")) == ["Solved · 1 move · par 5"]
  expect burn_rows(tab)[0] == "1 Cinder Flat Solved in 1 move ★★★"
  tab.click("Hillside")
  expect tab.texts(css("#score")) == ["★★★ Solved in 1 move. Par is 5."]

  tab.click("Test plot")
  tab.click("Clue")
  tab.reload()
  expect tab.texts(css(".clues p")) == ["Ashfern sprouts. Count the ferns."]
  expect tab.texts(css("#scoreline")) == ["Solved · 1 move · par 5"]

  tab.click("Emberbell sprouts beside at least 3 ferns.")
  tab.click("6 ferns")
  submit_cards(tab)
  expect tab.texts(css("#verdict h2")) == ["Not quite"]
  expect tab.has_text(css("#verdict"), "goes wrong in 1 of the 336 situations")
  expect tab.texts(css("#verdict figcaption"))[0] == "The middle cell Bare ground beside 6 ferns"
  expect tab.texts(css("#scoreline")) == ["Solved · 1 move · par 5"]
  expect burn_rows(tab)[0] == "1 Cinder Flat Solved in 1 move ★★★"
  tab.click("Field notes")
  expect tab.texts(css("tbody tr")).has("Bare ground 6 0 0 6 Emberbell sprouts Unexplained")

  start_over(tab)
  expect tab.texts(css("#scoreline")) == ["Find 3 secret laws · 0 moves · par 5"]
  expect burn_rows(tab)[0] == "1 Cinder Flat"
  for label in ["Advance one season", "Clue"] { tab.click(label) }
  expect tab.texts(css("#scoreline")) == ["Find 3 secret laws · 2 moves · par 5"]
}

test "a clue isn't said to cost a move once it's free" {
  tab = open_tab("/")
  expect tab.attribute("Clue", "data-tip") == "Costs a move"
  write_right_cards(tab)
  submit_cards(tab)
  tab.click("Test plot")
  expect tab.attribute("Clue", "data-tip") == "Free, now that this burn is solved"
}

// ## Stars

test "going over par loses a star" {
  set_time_limit(2m)
  tab = open_tab("/")
  for column in 0..3 {
    click_cell(tab, column, 0)
    tab.click("Advance one season")
    take_clue(tab)
  }

  write_right_cards(tab)
  submit_cards(tab)
  expect tab.texts(css("#score")) == ["★★☆ Solved in 6 moves. Par is 5."]
}

test "a solved wild burn has the verdict's stars in the list" {
  set_time_limit(2m)
  (moves, stars) = each((7, "★★★"), (8, "★★☆"), (14, "★★☆"), (15, "★☆☆"))
  row = "7 Wild Burn 7 Solved in {moves} moves {stars}"
  tab = open_old_notebook(7, [old_work(7, moves)])
  submit_cards(tab)
  expect tab.texts(css("#score")) == ["{stars} Solved in {moves} moves. Par is 7."]
  expect burn_rows(tab)[6] == row
  go_to(tab, "Cinder Flat")
  tab.reload()
  expect burn_rows(tab)[6] == row
}

test "an old notebook keeps its scores, and a visit gives a wild burn its stars" {
  set_time_limit(2m)
  scores = [(1, 6), (7, 7), (8, 15), (16, 7)]
  tab = open_old_notebook(
    7,
    scores.map(((number, moves)) => old_work(number, moves, is_solved: true)),
  )
  other = open_tab("/")
  expect tab.texts(css("#scoreline")) == ["Solved · 7 moves · par 7"]
  go_to(other, "Wild Burn 16")
  go_to(tab, "Whorl Ridge")
  tab.reload()
  for reader in [tab, other] {
    expect burn_rows(reader).filter(row => row.contains("Solved")) == [
      "1 Cinder Flat Solved in 6 moves ★★☆",
      "7 Wild Burn 7 Solved in 7 moves ★★★",
      // This one hasn't been visited. Stars here would mean that the list invents laws.
      "8 Wild Burn 8 Solved in 15 moves",
      "16 Wild Burn 16 Solved in 7 moves ★★☆",
    ]
  }
}

// ## The score line, the verdict and the list, against a model

// A charted burn, and wild ones of both pars.
table Site | number: Int | title: Str     | laws: Int | par: Int {
  charted  | 1           | "Cinder Flat"  | 3         | 5
  wild     | 7           | "Wild Burn 7"  | 5         | 7
  wilder   | 16          | "Wild Burn 16" | 4         | 6
}

// A model of one burn's score, written from the README's rules.
data Tally { trials: Int = 0, clues: Int = 0, guesses: Set<Step> = Set(), earned: Int? = none }

fn Tally.spent(self) -> Int { @trials + @clues + @guesses.size }

fn expect_score(tab: BrowserTab, place: Site, tally: Tally) {
  moves = in_moves(tally.earned else tally.spent())
  state = if tally.earned is none { "Find {place.laws} secret laws" } else { "Solved" }
  expect tab.texts(css("#scoreline")) == ["{state} · {moves} · par {place.par}"]
  if tab.is_visible("Clue") {
    expect (tab.attribute("Clue", "data-tip") == "Costs a move") == (tally.earned is none)
  }

  for verdict in tab.texts(css("#score")) {
    expect tally.earned.map(it => "{stars(place, it)} Solved in {moves}. Par is {place.par}.")
      == verdict
  }
}

fn row_for(place: Site, tally: Tally) -> Text {
  name = "{place.number} {place.title}"
  if tally.earned is some(moves) {
    return "{name} Solved in {in_moves(moves)} {stars(place, moves)}"
  }

  if tally.spent() == 0 { name } else { "{name} {in_moves(tally.spent())} so far" }
}

fn in_moves(count: Int) -> Text { count.with_noun("move", "moves") }

fn stars(place: Site, moves: Int) -> Text {
  if moves > place.par * 2 { "★☆☆" } else if moves > place.par { "★★☆" } else { "★★★" }
}

// Replaces the theory in the save, which is quicker than the editor. The page hears it as another
// tab's work.
fn store_cards(tab: BrowserTab, written: [Card]) {
  var book = json.decode<Notebook>(tab.stored(:local, "notebook") else panic("nothing is saved"))
  book.work_by_burn.get_or_insert(book.burn_number, Work {}).deck = deck_of(written)
  tab.store(:local, "notebook", json.encode(book))
}

type Step = trial | clue | wrong_theory | other_wrong_theory | right_theory | start_over | reload

// Takes a step both on the page and in the model.
fn take_step(tab: BrowserTab, step: Step, place: Site, edit tally: Tally) {
  tab.click("Test plot")
  match step {
    :trial => {
      tab.click("Clear plot")
      click_cell(tab, tally.trials % 6, tally.trials / 6)
      tab.click("Advance one season")
      tally.trials += 1
    }
    :clue => if tally.clues < place.laws {
      take_clue(tab)
      tally.clues += 1
    }
    :wrong_theory | :other_wrong_theory => {
      laws_known = if step == :wrong_theory { 1 } else { 2 }
      store_cards(tab, burns.numbered(place.number).laws.cards[..laws_known])
      submit_cards(tab)
      tally.guesses.add(step)
    }
    :right_theory => {
      store_cards(tab, burns.numbered(place.number).laws.cards)
      submit_cards(tab)
      expect tab.is_visible(css("#score"))
      if tally.earned is none { tally.earned = tally.spent() }
    }
    :start_over => {
      start_over(tab)
      tally = Tally {}
    }
    :reload => tab.reload()
  }
}

// A run takes too long to make the seed a parameter.
test "every burn shows the score that it earned, wherever it's shown" {
  set_time_limit(5m)
  var rng = random.new(each(1..=3))
  var tallies = Site.all.map(_ => Tally { trials: rng.below(15) })
  tab = open_old_notebook(1, Site.all.map(it => old_work(it.number, tallies[Int(it)].trials)))
  tab.set_frame_rate(4)
  for place in rng.sample(Site.all, Site.all.size) {
    go_to(tab, place.title)

    // Every kind of step is taken, either before or after a right theory.
    steps = rng.sample(Step.all, Step.all.size)
    for step in steps[..3] + [:right_theory] + steps[3..] {
      take_step(tab, step, place, edit tallies[Int(place)])
      expect_score(tab, place, tallies[Int(place)])
    }

    rows = burn_rows(tab)
    for it in Site.all { expect rows[it.number - 1] == row_for(it, tallies[Int(it)]) }
  }
}
