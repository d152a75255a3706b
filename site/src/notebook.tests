import json
import random
import test_tabs { BrowserTab, css, open_tab }
import ./helpers {
  burn_rows, click_cell, damage_notice, go_to, open_old_notebook, open_saved, submit_cards,
}
import ./rules/cards { Counted }
import ./rules/example_saves { deck_of, full_work, old_work }
import ./rules/ground { Ground }
import ./rules/saved_work { Notebook }
import ./rules/study { bare_plot }
import ./rules/wording
import ./rules/situation

test "a solved wild burn has the verdict's stars in the list" with test_tabs {
  set_time_limit(2m)
  (moves, stars) = each((7, "★★★"), (8, "★★☆"), (14, "★★☆"), (15, "★☆☆"))
  row = "7 Wild Burn 7 Solved in {moves} moves {stars}"
  tab = open_old_notebook(7, [old_work(7, moves)])
  submit_cards(tab)
  expect tab.texts(css("#score")) == ["{stars} Solved in {moves} moves. Par is 7."]
  expect burn_rows(tab)[6] == row
  go_to(tab, "Cinder Flat")
  tab.reload()
  expect burn_rows(tab)[6] == row
}

test "an old notebook keeps its scores, and a visit gives a wild burn its stars" with test_tabs {
  set_time_limit(2m)
  scores = [(1, 6), (7, 7), (8, 15), (16, 7)]
  tab = open_old_notebook(
    7,
    scores.map(((number, moves)) => old_work(number, moves, is_solved: true)),
  )
  other = open_tab("/")
  expect tab.texts(css("#scoreline")) == ["Solved · 7 moves · par 7"]
  go_to(other, "Wild Burn 16")
  go_to(tab, "Whorl Ridge")
  tab.reload()
  for reader in [tab, other] {
    expect burn_rows(reader).filter(row => row.contains("Solved")) == [
      "1 Cinder Flat Solved in 6 moves ★★☆",
      "7 Wild Burn 7 Solved in 7 moves ★★★",
      // This one hasn't been visited. Stars here would mean that the list invents laws.
      "8 Wild Burn 8 Solved in 15 moves",
      "16 Wild Burn 16 Solved in 7 moves ★★☆",
    ]
  }
}

// The other tests pin the laws in native code, but a player gets them from JavaScript.
test "the page invents the same laws and par as the tests do" with test_tabs {
  set_time_limit(2m)
  number = each(8, 41, 100, 999)
  expected = burns.numbered(number)
  tab = open_old_notebook(number, [old_work(number, 1, is_solved: true)])
  tab.click("Hillside")
  expect tab.texts(css(".laws li")) == expected.laws.cards.map(wording.card)
  expect tab.texts(css("#score")) == ["★★★ Solved in 1 move. Par is {expected.par()}."]
}

test "a wild burn that was only looked at doesn't lengthen the list" with test_tabs {
  tab = open_tab("/")
  for name in ["Wild Burn 7", "Cinder Flat"] { go_to(tab, name) }
  expect burn_rows(tab).size == 7
}

// A charted burn, and wild ones of both pars.
table Site | number: Int | title: Str     | laws: Int | par: Int {
  charted  | 1           | "Cinder Flat"  | 3         | 5
  wild     | 7           | "Wild Burn 7"  | 5         | 7
  wilder   | 16          | "Wild Burn 16" | 4         | 6
}

// A model of one burn's score, written from the README's rules.
data Tally { trials: Int = 0, clues: Int = 0, guesses: Set<Step> = Set(), earned: Int? = none }

fn Tally.spent(self) -> Int { @trials + @clues + @guesses.size }

fn expect_score(tab: BrowserTab, place: Site, tally: Tally) {
  moves = in_moves(tally.earned else tally.spent())
  state = if tally.earned is none { "Find {place.laws} secret laws" } else { "Solved" }
  expect tab.texts(css("#scoreline")) == ["{state} · {moves} · par {place.par}"]
  if tab.is_visible("Clue") {
    expect (tab.attribute("Clue", "data-tip") == "Costs a move") == (tally.earned is none)
  }

  for verdict in tab.texts(css("#score")) {
    expect tally.earned.map(it => "{stars(place, it)} Solved in {moves}. Par is {place.par}.")
      == verdict
  }
}

fn row_for(place: Site, tally: Tally) -> Text {
  name = "{place.number} {place.title}"
  if tally.earned is some(moves) {
    return "{name} Solved in {in_moves(moves)} {stars(place, moves)}"
  }

  if tally.spent() == 0 { name } else { "{name} {in_moves(tally.spent())} so far" }
}

fn in_moves(count: Int) -> Text { count.with_noun("move", "moves") }

fn stars(place: Site, moves: Int) -> Text {
  if moves > place.par * 2 { "★☆☆" } else if moves > place.par { "★★☆" } else { "★★★" }
}

// Replaces the theory in the save, which is quicker than the editor. The page hears it as another
// tab's work.
fn store_cards(tab: BrowserTab, written: [Card]) {
  var book = json.decode<Notebook>(tab.stored(:local, "notebook") else panic("nothing is saved"))
  book.work_by_burn.get_or_insert(book.burn_number, Work {}).deck = deck_of(written)
  tab.store(:local, "notebook", json.encode(book))
}

type Step = trial | clue | wrong_theory | other_wrong_theory | right_theory | start_over | reload

// Takes a step both on the page and in the model.
fn take_step(tab: BrowserTab, step: Step, place: Site, edit tally: Tally) {
  tab.click("Test plot")
  match step {
    :trial => {
      tab.click("Clear plot")
      click_cell(tab, tally.trials % 6, tally.trials / 6)
      tab.click("Advance one season")
      tally.trials += 1
    }
    :clue => if tally.clues < place.laws {
      helpers.take_clue(tab)
      tally.clues += 1
    }
    :wrong_theory | :other_wrong_theory => {
      laws_known = if step == :wrong_theory { 1 } else { 2 }
      store_cards(tab, burns.numbered(place.number).laws.cards[..laws_known])
      submit_cards(tab)
      tally.guesses.add(step)
    }
    :right_theory => {
      store_cards(tab, burns.numbered(place.number).laws.cards)
      submit_cards(tab)
      expect tab.is_visible(css("#score"))
      if tally.earned is none { tally.earned = tally.spent() }
    }
    :start_over => {
      helpers.start_over(tab)
      tally = Tally {}
    }
    :reload => tab.reload()
  }
}

// A run takes too long to make the seed a parameter.
test "every burn shows the score that it earned, wherever it's shown" with test_tabs {
  set_time_limit(5m)
  var rng = random.new(each(1..=3))
  var tallies = Site.all.map(_ => Tally { trials: rng.below(15) })
  tab = open_old_notebook(1, Site.all.map(it => old_work(it.number, tallies[Int(it)].trials)))
  tab.set_frame_rate(4)
  for place in rng.sample(Site.all, Site.all.size) {
    go_to(tab, place.title)

    // Every kind of step is taken, either before or after a right theory.
    steps = rng.sample(Step.all, Step.all.size)
    for step in steps[..3] + [:right_theory] + steps[3..] {
      take_step(tab, step, place, edit tallies[Int(place)])
      expect_score(tab, place, tallies[Int(place)])
    }

    rows = burn_rows(tab)
    for it in Site.all { expect rows[it.number - 1] == row_for(it, tallies[Int(it)]) }
  }
}

// This has far more trials, cards and burns than most players will, and the longest sentences.
fn crowded_notebook(is_right: Bool) -> Notebook {
  laws = burns.charted[5].laws
  var played = Study(), plot: Ground = copy bare_plot, rng = random.new(1)
  for _ in 0..60 {
    for spot in bare_plot.spots() { plot.plant(spot, situation.Cell.all[rng.below(4)]) }
    played.run_trial(plot)
    played.take_clue(laws)
  }

  var wordy = cards.spreads_over(:puff, :bell)
  for counted in Counted.all[..3] { wordy = wordy.beside([0, 1, 2, 3, 4, 6], counted) }
  played.submit(if is_right { laws } else { Theory { cards: [wordy] } }, laws)
  crowded = Work { planting: plot, study: played, deck: deck_of(List.filled(12, wordy)) }
  Notebook { burn_number: 6, work_by_burn: Map.of([(6, crowded), (100, full_work())], it => it) }
}

test "however much is in the notebook, nothing outgrows its part of the screen" with test_tabs {
  set_time_limit(3m)
  tab = open_saved(json.encode(crowded_notebook(each(false, true))))
  tab.set_frame_rate(4)
  tab.click(css("#card-1"))
  for (control, parts) in [
    ("Test plot", [".bench", ".plots", ".actions", "aside", ".deck"]),
    ("Field notes", [".notes > .row", "aside", ".deck"]),
    ("Hillside", [".screen", "#verdict"]),
    ("Burns", ["dialog[open]"]),
  ] {
    tab.click(control)
    for width in [320, 360, 601, 981, 1280, 1920] {
      tab.resize(width, 800)
      spilling = (["html"] + parts).filter(part => tab.overflows_horizontally(css(part)))
      expect (control, width, spilling) == (control, width, [])

      // The table of findings reaches into the margins by design, but never as far as the theory.
      if control == "Field notes" {
        expect not tab.bounding_box(css(".findings")).overlaps(tab.bounding_box(css("aside")))
      }
    }
  }
}

test "the list stops at the last burn" with test_tabs {
  set_time_limit(3m)
  (number, row_count) = each((997, 998), (998, 999), (999, 999))
  tab = open_saved(`{"burn_number":` + "{number}" + `}`)
  expect tab.has_text(css("#story"), "Wild Burn {number}.") and not tab.is_visible(damage_notice)
  rows = burn_rows(tab)
  expect rows.size == row_count and rows.last() == "{row_count} Wild Burn {row_count}"
}

test "only the last burn's verdict has no next burn" with test_tabs {
  set_time_limit(3m)
  tab = open_old_notebook(998, [old_work(998, 1), old_work(999, 1)])
  submit_cards(tab)
  expect not tab.is_visible("That was the last burn.")
  tab.click("Next burn")
  expect tab.has_text(css("#story"), "Wild Burn 999.")
  submit_cards(tab)
  expect tab.is_visible("That was the last burn.") and not tab.is_visible("Next burn")
}
