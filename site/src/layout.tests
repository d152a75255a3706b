// The screens fit the window, from a phone's up. That the plot stays still is in pressing.tests.
import json
import random
import test_tabs { css, open_tab }
import ./helpers { open_saved, submit_cards, write_card }
import ./rules/burns
import ./rules/cards { Counted, Theory, spreads_over }
import ./rules/example_saves { deck_of, full_work }
import ./rules/ground { Ground }
import ./rules/saved_work { Notebook, Work }
import ./rules/situation { Cell }
import ./rules/study { Study, bare_plot }

with test_tabs

test "every screen fits a phone" {
  tab = open_tab("/")
  tab.resize(360, 740)
  tab.click("Advance one season")
  write_card(tab, spreads_over(:puff, :fern).beside([2], :plants))
  expect not tab.overflows_horizontally(css("html"))
  tab.click("Field notes")
  expect not tab.overflows_horizontally(css("html"))
  submit_cards(tab)
  expect not tab.overflows_horizontally(css("html"))
}

test "a phone still shows the whole plot after twelve trials" {
  set_time_limit(2m)
  tab = open_tab("/")
  tab.resize(360, 740)
  tab.set_frame_rate(4)
  tab.focus(css("#planting"))
  for step in List.filled(6, "right") + List.filled(6, "down") {
    for key in [step, "space", "a"] { tab.press(key) }
  }

  expect tab.count(css(".trials button")) == 12
  plot = tab.bounding_box(css("#planting"))
  expect plot.x + plot.width <= 360.0
}

test "at any width, each name in the list is on one line, and the scores line up" {
  tab = open_saved(
    `{"work_by_burn":[[1,{"study":{"solved_in":1}}],[4,{"study":{"solved_in":130}}],`
      + `[5,{"study":{"clues":2}}],[100,{"study":{"solved_in":12},"par":7}]]}`
  )
  tab.click("Burns")
  for width in [320, 360, 601, 1280] {
    tab.resize(width, 740)
    names = tab.bounding_boxes(css(".burn b"))
    expect (width, names.all(it => it.height == names[1].height and it.x == names[1].x))
      == (width, true)
    expect names[1].height < 30.0

    star_rows = tab.bounding_boxes(css(".burn .stars"))
    expect star_rows.size == 3 and star_rows.all(it => (it.x - star_rows[0].x).abs() < 0.5)
    if width <= 360 {
      scores = tab.bounding_boxes(css(".score:not(:empty)"))
      expect scores.size >= 4 and scores.all(it => it.x == names[0].x and it.height < 30.0)
    }
  }
}

// This has far more trials, cards and burns than most players will, and the longest sentences.
fn crowded_notebook(is_right: Bool) -> Notebook {
  laws = burns.charted[5].laws
  var played = Study(), plot: Ground = copy bare_plot, rng = random.new(1)
  for _ in 0..60 {
    for spot in bare_plot.spots() { plot.plant(spot, Cell.all[rng.below(4)]) }
    played.run_trial(plot)
    played.take_clue(laws)
  }

  var wordy = spreads_over(:puff, :bell)
  for counted in Counted.all[..3] { wordy = wordy.beside([0, 1, 2, 3, 4, 6], counted) }
  played.submit(if is_right { laws } else { Theory { cards: [wordy] } }, laws)
  crowded = Work { planting: plot, study: played, deck: deck_of(List.filled(12, wordy)) }
  Notebook { burn_number: 6, work_by_burn: Map.of([(6, crowded), (100, full_work())], it => it) }
}

test "however much is in the notebook, nothing outgrows its part of the screen" {
  set_time_limit(3m)
  tab = open_saved(json.encode(crowded_notebook(each(false, true))))
  tab.set_frame_rate(4)
  tab.click(css("#card-1"))
  for (control, parts) in [
    ("Test plot", [".bench", ".plots", ".actions", "aside", ".deck"]),
    ("Field notes", [".notes > .row", "aside", ".deck"]),
    ("Hillside", [".screen", "#verdict"]),
    ("Burns", ["dialog[open]"]),
  ] {
    tab.click(control)
    for width in [320, 360, 601, 981, 1280, 1920] {
      tab.resize(width, 800)
      spilling = (["html"] + parts).filter(part => tab.overflows_horizontally(css(part)))
      expect (control, width, spilling) == (control, width, [])

      // The table of findings reaches into the margins by design, but never as far as the theory.
      if control == "Field notes" {
        expect not tab.bounding_box(css(".findings")).overlaps(tab.bounding_box(css("aside")))
      }
    }
  }
}
