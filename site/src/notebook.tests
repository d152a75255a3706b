import json
import random
import test_tabs { css, open_tab }
import ./helpers { burn_rows, damage_notice, go_to, open_old_notebook, open_saved, submit_cards }
import ./rules/cards { Counted }
import ./rules/example_saves { deck_of, full_work, old_work }
import ./rules/ground { Ground }
import ./rules/saved_work { Notebook }
import ./rules/study { bare_plot }
import ./rules/wording
import ./rules/situation

// The other tests pin the laws in native code, but a player gets them from JavaScript.
test "the page invents the same laws and par as the tests do" with test_tabs {
  set_time_limit(2m)
  number = each(8, 41, 100, 999)
  expected = burns.numbered(number)
  tab = open_old_notebook(number, [old_work(number, 1, is_solved: true)])
  tab.click("Hillside")
  expect tab.texts(css(".laws li")) == expected.laws.cards.map(wording.card)
  expect tab.texts(css("#score")) == ["★★★ Solved in 1 move. Par is {expected.par()}."]
}

test "a wild burn that was only looked at doesn't lengthen the list" with test_tabs {
  tab = open_tab("/")
  for name in ["Wild Burn 7", "Cinder Flat"] { go_to(tab, name) }
  expect burn_rows(tab).size == 7
}

// This has far more trials, cards and burns than most players will, and the longest sentences.
fn crowded_notebook(is_right: Bool) -> Notebook {
  laws = burns.charted[5].laws
  var played = Study(), plot: Ground = copy bare_plot, rng = random.new(1)
  for _ in 0..60 {
    for spot in bare_plot.spots() { plot.plant(spot, situation.Cell.all[rng.below(4)]) }
    played.run_trial(plot)
    played.take_clue(laws)
  }

  var wordy = cards.spreads_over(:puff, :bell)
  for counted in Counted.all[..3] { wordy = wordy.beside([0, 1, 2, 3, 4, 6], counted) }
  played.submit(if is_right { laws } else { Theory { cards: [wordy] } }, laws)
  crowded = Work { planting: plot, study: played, deck: deck_of(List.filled(12, wordy)) }
  Notebook { burn_number: 6, work_by_burn: Map.of([(6, crowded), (100, full_work())], it => it) }
}

test "however much is in the notebook, nothing outgrows its part of the screen" with test_tabs {
  set_time_limit(3m)
  tab = open_saved(json.encode(crowded_notebook(each(false, true))))
  tab.set_frame_rate(4)
  tab.click(css("#card-1"))
  for (control, parts) in [
    ("Test plot", [".bench", ".plots", ".actions", "aside", ".deck"]),
    ("Field notes", [".notes > .row", "aside", ".deck"]),
    ("Hillside", [".screen", "#verdict"]),
    ("Burns", ["dialog[open]"]),
  ] {
    tab.click(control)
    for width in [320, 360, 601, 981, 1280, 1920] {
      tab.resize(width, 800)
      spilling = (["html"] + parts).filter(part => tab.overflows_horizontally(css(part)))
      expect (control, width, spilling) == (control, width, [])

      // The table of findings reaches into the margins by design, but never as far as the theory.
      if control == "Field notes" {
        expect not tab.bounding_box(css(".findings")).overlaps(tab.bounding_box(css("aside")))
      }
    }
  }
}

test "the list stops at the last burn" with test_tabs {
  set_time_limit(3m)
  (number, row_count) = each((997, 998), (998, 999), (999, 999))
  tab = open_saved(`{"burn_number":` + "{number}" + `}`)
  expect tab.has_text(css("#story"), "Wild Burn {number}.") and not tab.is_visible(damage_notice)
  rows = burn_rows(tab)
  expect rows.size == row_count and rows.last() == "{row_count} Wild Burn {row_count}"
}

test "only the last burn's verdict has no next burn" with test_tabs {
  set_time_limit(3m)
  tab = open_old_notebook(998, [old_work(998, 1), old_work(999, 1)])
  submit_cards(tab)
  expect not tab.is_visible("That was the last burn.")
  tab.click("Next burn")
  expect tab.has_text(css("#story"), "Wild Burn 999.")
  submit_cards(tab)
  expect tab.is_visible("That was the last burn.") and not tab.is_visible("Next burn")
}
