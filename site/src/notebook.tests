import test_tabs { BrowserTab, css, open_blank_tab }
import ./helpers { burn_rows, go_to, submit_cards }
import ./rules/ground { Ground }
import ./rules/study { bare_plot }

// The notebook as the page first saved it, which has to go on opening.
data OldStudy { trials: List<Plot>, last_judged: Theory?, solved_in: Int? }
data OldWork { study: OldStudy, deck: Deck }
data OldNotebook { burn_number: Int, work_by_burn: List<(Int, OldWork)> }

OldStudy is Json
OldWork is Json
OldNotebook is Json

// The right cards are written, and each move was a trial of one bell.
fn old_work(number: BurnNumber, moves: Size, is_solved: Bool = false) -> (Int, OldWork) {
  laws = burns.numbered(number).laws
  var trials = List<Plot>()
  for spot in bare_plot.spots()[..moves] {
    var plot: Ground = copy bare_plot
    plot.plant(spot, :bell)
    trials.push(plot)
  }

  saved_study = OldStudy {
    trials,
    last_judged: if is_solved { laws } else { none },
    solved_in: if is_solved { moves } else { none },
  }

  (number, OldWork { study: saved_study, deck: deck_of(laws.cards) })
}

fn deck_of(written: [Card]) -> Deck {
  var made = Deck {}
  for card in written { made.add(card) }
  made
}

fn open_old_notebook(on_burn: Int, work_by_burn: List<(Int, OldWork)>) -> BrowserTab {
  tab = open_blank_tab()
  tab.store(:local, "notebook", json.encode(OldNotebook { burn_number: on_burn, work_by_burn }))
  tab.visit("/")
  tab
}

test "a solved wild burn has the verdict's stars in the list" with test_tabs {
  (moves, stars) = each((7, "★★★"), (8, "★★☆"), (14, "★★☆"), (15, "★☆☆"))
  row = "7 Wild Burn 7 Solved in {moves} moves {stars}"
  tab = open_old_notebook(7, [old_work(7, moves)])
  submit_cards(tab)
  expect tab.texts(css("#score")) == ["{stars} Solved in {moves} moves. Par is 7."]
  expect burn_rows(tab)[6] == row
  go_to(tab, "Cinder Flat")
  tab.reload()
  expect burn_rows(tab)[6] == row
}
