// The saves that several files' tests start from.
import json { Json }
import ./burns { BurnNumber }
import ./cards { Card, Theory }
import ./deck { Deck, Entry }
import ./examples { meadow, two_step }
import ./ground { Ground }
import ./saved_work { Draft, Notebook, Work }
import ./situation { Situation }
import ./study { Plot, Study, bare_plot, first_planting }

pub fn deck_of(written: [Card]) -> Deck {
  var made = Deck {}
  for card in written { made.add(card) }
  made
}

// No field of this has its default, so the loss of any would show.
pub fn full_work() -> Work {
  laws = burns.charted[0].laws
  var played = Study()
  for plot in [bare_plot, first_planting] { played.run_trial(plot) }
  played.take_clue(laws)
  for written in [0, 2, 3] {
    played.submit(Theory { cards: laws.cards[3 - written..] }, laws)
  }

  Work { planting: bare_plot, study: played, deck: deck_of(laws.cards), par: 5 }
}

pub fn full_notebook() -> Notebook {
  Notebook {
    burn_number: 7,
    work_by_burn: Map.of([1, 2, 7], number => (number, full_work())),
    work_by_shared_burn: Map.of([two_step(), meadow()], shared => (shared, full_work())),
    draft: Draft { name: "Ash", deck: full_work().deck },
  }
}

// The first burn's deck has a different card for each of these ids.
pub fn text_with_ids(ids: [Int], next_id: Int) -> Text {
  written = List.filled_by(ids.size, at => Entry { id: ids[at], card: card_numbered(at) })
  first = Work { deck: Deck { entries: written, next_id } }
  json.encode(Notebook { work_by_burn: Map.of([(1, first), (2, full_work())], pair => pair) })
}

pub fn card_numbered(number: Size) -> Card {
  cards.dies(:fern).beside(List.filled(number + 1, 0), :ferns)
}

// The notebook as the page first saved it, which has to go on opening.
pub data OldStudy {
  trials: List<Plot>,
  patches: List<Situation> = [],
  clues: Int = 0,
  last_judged: Theory?,
  solved_in: Int?,
}

pub data OldWork { study: OldStudy, deck: Deck }
pub data OldNotebook { burn_number: Int, work_by_burn: List<(Int, OldWork)> }

pub OldStudy is Json
pub OldWork is Json
pub OldNotebook is Json

// The right cards are written, and each move was a trial of one bell.
pub fn old_work(number: BurnNumber, moves: Size, is_solved: Bool = false) -> (Int, OldWork) {
  laws = burns.numbered(number).laws
  var trials = List<Plot>()
  for spot in bare_plot.spots()[..moves] {
    var plot: Ground = copy bare_plot
    plot.plant(spot, :bell)
    trials.push(plot)
  }

  saved_study = OldStudy {
    trials,
    last_judged: if is_solved { laws } else { none },
    solved_in: if is_solved { moves } else { none },
  }

  (number, OldWork { study: saved_study, deck: deck_of(laws.cards) })
}

// A path such as "work_by_burn/1/1/par" leads to the second burn's par.
pub fn steps_of(path: Str) -> List<Str> { path.split('/').list() }
