import ./burns
import ./cards { Card, dies, sprouts }
import ./ground { Spot }

const truth = Theory { cards: [sprouts(:fern).beside([2], :ferns)] }

fn pair_of_ferns() -> Plot {
  var plot = Ground.bare(plot_columns, plot_rows)
  plot.plant(Spot { column: 2, row: 2 }, :fern)
  plot.plant(Spot { column: 3, row: 2 }, :fern)
  plot
}

test "a situation counts once, however often it's planted" {
  expect situations_in(pair_of_ferns()) == [
    Situation { center: :bare },
    Situation { center: :bare, ferns: 1 },
    Situation { center: :bare, ferns: 2 },
    Situation { center: :fern, ferns: 1 },
  ]
}

test "only situations that haven't been seen are fresh" {
  seen = [Situation { center: :bare }, Situation { center: :bare, ferns: 1 }]
  expect fresh_spots(pair_of_ferns(), seen)
    == [Spot { column: 2, row: 1 }, Spot { column: 2, row: 2 }]
}

test "a wrong theory teaches its patch, and costs a move just once" {
  var study = Study()
  study.submit(Theory {}, truth)
  study.submit(Theory {}, truth)
  expect study.seen() == [Situation { center: :bare, ferns: 2 }]
  expect study.moves() == 1 and study.solved_in is none
  study.run_trial(pair_of_ferns())
  expect study.seen().size == 4
}

test "the score is the moves before the right theory, and clues run out" {
  var study = Study()
  study.run_trial(pair_of_ferns())
  study.take_clue(truth)
  study.take_clue(truth)
  study.submit(truth, truth)
  study.submit(Theory {}, truth)
  study.submit(truth, truth)
  expect study.solved_in == 2
}

// With so few cards, theories often share a patch, or do the same in other words.
type Pick = lone_fern | lone_fern_reworded | lone_bell | fern | bell | puff

fn card_for(pick: Pick) -> Card {
  match pick {
    :lone_fern => sprouts(:fern).beside([0], :plants)
    :lone_fern_reworded =>
      sprouts(:fern).beside([0], :ferns).beside([0], :bells).beside([0], :puffs)
    :lone_bell => sprouts(:bell).beside([0], :plants)
    :fern => sprouts(:fern).beside([2], :ferns)
    :bell => sprouts(:bell).beside([3, 4, 5, 6], :ferns)
    :puff => dies(:puff).beside([0], :plants)
  }
}

fn effect_of(theory: Theory) -> List<situation.Cell> {
  situation.all_situations().map(it => theory.outcome(it))
}

type Step = guess(List<Pick>) | right_theory | trial | reload

test "until it's solved, a burn costs a move for each wrong theory with a new effect" (
  steps: List<Step>,
) {
  laws = burns.charted[0].laws
  var study = Study()
  var effects = Set<List<situation.Cell>>(), has_run_trial = false, moves = 0, is_solved = false
  for step in steps {
    match step {
      :guess(picks) => {
        theory = Theory { cards: picks.map(card_for) }
        if_unsolved: Price = if effects.has(effect_of(theory)) {
          :free_as_repeat
        } else {
          :move_if_wrong
        }

        expect study.price_of(theory) == (if is_solved { :free_as_solved } else { if_unsolved })
        study.submit(theory, laws)
        if effect_of(theory) == effect_of(laws) { is_solved = true }
        if effects.add(effect_of(theory)) and not is_solved { moves += 1 }
      }
      :right_theory => {
        study.submit(laws, laws)
        is_solved = true
      }
      :trial => {
        study.run_trial(first_planting)
        if not has_run_trial and not is_solved { moves += 1 }
        has_run_trial = true
      }
      :reload => study = json.decode<Study>(json.encode(study))
    }

    expect (study.moves(), study.solved_in is not none) == (moves, is_solved)
  }
}
