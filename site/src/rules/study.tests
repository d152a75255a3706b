import ./cards { sprouts }
import ./ground { Spot }

const truth = Theory { cards: [sprouts(:fern).beside([2], :ferns)] }

fn pair_of_ferns() -> Plot {
  var plot = Ground.bare(plot_columns, plot_rows)
  plot.plant(Spot { column: 2, row: 2 }, :fern)
  plot.plant(Spot { column: 3, row: 2 }, :fern)
  plot
}

test "a situation counts once, however often it's planted" {
  expect situations_in(pair_of_ferns()) == [
    Situation { center: :bare },
    Situation { center: :bare, ferns: 1 },
    Situation { center: :bare, ferns: 2 },
    Situation { center: :fern, ferns: 1 },
  ]
}

test "only situations that haven't been seen are fresh" {
  seen = [Situation { center: :bare }, Situation { center: :bare, ferns: 1 }]
  expect fresh_spots(pair_of_ferns(), seen)
    == [Spot { column: 2, row: 1 }, Spot { column: 2, row: 2 }]
}

test "a wrong theory teaches its patch, and costs a move just once" {
  var study = Study()
  study.submit(Theory {}, truth)
  study.submit(Theory {}, truth)
  expect study.seen() == [Situation { center: :bare, ferns: 2 }]
  expect study.moves() == 1 and study.solved_in is none
  study.run_trial(pair_of_ferns())
  expect study.seen().size == 4
}

test "the score is the moves before the right theory, and clues run out" {
  var study = Study()
  study.run_trial(pair_of_ferns())
  study.take_clue(truth)
  study.take_clue(truth)
  study.submit(truth, truth)
  study.submit(Theory {}, truth)
  study.submit(truth, truth)
  expect study.solved_in == 2
}
