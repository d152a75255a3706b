import ./cards { dies, sprouts }

const two_ferns = Theory { cards: [sprouts(:fern).beside([2], :ferns)] }

test "a theory passes however it's worded" {
  wordy = Theory {
    cards: [
      dies(:bell).beside([4], :ferns).beside([3], :puffs),  // No cell has seven neighbors.
      sprouts(:fern).beside([2], :ferns).beside([0], :bells),
      sprouts(:fern).beside([1, 2, 3, 4], :bells).beside([2], :ferns),
      sprouts(:puff).beside([2], :ferns),  // The two cards above always win.
    ],
  }

  expect is_right(wordy, two_ferns)
}

test "one wrong situation in 336 fails a theory" {
  almost = Theory { cards: two_ferns.cards + [dies(:puff).beside([6], :bells)] }
  expect mistakes(almost, two_ferns) == [Situation { center: :puff, bells: 6 }]
  expect not is_right(almost, two_ferns)
}

test "the mistake that's shown is the least crowded one" {
  too_eager = Theory { cards: [sprouts(:fern).beside([2, 3, 4, 5, 6], :ferns)] }
  expect simplest_mistake(too_eager, two_ferns) == Situation { center: :bare, ferns: 3 }
  expect simplest_mistake(Theory {}, two_ferns) == Situation { center: :bare, ferns: 2 }
}

test "a patch rings its center with the right plants" {
  patch = patch_for(Situation { center: :bell, ferns: 2, bells: 1, puffs: 1 })
  expect patch == ground.sketch([". f f", " . b b", ". . p"])
}
