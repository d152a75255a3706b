test "exactly two means neither one nor three" {
  theory = Theory { cards: [sprouts(:fern).beside([2], :ferns)] }
  expect theory.outcome(Situation { center: :bare, ferns: 1, bells: 1 }) == :bare
  expect theory.outcome(Situation { center: :bare, ferns: 2, bells: 1 }) == :fern
  expect theory.outcome(Situation { center: :bare, ferns: 3 }) == :bare
}

test "nothing sprouts where a plant already stands" {
  theory = Theory { cards: [sprouts(:fern).beside([2], :ferns)] }
  expect theory.outcome(Situation { center: :bell, ferns: 2 }) == :bell
}

test "a card needs all of its conditions" {
  card = dies(:puff).beside([1], :bells).beside([3], :plants)
  expect card.fits(Situation { center: :puff, ferns: 1, bells: 1, puffs: 1 })
  expect not card.fits(Situation { center: :puff, bells: 1 })
  expect not card.fits(Situation { center: :puff, puffs: 3 })
}

test "the higher of two cards wins" {
  (fern, bell) = (sprouts(:fern).beside([1], :puffs), sprouts(:bell).beside([1], :puffs))
  contested = Situation { center: :bare, puffs: 1 }
  expect Theory { cards: [fern, bell] }.outcome(contested) == :fern
  expect Theory { cards: [bell, fern] }.outcome(contested) == :bell
}

test "the editor offers every change once, so any law can be written" {
  expect all_changes.size == 12 and Set.of(all_changes).size == 12
}
