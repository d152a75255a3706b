import ./cards { dies, sprouts }

test "odd and even rows have different diagonal neighbors" {
  ground = sketch([
    "p f b",
    " . . f",
    "p b b",
    " f . p",
  ])
  expect ground.situation_at(Spot { column: 1, row: 1 })
    == Situation { center: :bare, ferns: 2, bells: 3 }
  expect ground.situation_at(Spot { column: 1, row: 2 })
    == Situation { center: :bell, ferns: 1, bells: 1, puffs: 1 }
}

test "the ground doesn't wrap around at its edges" {
  ground = sketch([". . f", " . . f", "f f f"])
  expect ground.situation_at(Spot { column: 0, row: 0 }) == Situation { center: :bare }
}

test "a new shoot isn't counted until the next season, and a dying plant still is" {
  theory = Theory { cards: [sprouts(:fern).beside([1], :ferns), dies(:fern)] }
  expect sketch([". . f . ."]).next_season(theory) == sketch([". f . f ."])
}

test "ground with no cells stays that way" {
  expect Ground.bare(0, 0).next_season(Theory { cards: [sprouts(:fern)] }).spots().is_empty()
}
