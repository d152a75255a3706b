import ./cards { dies, sprouts }

const findings: List<Finding> = [
  Finding { situation: Situation { center: :bare, ferns: 1 }, outcome: :bare },
  Finding { situation: Situation { center: :bare, ferns: 2 }, outcome: :fern },
  Finding { situation: Situation { center: :bare, ferns: 2, puffs: 1 }, outcome: :fern },
  Finding { situation: Situation { center: :bare, ferns: 2, bells: 1 }, outcome: :bell },
  Finding { situation: Situation { center: :fern, ferns: 2 }, outcome: :fern },
]

const two_ferns = sprouts(:fern).beside([2], :ferns)

test "a tally counts the cells that could have changed, under the other conditions" {
  expect tally_at(two_ferns, 0, 1, findings) == Tally { happened: 0, chances: 1 }
  expect tally_at(two_ferns, 0, 2, findings) == Tally { happened: 2, chances: 3 }
  expect tally_at(two_ferns.beside([0], :bells), 0, 2, findings)
    == Tally { happened: 2, chances: 2 }
}

test "a card answers only for the findings that it decides" {
  expect standing(Theory { cards: [two_ferns] }, 0, findings) == :contradicted(1)
  theory = Theory {
    cards: [
      sprouts(:bell).beside([1], :bells),
      two_ferns,
      sprouts(:puff).beside([2], :ferns),
      dies(:puff).beside([0], :plants),
      dies(:bell).beside([0], :plants).beside([1], :ferns),
      dies(:fern).beside([], :ferns),
    ],
  }

  expect List.filled_by(6, i => standing(theory, i, findings))
    == [:supported(1), :supported(2), :overruled, :untested, :impossible, :missing_count]
  expect unexplained(theory, findings).is_empty()
}
