import ./judge

test "every law of every charted burn makes a difference" {
  for burn in charted {
    for position in 0..burn.laws.cards.size { expect judge.is_needed(burn.laws, position) }
  }
}

test "par earns three stars, and twice par earns two" {
  expect charted.map(burn => burn.par()) == [5, 6, 6, 6, 7, 9]
  expect [0, 5, 6, 10, 11].map(moves => charted[0].stars_for(moves)) == [3, 3, 2, 2, 1]
}
