import ./judge
import ./wording

test "every law of every charted burn makes a difference" {
  for burn in charted {
    for position in 0..burn.laws.cards.size { expect judge.is_needed(burn.laws, position) }
  }
}

test "par earns three stars, and twice par earns two" {
  expect charted.map(burn => burn.par()) == [5, 6, 6, 6, 7, 9]
  expect [0, 5, 6, 10, 11].map(moves => stars_for(moves, charted[0].par())) == [3, 3, 2, 2, 1]
}

test "every law of a wild burn makes a difference" {
  laws = numbered(each(7..15)).laws
  expect 4 <= laws.cards.size <= 5
  for position in 0..laws.cards.size { expect judge.is_needed(laws, position) }
}

test "wild burns keep their laws, since saved studies rely on them" {
  expect [7, 8, 9].map(number => wording.card(numbered(number).laws.cards[1])) == [
    "Ashfern spreads over a puff beside exactly 3 ferns.",
    "Ashfern spreads over a puff beside at most 1 fern.",
    "Smokepuff spreads over a bell beside exactly 1 puff.",
  ]
}
