import ./judge
import ./wording

test "every law of every charted burn makes a difference" {
  for burn in charted {
    for position in 0..burn.laws.cards.size { expect judge.is_needed(burn.laws, position) }
  }
}

test "par earns three stars, and twice par earns two" {
  expect charted.map(burn => burn.par()) == [5, 6, 6, 6, 7, 9]
  expect [0, 5, 6, 10, 11].map(moves => stars_for(moves, charted[0].par())) == [3, 3, 2, 2, 1]
}

test "every law of a wild burn makes a difference" {
  laws = numbered(each(7..15)).laws
  expect 4 <= laws.cards.size <= 5
  for position in 0..laws.cards.size { expect judge.is_needed(laws, position) }
}

test "wild burns keep their laws, since saved studies rely on them" {
  expect [7, 8, 9].map(number => wording.card(numbered(number).laws.cards[1])) == [
    "Ashfern spreads over a puff beside exactly 3 ferns.",
    "Ashfern spreads over a puff beside at most 1 fern.",
    "Smokepuff spreads over a bell beside exactly 1 puff.",
  ]
}

test "every burn has as many laws as it's said to" {
  set_time_limit(10m)
  number = each(1..=999)
  expect law_count(number) == numbered(number).laws.cards.size
}

// Players' saves have findings, scores and pars that were earned by these laws. If the test below
// fails, put the laws back, and leave the file as it is.
const shipped_laws: [u8] = embed "shipped_laws.txt"

// This doesn't use `wording`, so that a sentence can be reworded without touching the file.
fn shorthand(law: Card) -> Text {
  conditions = law.conditions.map(it => "{it.counted.name}={it.counts.map(n => "{n}").join("")}")
  "{law.change.from.name}>{law.change.to.name} {conditions.join(" ")}"
}

fn line_for(number: BurnNumber) -> Text {
  burn = numbered(number)
  "{number} par {burn.par()}: {burn.laws.cards.map(shorthand).join(", ")}"
}

test "the first hundred burns keep every law, in order, and their par" {
  set_time_limit(2m)
  number = each(1..=100)
  expect line_for(number) == shipped_laws.utf8_lossy().lines()[number - 1]
}
