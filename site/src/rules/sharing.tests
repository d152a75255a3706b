import ./cards { sprouts }
import ./examples { card_a, card_b, card_d, card_f, card_g, card_p, shared, two_step }

fn flaw_in(name: Str, laws: [Card]) -> Flaw? {
  _ = share(name, Theory { cards: laws }) catch flaw { return flaw }
  none
}

test "a name has 1 to 40 characters in any language, once the spaces at its ends are dropped" {
  (letter, space) = (each("W", "ż", "火", "🌱"), each(" ", "\u{a0}", "\u{3000}"))
  for name in ["", space.repeat(3), letter.repeat(41)] { expect flaw_in(name, [card_f]) == :name }
  for name in [letter, letter.repeat(40), "{letter}{space}{space}{letter}"] {
    expect shared("{space}{name}{space}", [card_f]).name == name
  }
}

test "a burn has 1 to 8 laws" {
  eight = situation.all_counts.map(count => sprouts(:fern).beside([count], :ferns)) + [card_d]
  expect shared("Eight", eight).burn().par() == 10
  expect flaw_in("None", []) == :law_count
  expect flaw_in("Nine", eight + [card_p]) == :law_count
}

test "a card is finished once it has one to three conditions, each with a count" {
  three = card_a.beside([0], :puffs)
  expect flaw_in("Three", [three]) is none
  for card in [sprouts(:fern), card_f.beside([], :bells), three.beside([1], :plants)] {
    expect flaw_in("Unfinished", [card]) == :unfinished
  }
}

test "every card must make a difference" {
  impossible = sprouts(:bell).beside([4], :ferns).beside([3], :bells)
  laws: List<Card> =
    each([card_f, card_g], [card_f, card_f], [card_f, card_b, card_g], [card_f, impossible])
  expect flaw_in("Idle", laws) == :needless
  expect flaw_in("Busy", [card_b, card_g]) is none
}

test "the first flaw is the one that's told" {
  blank = sprouts(:fern).beside([], :ferns)
  expect flaw_in("", List.filled(9, blank)) == :name
  expect flaw_in("Ash", List.filled(9, blank)) == :law_count
  expect flaw_in("Ash", [card_f, card_f, blank]) == :unfinished
}

test "a burn is its name and its cards in their order, however their counts were pressed" {
  expect shared("Ash", [sprouts(:fern).beside([3, 2, 3], :ferns)]) == shared("Ash", [card_g])
  expect shared("Two Step", [card_d, card_a, card_f]) != two_step()
  expect shared("Two step", [card_f, card_a, card_d]) != two_step()
  expect two_step().laws.cards == [card_f, card_a, card_d] and two_step().burn().par() == 6
}
