import ./cards { sprouts }
import ./examples {
  bell_sprouts, eager_fern_sprouts, fern_dies, fern_sprouts, puff_dies, puff_sprouts, shared,
  two_step,
}

fn flaw_in(name: Str, laws: [Card]) -> Flaw? {
  _ = share(name, Theory { cards: laws }) catch flaw { return flaw }
  none
}

test "a name has 1 to 40 characters in any language, once the spaces at its ends are dropped" {
  (letter, space) = (each("W", "ż", "火", "🌱"), each(" ", "\u{a0}", "\u{3000}"))
  for name in ["", space.repeat(3), letter.repeat(41)] {
    expect flaw_in(name, [fern_sprouts]) == :name
  }

  for name in [letter, letter.repeat(40), "{letter}{space}{space}{letter}"] {
    expect shared("{space}{name}{space}", [fern_sprouts]).name == name
  }
}

test "a burn has 1 to 8 laws" {
  eight = situation.all_counts.map(count => sprouts(:fern).beside([count], :ferns)) + [fern_dies]
  expect shared("Eight", eight).burn().par() == 10
  expect flaw_in("None", []) == :law_count
  expect flaw_in("Nine", eight + [puff_dies]) == :law_count
}

test "a card is finished once it has one to three conditions, each with a count" {
  three = puff_sprouts.beside([0], :puffs)
  expect flaw_in("Three", [three]) is none
  for card in [sprouts(:fern), fern_sprouts.beside([], :bells), three.beside([1], :plants)] {
    expect flaw_in("Unfinished", [card]) == :unfinished
  }
}

test "every card must make a difference" {
  impossible = sprouts(:bell).beside([4], :ferns).beside([3], :bells)
  laws: List<Card> = each(
    [fern_sprouts, eager_fern_sprouts],
    [fern_sprouts, fern_sprouts],
    [fern_sprouts, bell_sprouts, eager_fern_sprouts],
    [fern_sprouts, impossible],
  )
  expect flaw_in("Idle", laws) == :needless
  expect flaw_in("Busy", [bell_sprouts, eager_fern_sprouts]) is none
}

test "the first flaw is the one that's told" {
  blank = sprouts(:fern).beside([], :ferns)
  expect flaw_in("", List.filled(9, blank)) == :name
  expect flaw_in("Ash", List.filled(9, blank)) == :law_count
  expect flaw_in("Ash", [fern_sprouts, fern_sprouts, blank]) == :unfinished
}

test "a burn is its name and its cards in their order, however their counts were pressed" {
  expect shared("Ash", [sprouts(:fern).beside([3, 2, 3], :ferns)])
    == shared("Ash", [eager_fern_sprouts])
  expect shared("Two Step", [fern_dies, puff_sprouts, fern_sprouts]) != two_step()
  expect shared("Two step", [fern_sprouts, puff_sprouts, fern_dies]) != two_step()
  expect two_step().laws.cards == [fern_sprouts, puff_sprouts, fern_dies]
    and two_step().burn().par() == 6
}
