// The burns that there are to study. This file has the answers in it.
import ./cards { Card, Theory, dies, spreads_over, sprouts }
import ./wild

pub data Burn { name: Text, story: Text, laws: Theory }

// The moves that a careful player needs.
pub fn Burn.par(self) -> Int { @laws.cards.sum(law => law.conditions.size) + 2 }

pub fn stars_for(moves: Int, par: Int) -> Int {
  claim 1 <= result <= 3
  claim (result == 3) == (moves <= par)
  claim if par >= 0 { (result >= 2) == (moves <= 2 * par) }

  if moves <= par { 3 } else if moves <= 2 * par { 2 } else { 1 }
}

pub proof fn fewer_moves_never_lose_a_star(fewer: Size, more: Size, par: Size) {
  claim if fewer <= more { stars_for(fewer, par) >= stars_for(more, par) }
}

pub const last_burn = 999

pub type BurnNumber = Int where 1 <= it <= last_burn

pub fn after(number: BurnNumber) -> BurnNumber? {
  claim (result is none) == (number == 999)
  claim if result is some(next) { next == number + 1 }

  BurnNumber.of(number + 1)
}

pub fn numbered(number: BurnNumber) -> Burn {
  if number <= charted.size { return charted[number - 1] }
  Burn {
    name: name_of(number),
    story: "Nobody has charted this ground.",
    laws: wild.invent_laws(number),
  }
}

// This is much quicker than inventing a wild burn's laws.
pub fn name_of(number: BurnNumber) -> Text {
  if number <= charted.size { charted[number - 1].name } else { "Wild Burn {number}" }
}

// So is this, which is asked of every burn in a save each time that it's read.
pub fn law_count(number: BurnNumber) -> Size {
  if number <= charted.size { return charted[number - 1].laws.cards.size }
  if wild_with_four_laws.has(number) { 4 } else { 5 }
}

// In these burns, the stray fifth law that wild.stet tries made no difference, and was left out.
// They were found by inventing every burn's laws, which "every burn has as many laws as it's said
// to", in burns.tests, does again to check this list.
const wild_with_four_laws: List<Int> = [
  16, 38, 76, 78, 146, 158, 223, 254, 268, 273, 275, 282, 290, 303, 310, 325, 336, 343, 348, 371,
  385, 395, 430, 435, 441, 443, 472, 490, 496, 505, 520, 522, 540, 543, 551, 562, 563, 597, 627,
  647, 664, 667, 668, 693, 700, 709, 727, 735, 768, 790, 837, 840, 863, 864, 868, 877, 883, 895,
  898, 910, 924, 955, 978,
]

// Each of these brings in one new idea.
pub const charted: List<Burn> = [
  chart("Cinder Flat", "The ash is still warm, and the ferns are first to stir.", [
    sprouts(:fern).beside([2], :ferns),
    sprouts(:bell).beside([3, 4, 5, 6], :ferns),
    dies(:puff).beside([0], :plants),
  ]),
  chart("Whorl Ridge", "Nothing dies here, but every plant has a rival that spreads over it.", [
    sprouts(:bell).beside([2], :bells),
    spreads_over(:bell, :fern).beside([2, 3, 4, 5, 6], :bells),
    spreads_over(:puff, :bell).beside([2, 3, 4, 5, 6], :puffs),
    spreads_over(:fern, :puff).beside([2, 3, 4, 5, 6], :ferns),
  ]),
  chart("Quarrel Field", "When two plants want the same gap, the order of your cards matters.", [
    sprouts(:puff).beside([2], :puffs),
    sprouts(:bell).beside([2, 3], :bells),
    sprouts(:fern).beside([2], :ferns),
    dies(:bell).beside([2, 3, 4, 5, 6], :ferns),
  ]),
  chart("Ripple Hollow", "Growth comes in waves, and a missing neighbor can be fatal.", [
    sprouts(:bell).beside([1, 2], :bells),
    spreads_over(:puff, :bell).beside([1, 2, 3, 4, 5, 6], :puffs),
    spreads_over(:fern, :puff).beside([1, 2, 3, 4, 5, 6], :ferns),
    dies(:fern).beside([0], :bells),
  ]),
  chart("Motley Bank", "Buried seed comes up far from any of its own kind.", [
    sprouts(:puff).beside([2], :puffs),
    sprouts(:bell).beside([3], :puffs),
    dies(:puff).beside([3, 4, 5, 6], :puffs),
    spreads_over(:fern, :bell).beside([0], :bells),
    dies(:fern).beside([0], :puffs),
  ]),
  chart("The Old Scar", "One law here counts two kinds of neighbor at once.", [
    sprouts(:fern).beside([2, 3], :ferns),
    sprouts(:puff).beside([1], :bells).beside([0], :ferns),
    spreads_over(:bell, :fern).beside([2, 3], :bells),
    dies(:bell).beside([0, 1], :ferns),
    dies(:puff).beside([3, 4, 5, 6], :puffs),
    spreads_over(:fern, :puff).beside([2, 3, 4, 5, 6], :ferns),
  ]),
]

fn chart(name: Str, story: Str, laws: [Card]) -> Burn {
  Burn { name, story, laws: Theory { cards: laws } }
}
