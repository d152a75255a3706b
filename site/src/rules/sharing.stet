// What it takes for a player's name and cards to become a burn that others can play.
import unicode
import ./burns { Burn }
import ./cards { Card, Condition, Theory, most_conditions }
import ./judge
import ./link
import ./situation { Count, Situation }

const longest_name = 40
const most_laws = 8

// These are in the order that they're checked.
pub table Flaw | message: Str {
  name         | "Name your burn, in 40 characters at most"
  law_count    | "A burn has 1 to 8 laws"
  unfinished   | "Finish every card"
  needless     | "Every card must make a difference"
}

// Only `share` makes one, and nothing changes it. Two are the same burn just when they're equal.
pub type SharedBurn { pub readonly name: Text, pub readonly laws: Theory }
  claim 1 <= @name.char_count() <= 40 and 1 <= @laws.cards.size <= 8
  claim every law in @laws.cards { is_finished(law) }
  // The same burn is never written in two ways.
  claim unicode.trim(@name) == @name
  claim every law in @laws.cards {
    every it in law.conditions { is_in_order(it.counts) }
  }
  // Nobody is sent looking for a law, or pays for a clue to one, that does nothing.
  claim every i in 0..@laws.cards.size { judge.is_needed(@laws, i) }

// A burn is saved as its code, so damage can drop it but can't change its laws.
pub SharedBurn is StandIn {
  fn stand_in(self) -> Text { link.code_for(self) }

  fn from_stand_in(take code: Text) -> SharedBurn? { link.burn_in(code) }
}

pub fn SharedBurn.burn(self) -> Burn {
  Burn { name: @name, story: "Somebody made this burn.", laws: @laws }
}

// The editor keeps a card to between one and three conditions, but a save or a link may not.
pub fn is_finished(card: Card) -> Bool {
  spec has_counts = every it in card.conditions { it.counts.size > 0 }
  claim result == (has_counts and 1 <= card.conditions.size <= 3)

  card.has_all_counts() and 1 <= card.conditions.size <= most_conditions
}

pub fn share(typed_name: Str, written: Theory) -> SharedBurn fails Flaw {
  // The first check that fails is the one that's told, and a draft that passes them all is shared.
  spec is_named = 1 <= unicode.trim(typed_name).char_count() <= 40
  spec is_counted = is_named and 1 <= written.cards.size <= 8
  spec is_written = is_counted and every card in written.cards { is_finished(card) }
  spec is_honest = is_written and every i in 0..written.cards.size { judge.is_needed(written, i) }
  claim succeeds == is_honest
  claim if fails :name { not is_named }
  claim if fails :law_count { is_named and not is_counted }
  claim if fails :unfinished { is_counted and not is_written }
  claim if fails :needless { is_written }

  // The burn has the draft's name, and its cards in their order.
  claim if succeeds {
    result.name == unicode.trim(typed_name) and result.laws.cards == written.cards.map(tidied)
  }

  name = unicode.trim(typed_name)
  laws = Theory { cards: written.cards.map(tidied) }
  if not (1 <= name.char_count() <= longest_name) { fail Flaw.name }
  if not (1 <= laws.cards.size <= most_laws) { fail Flaw.law_count }
  if not laws.cards.all(is_finished) { fail Flaw.unfinished }
  for position in 0..laws.cards.size {
    proof tidying_keeps_need(written, laws, position)
    if not judge.is_needed(laws, position) { fail Flaw.needless }
  }

  SharedBurn { name, laws }
}

// The order that a card's counts were pressed in is no part of the card.
fn tidied(card: Card) -> Card {
  claim result.change == card.change and result.conditions.size == card.conditions.size
  claim every i, was in card.conditions {
    result.conditions[i].counted == was.counted and every count: Count {
      result.conditions[i].counts.has(count) == was.counts.has(count)
    }
  }

  claim every it: Situation { result.fits(it) == card.fits(it) }
  claim is_finished(result) == is_finished(card)
  claim every it in result.conditions { is_in_order(it.counts) }

  conditions = card.conditions.map(it => Condition { ..it, counts: in_order(it.counts) })
  Card { ..card, conditions }
}

proof fn tidying_keeps_need(written: Theory, laws: Theory, position: Size) {
  require laws.cards == written.cards.map(tidied) and position < laws.cards.size
  claim judge.is_needed(laws, position) == judge.is_needed(written, position)

  spec written_rest = Theory { cards: written.cards.without(position) }
  spec rest = Theory { cards: laws.cards.without(position) }
  tidying_keeps_effect(written, laws)
  tidying_keeps_effect(written_rest, rest)
}

proof fn tidying_keeps_effect(written: Theory, laws: Theory) {
  require laws.cards.size == written.cards.size
  require every i, card in written.cards { laws.cards[i] == tidied(card) }
  claim every it: Situation { laws.outcome(it) == written.outcome(it) }
}

fn in_order(counts: [Count]) -> List<Count> {
  claim every count: Count { result.has(count) == counts.has(count) }
  claim is_in_order(result)

  situation.all_counts.filter(count => counts.has(count))
}

pub spec fn is_in_order(counts: [Count]) -> Bool {
  every i in 0..counts.size {
    every j in 0..i { counts[j] < counts[i] }
  }
}

// The same counts can be put in order in just one way.
pub proof fn one_order(some_counts: [Count], others: [Count]) {
  require is_in_order(some_counts) and is_in_order(others)
  require every count: Count { some_counts.has(count) == others.has(count) }
  claim some_counts == others

  if some_counts.size > 0 { prove others.has(some_counts[0]) }
  if others.size > 0 {
    prove some_counts.has(others[0])
    one_order(some_counts[1..], others[1..])
  }
}

proof fn tidy_already(card: Card) {
  require every it in card.conditions { is_in_order(it.counts) }
  claim tidied(card) == card

  prove every i in 0..card.conditions.size {
    tidied(card).conditions[i].counts == card.conditions[i].counts
  } by {
    one_order(tidied(card).conditions[i].counts, card.conditions[i].counts)
  }
}

pub proof fn a_burn_can_be_shared_again(burn: SharedBurn) {
  claim share(burn.name, burn.laws) returns again and again == burn

  prove every law in burn.laws.cards { tidied(law) == law } by { tidy_already(law) }
}
