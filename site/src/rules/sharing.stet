// What it takes for a player's name and cards to become a burn that others can play.
import unicode
import ./burns { Burn }
import ./cards { Card, Condition, Theory, most_conditions }
import ./judge
import ./link
import ./situation { Count, Situation }

const longest_name = 40
const most_laws = 8

// These are in the order that they're checked.
pub table Flaw | message: Str {
  name         | "Name your burn, in 40 characters at most"
  law_count    | "A burn has 1 to 8 laws"
  unfinished   | "Finish every card"
  needless     | "Every card must make a difference"
}

// Only `share` makes one, and nothing changes it. Two are the same burn just when they're equal.
pub type SharedBurn { pub readonly name: Text, pub readonly laws: Theory }
  claim 1 <= @name.char_count() <= 40 and 1 <= @laws.cards.size <= 8
  claim every law in @laws.cards { is_complete(law) }
  // Nobody is sent looking for a law, or pays for a clue to one, that does nothing.
  claim every i in 0..@laws.cards.size { judge.is_needed(@laws, i) }

// A burn is saved as its code, so damage can drop it but can't change its laws.
pub SharedBurn is StandIn {
  fn stand_in(self) -> Text { link.code_for(self) }

  fn from_stand_in(take code: Text) -> SharedBurn? { link.burn_in(code) }
}

pub fn SharedBurn.burn(self) -> Burn {
  Burn { name: @name, story: "Somebody made this burn.", laws: @laws }
}

// The editor keeps a card to between one and three conditions, but a save or a link may not.
pub fn is_complete(card: Card) -> Bool {
  card.is_finished() and 1 <= card.conditions.size <= most_conditions
}

pub fn share(typed_name: Str, written: Theory) -> SharedBurn fails Flaw {
  name = unicode.trim(typed_name)
  laws = Theory { cards: written.cards.map(tidied) }
  if not (1 <= name.char_count() <= longest_name) { fail Flaw.name }
  if not (1 <= laws.cards.size <= most_laws) { fail Flaw.law_count }
  if not laws.cards.all(is_complete) { fail Flaw.unfinished }
  for position in 0..laws.cards.size {
    if not judge.is_needed(laws, position) { fail Flaw.needless }
  }

  SharedBurn { name, laws }
}

// The order that a card's counts were pressed in is no part of the card.
fn tidied(card: Card) -> Card {
  conditions = card.conditions.map(it => Condition { ..it, counts: in_order(it.counts) })
  Card { ..card, conditions }
}

fn in_order(counts: [Count]) -> List<Count> {
  situation.all_counts.filter(count => counts.has(count))
}
