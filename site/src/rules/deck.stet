// The player's cards. Each has an id, so that an edit finds its card even after a reordering.
import json { Json }
import ./cards { Card, Theory }
import ./remains { Remains }

pub data Entry { key id: Int, card: Card }
pub data Deck { entries: List<Entry> = [], next_id: Int = 1 }

pub Entry is Json
pub Deck is Json

// No two cards share an id, and there are plenty left to hand out. Only damage makes this false.
pub fn Deck.has_sound_ids(self) -> Bool {
  ids = @entries.map(entry => entry.id)
  Set.of(ids).size == ids.size and ids.all(id => id < @next_id) and Size.of(@next_id) is not none
}

pub fn Deck.salvage(saved: Remains) -> Deck {
  found = Deck {
    entries: saved.field("entries").sound_items<Entry>(),
    next_id: saved.field("next_id").if_sound<Int>() else 1,
  }

  if found.has_sound_ids() { return found }
  var renumbered = Deck {}
  for entry in found.entries { renumbered.add(entry.card) }
  renumbered
}

pub fn Deck.theory(self) -> Theory { Theory { cards: @entries.map(entry => entry.card) } }

pub fn Deck.add(edit self, card: Card) {
  claim @entries.size == old @entries.size + 1 and @entries[..old @entries.size] == old @entries
  claim @entries[old @entries.size].card == card

  // Two cards with one id would be edited as one, and discarded together.
  claim every other in old @entries { other.id != @entries[old @entries.size].id }

  // Nor is it given the id of a card that has gone, and may come back.
  claim old @next_id <= @entries[old @entries.size].id < @next_id

  // A damaged save may have lost its `next_id`.
  id = max(@next_id, (@entries.map(entry => entry.id).max() else 0) + 1)
  @entries.push(Entry { id, card })
  @next_id = id + 1
}

pub fn Deck.position_of(self, id: Int) -> Size? { @entries.find_where(entry => entry.id == id) }

pub fn Deck.rewrite(edit self, id: Int, card: Card) {
  claim @entries.size == old @entries.size and @next_id == old @next_id
  claim every i, was in old @entries {
    @entries[i] == was or (was.id == id and @entries[i] == Entry { id, card })
  }

  claim @entries.has(Entry { id, card }) == old @entries.any(entry => entry.id == id)

  if @position_of(id) is some(position) { @entries[position].card = card }
}

pub fn Deck.discard(edit self, id: Int) {
  claim @entries == old @entries.filter(entry => entry.id != id)
  claim @next_id == old @next_id

  @entries.retain(entry => entry.id != id)
}

// The ids aren't used again, since a discarded card may still come back with its own.
pub fn Deck.clear(edit self) {
  claim @entries.is_empty() and @next_id == old @next_id

  @entries.clear()
}

// A discarded card, with the ids of those that were above it. A position wouldn't do, since other
// cards may come and go before this one is wanted back.
pub data Discard { entry: Entry, above: List<Int> }

// Just under the lowest card that it used to be under.
fn Deck.place_for(self, discard: Discard) -> Size {
  @entries.find_last_where(entry => discard.above.has(entry.id)).map(at => at + 1) else 0
}

pub fn Deck.restore(edit self, discard: Discard) {
  // The card comes back once, and the others stay as they were.
  claim if old @entries.any(it => it.id == discard.entry.id) {
    @entries == old @entries
  } else {
    any at in 0..=old @entries.size {
      @entries == (old @entries)[..at] + [discard.entry] + (old @entries)[at..]
    }
  }

  claim @next_id >= old @next_id and @next_id > discard.entry.id

  if @position_of(discard.entry.id) is none { @entries.insert(@place_for(discard), discard.entry) }
  @next_id = max(@next_id, discard.entry.id + 1)
}

// The cards that have been discarded from one deck. They keep their order among themselves too.
pub data Pile { discards: List<Discard> = [] }

// Notes the place of a card that's about to be discarded.
pub fn Pile.add(edit self, deck: Deck, id: Int) -> Discard? {
  position = try deck.position_of(id)
  @discards.retain(it => deck.position_of(it.entry.id) is none)
  var above = deck.entries[..position].map(entry => entry.id)
  for gone in @discards {
    if deck.place_for(gone) <= position { above.push(gone.entry.id) }
  }

  discard = Discard { entry: deck.entries[position], above }
  @discards.push(discard)
  discard
}
