// The player's cards. Each has an id, so that an edit finds its card even after a reordering.
import json { Json }
import ./cards { Card, Theory }
import ./remains { Remains }

pub data Entry { key id: Int, card: Card }
pub data Deck { entries: List<Entry> = [], next_id: Int = 1 }

pub Entry is Json
pub Deck is Json

pub fn Deck.salvage(saved: Remains) -> Deck {
  var deck = Deck { next_id: saved.field("next_id").if_sound<Int>() else 1 }
  for entry in saved.field("entries").sound_items<Entry>() {
    deck.restore(entry, deck.entries.size)
  }

  deck
}

pub fn Deck.theory(self) -> Theory { Theory { cards: @entries.map(entry => entry.card) } }

pub fn Deck.add(edit self, card: Card) {
  claim @entries.size == old @entries.size + 1 and @entries[..old @entries.size] == old @entries
  claim @entries[old @entries.size].card == card

  // Two cards with one id would be edited as one, and discarded together.
  claim every other in old @entries { other.id != @entries[old @entries.size].id }

  // A damaged save may have lost its `next_id`.
  id = max(@next_id, (@entries.map(entry => entry.id).max() else 0) + 1)
  @entries.push(Entry { id, card })
  @next_id = id + 1
}

pub fn Deck.position_of(self, id: Int) -> Size? { @entries.find_where(entry => entry.id == id) }

pub fn Deck.rewrite(edit self, id: Int, card: Card) {
  claim @entries.size == old @entries.size
  claim every i, was in old @entries {
    @entries[i] == was or (was.id == id and @entries[i] == Entry { id, card })
  }

  claim @entries.has(Entry { id, card }) == old @entries.any(entry => entry.id == id)

  if @position_of(id) is some(position) { @entries[position].card = card }
}

pub fn Deck.discard(edit self, id: Int) {
  claim @entries == old @entries.filter(entry => entry.id != id)

  @entries.retain(entry => entry.id != id)
}

// Puts a discarded card back. The deck may have shrunk since, or been started over.
pub fn Deck.restore(edit self, entry: Entry, position: Size) {
  if @position_of(entry.id) is none { @entries.insert(min(position, @entries.size), entry) }
  @next_id = max(@next_id, entry.id + 1)
}
