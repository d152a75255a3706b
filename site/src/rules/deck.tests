import ./cards { dies, sprouts }

test "a discarded card comes back once, and never takes a newer card's place" {
  var deck = Deck {}
  deck.add(sprouts(:fern))
  deck.add(dies(:bell))
  kept = deck.entries[1]
  for id in [2, 1] { deck.discard(id) }
  deck.rewrite(kept.id, dies(:fern))
  deck.add(dies(:puff))
  for _ in 0..2 { deck.restore(Discard { entry: kept, above: [1, 3] }) }
  expect deck.theory().cards == [dies(:puff), dies(:bell)]
}

test "a card that's put back in a fresh deck doesn't share its id with a later one" {
  var deck = Deck {}
  deck.restore(Discard { entry: Entry { id: 1, card: dies(:fern) }, above: [] })
  deck.add(dies(:puff))
  expect deck.entries.map(entry => entry.id) == [1, 2]
}

test "a saved deck that has lost its next id still gives a new card its own" {
  var deck = Deck { entries: [Entry { id: 1, card: dies(:fern) }] }
  deck.add(dies(:puff))
  deck.discard(deck.entries[1].id)
  expect deck.theory().cards == [dies(:fern)]
}

type Step = write | raise(u8) | discard(u8) | undo(u8) | start_over

// In this model a discarded card never leaves its place, and is only turned face down.
data Place { card: Card, is_face_up: Bool = true }

test "discards can be undone in any order, and each card comes back to its place" (
  steps: List<Step>,
) {
  var deck = Deck {}, pile = Pile {}, places = List<Place>(), waiting = List<Discard>()
  for number, step in List.filled(4, Step.write) + steps {
    match step {
      :write => {
        card = sprouts(:fern).beside(List.filled(number, 0), :ferns)
        deck.add(card)
        places.push(Place { card })
      }
      // A face-down card has no one right place among cards that have since been reordered.
      :raise(pick) => if waiting.is_empty() and not places.is_empty() {
        at = Int(pick) % places.size
        deck.entries.swap(0, at)
        places.swap(0, at)
      }
      :discard(pick) => if not deck.entries.is_empty() {
        entry = deck.entries[Int(pick) % deck.entries.size]
        waiting.push(pile.add(deck, entry.id) else panic("the card is in the deck"))
        deck.discard(entry.id)
        for edit it in places {
          if it.card == entry.card { it.is_face_up = false }
        }
      }
      :undo(pick) => if not waiting.is_empty() {
        wanted = waiting.remove(Int(pick) % waiting.size)
        deck.restore(wanted)
        for edit it in places {
          if it.card == wanted.entry.card { it.is_face_up = true }
        }
      }
      :start_over => {
        deck.clear()
        places.retain(it => not it.is_face_up)
      }
    }

    expect deck.theory().cards == places.filter(it => it.is_face_up).map(it => it.card)
  }
}
