import ./cards { dies, sprouts }

test "a discarded card comes back once, and never takes a newer card's place" {
  var deck = Deck {}
  deck.add(sprouts(:fern))
  deck.add(dies(:bell))
  kept = deck.entries[1]
  for id in [2, 1] { deck.discard(id) }
  deck.rewrite(kept.id, dies(:fern))
  deck.add(dies(:puff))
  for _ in 0..2 { deck.restore(kept, 5) }
  expect deck.theory().cards == [dies(:puff), dies(:bell)]
}

test "a card that's put back in a fresh deck doesn't share its id with a later one" {
  var deck = Deck {}
  deck.restore(Entry { id: 1, card: dies(:fern) }, 0)
  deck.add(dies(:puff))
  expect deck.entries.map(entry => entry.id) == [1, 2]
}

test "a saved deck that has lost its next id still gives a new card its own" {
  var deck = Deck { entries: [Entry { id: 1, card: dies(:fern) }] }
  deck.add(dies(:puff))
  deck.discard(deck.entries[1].id)
  expect deck.theory().cards == [dies(:fern)]
}
