// Every wild burn's laws are one of these candidates, whichever of them is lively.
test "every law of a candidate makes a difference, and could be written in the editor" (seed: Int) {
  var rng = random.new(seed)
  laws = candidate_laws(edit rng)
  expect 4 <= laws.cards.size <= 5
  for position, law in laws.cards {
    expect judge.is_needed(laws, position)
    expect all_changes.has(law.change) and law.conditions.size == 1
  }
}
