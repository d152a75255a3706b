// Invents laws for the burns beyond the charted ones. Saved studies rely on a seed always giving
// the same laws, so a change to anything here, or to how a hillside is sown, would spoil them.
import random { Rng }
import ./cards { Card, Counted, Theory, all_changes, spreads_over }
import ./hillside
import ./judge
import ./situation { Cell, Count, plants }

const most_candidates = 12
const seasons_to_settle = 24

const pioneer_counts: List<List<Count>> = [[1], [2], [1, 2], [2, 3]]

const count_choices: List<List<Count>> = [
  [0],
  [1],
  [2],
  [3],
  [0, 1],
  [1, 2],
  [2, 3],
  [1, 2, 3, 4, 5, 6],
  [2, 3, 4, 5, 6],
  [3, 4, 5, 6],
]

// Most random laws end in ash or in a single plant, so this looks for some that are worth watching.
pub fn invent_laws(seed: Int) -> Theory {
  var rng = random.new(seed)
  for _ in 1..most_candidates {
    laws = candidate_laws(edit rng)
    if is_lively(laws) { return laws }
  }

  candidate_laws(edit rng)
}

// The plants follow one another in a cycle, which keeps a hillside moving. One stray law is added.
fn candidate_laws(edit rng: Rng) -> Theory {
  order = rng.sample(plants, 3)
  last: Cell = if rng.chance(0.5) { :bare } else { order[0] }
  pioneer = cards.sprouts(order[0]).beside(pick(edit rng, pioneer_counts), counting(order[0]))
  var laws: List<Card> = [pioneer]
  for (winner, loser) in [(order[1], order[0]), (order[2], order[1]), (last, order[2])] {
    laws.push(with_condition(edit rng, spreads_over(winner, loser)))
  }

  unused = all_changes.filter(change => laws.all(law => law.change != change))
  stray = with_condition(edit rng, Card { change: pick(edit rng, unused), conditions: [] })
  fuller = Theory { cards: laws + [stray] }
  if judge.is_needed(fuller, laws.size) { fuller } else { Theory { cards: laws } }
}

fn with_condition(edit rng: Rng, card: Card) -> Card {
  counted = if rng.chance(0.5) { counting(card.change.to) } else { pick(edit rng, Counted.all) }
  card.beside(pick(edit rng, count_choices), counted)
}

table counting(cell: Cell) -> Counted {
  :bare => :plants
  :fern => :ferns
  :bell => :bells
  :puff => :puffs
}

fn pick<T: Copy>(edit rng: Rng, choices: [T]) -> T { choices[rng.below(choices.size)] }

// Each plant holds some of the hillside, and it's still changing.
fn is_lively(laws: Theory) -> Bool {
  var hill = hillside.sow(1)
  for _ in 0..seasons_to_settle { hill = hill.next_season(laws) }
  cells = hill.spots().map(spot => hill.at(spot))
  enough = cells.size / 16
  plants.all(plant => cells.count(cell => cell == plant) >= enough)
    and hill.differences(hill.next_season(laws)).size >= enough
}
