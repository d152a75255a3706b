// Rule cards. The secret laws and the player's theories are both written with them, so every law
// can be matched.
import json { Json }
import ./situation { Cell, Count, Situation }

// The neighbors that a condition counts.
pub table Counted | singular: Str {
  ferns           | "fern"
  bells           | "bell"
  puffs           | "puff"
  plants          | "plant"
}

// Whether a neighbor of this kind adds to the count.
pub spec fn includes(counted: Counted, kind: Cell) -> Bool {
  match counted {
    :ferns => kind == :fern
    :bells => kind == :bell
    :puffs => kind == :puff
    :plants => kind != :bare
  }
}

pub fn Counted.around(self, situation: Situation) -> Count {
  claim result == Cell.all.sum(kind => if includes(self, kind) { situation.count(kind) } else { 0 })

  match self {
    :ferns => situation.ferns
    :bells => situation.bells
    :puffs => situation.puffs
    :plants => situation.crowd()
  }
}

// This holds when the number of counted neighbors is any one of `counts`.
pub data Condition { counted: Counted, counts: List<Count> }

pub fn Condition.holds(self, situation: Situation) -> Bool {
  claim result == any count in @counts { count == @counted.around(situation) }

  @counts.has(@counted.around(situation))
}

// A plant sprouts on bare ground, dies back to it, or spreads over another plant.
pub data Change { from: Cell, to: Cell } where from != to

// The plant that a card is about.
pub fn Change.subject(self) -> Cell {
  if @to == :bare { @from } else { @to }
}

pub const all_changes: List<Change> = situation.plants.flat_map(changes_of)

fn changes_of(plant: Cell) -> List<Change> {
  gains = Cell.all.filter(from => from != plant).map(from => Change { from, to: plant })
  gains + [Change { from: plant, to: :bare }]
}

// Three counts are enough to single out any situation.
pub const most_conditions = 3

pub data Card { change: Change, conditions: List<Condition> }

pub fn Card.fits(self, situation: Situation) -> Bool {
  spec meets_all = every condition in @conditions { condition.holds(situation) }
  claim result == (situation.center == @change.from and meets_all)

  @change.from == situation.center and @conditions.all(condition => condition.holds(situation))
}

// Whether every condition has a count. A shared burn's laws need more, in `sharing.is_finished`.
pub fn Card.has_all_counts(self) -> Bool { @conditions.all(it => not it.counts.is_empty()) }

pub data Theory { cards: List<Card> = [] }

// A half-written theory would only waste a move.
pub fn Theory.can_be_submitted(self) -> Bool {
  spec has_blank = any card in @cards {
    any it in card.conditions { it.counts.size == 0 }
  }

  claim result == (@cards.size > 0 and not has_blank)

  not @cards.is_empty() and @cards.all(card => card.has_all_counts())
}

// The position of the highest card that fits.
pub fn Theory.deciding_card(self, situation: Situation) -> Size? {
  @cards.find_where(card => card.fits(situation))
}

// What the cell holds a season later.
pub fn Theory.outcome(self, situation: Situation) -> Cell {
  // A cell that no card fits waits as it is. Otherwise the highest card that fits decides.
  claim if not @cards.any(card => card.fits(situation)) { result == situation.center }
  claim every i in 0..@cards.size {
    if @cards[i].fits(situation) and every higher in 0..i { not @cards[higher].fits(situation) } {
      result == @cards[i].change.to
    }
  }

  // No plant ever comes or goes unless a card has that very change on it.
  claim result == situation.center or any card in @cards {
    card.change.from == situation.center and card.change.to == result
  }

  position = @deciding_card(situation) else return situation.center
  @cards[position].change.to
}

// These four let a card be written as it's read: `sprouts(:fern).beside([2], :ferns)`.
pub fn sprouts(plant: Cell) -> Card { spreads_over(plant, :bare) }

pub fn dies(plant: Cell) -> Card { spreads_over(:bare, plant) }

pub fn spreads_over(winner: Cell, loser: Cell) -> Card {
  Card { change: Change { from: loser, to: winner }, conditions: [] }
}

pub fn Card.beside(self, counts: [Count], counted: Counted) -> Card {
  Card { change: @change, conditions: @conditions + [Condition { counted, counts }] }
}

pub Counted is Json
pub Condition is Json
pub Change is Json
pub Card is Json
pub Theory is Json
