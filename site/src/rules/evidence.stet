// Weighs cards against what the player has seen. This is given findings and never the laws, so it
// can't give away an answer.
import ./cards { Card, Change, Theory }
import ./situation { Cell, Count, Situation, all_situations }

pub data Finding { situation: Situation, outcome: Cell }

// How often something happened, out of the chances that it had.
pub data Tally { happened: Int, chances: Int }

pub fn unexplained(theory: Theory, findings: [Finding]) -> List<Finding> {
  findings.filter(it => theory.outcome(it.situation) != it.outcome)
}

// A new card starts on a change that the theory has missed, and leaves the counting to the player.
pub fn blank_card(theory: Theory, findings: [Finding]) -> Card {
  missed = unexplained(theory, findings).first_where(it => it.outcome != it.situation.center)
  card =
    missed.map(it => cards.spreads_over(it.outcome, it.situation.center)) else cards.sprouts(:fern)
  card.beside([], :ferns)
}

// How often the card's change came about beside `count` of what one condition counts, among the
// findings that meet its other conditions.
pub fn tally_at(card: Card, condition: Size, count: Count, findings: [Finding]) -> Tally {
  var narrowed = copy card
  narrowed.conditions[condition].counts = [count]
  tally(card.change, findings.filter(it => narrowed.fits(it.situation)))
}

fn tally(change: Change, findings: [Finding]) -> Tally {
  Tally { happened: findings.count(it => it.outcome == change.to), chances: findings.size }
}

pub type Standing =
  | missing_count
  | impossible
  | overruled
  | untested
  | supported(Int)
  | contradicted(Int)

pub fn standing(theory: Theory, position: Size, findings: [Finding]) -> Standing {
  // A card is called contradicted just when it decides a finding, and gets it wrong.
  spec gets_one_wrong = any it in findings {
    theory.deciding_card(it.situation) == position and theory.outcome(it.situation) != it.outcome
  }

  claim (result is :contradicted(_)) == gets_one_wrong

  // Nobody is led to throw away a card that does something.
  claim if result is :impossible | :overruled {
    every it: Situation { theory.deciding_card(it) != position }
  }

  card = theory.cards[position]
  if not card.has_all_counts() { return :missing_count }
  fitting = all_situations().filter(it => card.fits(it))
  if fitting.is_empty() { return :impossible }
  if fitting.all(it => theory.deciding_card(it) != position) { return :overruled }

  record = tally(card.change, findings.filter(it => theory.deciding_card(it.situation) == position))
  if record.happened < record.chances { return :contradicted(record.chances - record.happened) }
  if record.chances == 0 { :untested } else { :supported(record.happened) }
}
