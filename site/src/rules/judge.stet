// Judges a theory by what it does, and never by how it's worded.
import ./cards { Theory }
import ./ground { Ground, Spot }
import ./situation { Cell, Situation, all_situations }

// Every situation that the theory gets wrong.
pub fn mistakes(theory: Theory, truth: Theory) -> List<Situation> {
  claim every it: Situation { result.has(it) == (theory.outcome(it) != truth.outcome(it)) }

  all_situations().filter(it => theory.outcome(it) != truth.outcome(it))
}

// The mistake with the fewest plants around it, which is the easiest to learn from.
pub fn simplest_mistake(theory: Theory, truth: Theory) -> Situation? {
  claim (result is none) == every it: Situation { theory.outcome(it) == truth.outcome(it) }
  claim if result is some(shown) { theory.outcome(shown) != truth.outcome(shown) }
  claim if result is some(shown) {
    every it: Situation {
      it.crowd() >= shown.crowd() or theory.outcome(it) == truth.outcome(it)
    }
  }

  mistakes(theory, truth).min_by(it => it.crowd())
}

pub fn is_right(theory: Theory, truth: Theory) -> Bool { simplest_mistake(theory, truth) is none }

// Whether two theories do the same in every situation.
pub fn act_alike(one: Theory, other: Theory) -> Bool {
  claim result == every it: Situation { one.outcome(it) == other.outcome(it) }

  all_situations().all(it => one.outcome(it) == other.outcome(it))
}

pub const patch_center = Spot { column: 1, row: 1 }

// A cell and its six neighbors, planted to make this situation.
pub fn patch_for(wanted: Situation) -> Ground {
  claim result.has(patch_center) and result.situation_at(patch_center) == wanted

  Ground {
    rows: [
      [:bare, neighbor(wanted, 0), neighbor(wanted, 1)],
      [neighbor(wanted, 5), wanted.center, neighbor(wanted, 2)],
      [:bare, neighbor(wanted, 4), neighbor(wanted, 3)],
    ],
  }
}

// Plants of a kind stand together around the ring, so that they're easy to count.
fn neighbor(wanted: Situation, position: Int) -> Cell {
  if position < wanted.ferns { return :fern }
  if position < wanted.ferns + wanted.bells { return :bell }
  if position < wanted.crowd() { :puff } else { :bare }
}

// A player who is told that they're right never sees the truth grow differently, on any ground.
pub proof fn right_theories_grow_alike(theory: Theory, truth: Theory, sown: Ground, spot: Spot) {
  claim if is_right(theory, truth) {
    sown.next_season(theory).at(spot) == sown.next_season(truth).at(spot)
  }
}

// A player who is told that they're wrong can grow the patch, and see it for themselves.
pub proof fn the_patch_goes_wrong(theory: Theory, truth: Theory) {
  claim if simplest_mistake(theory, truth) is some(shown) {
    patch_for(shown).next_season(theory).at(patch_center)
      != patch_for(shown).next_season(truth).at(patch_center)
  }
}

// Whether the theory would do anything differently without this card.
pub fn is_needed(theory: Theory, position: Size) -> Bool {
  require position < theory.cards.size
  spec rest = Theory { cards: theory.cards.without(position) }
  claim result == any it: Situation { rest.outcome(it) != theory.outcome(it) }

  others = Theory { cards: theory.cards[..position] + theory.cards[position + 1..] }
  not act_alike(others, theory)
}
