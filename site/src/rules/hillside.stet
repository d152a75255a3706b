// Two hillsides that are sown alike. One grows by the player's theory, and the other by the truth.
import random
import ./cards { Theory }
import ./ground { Ground, Spot }
import ./judge
import ./situation { Situation, plants }

pub const hill_columns = 44
pub const hill_rows = 30

const islands_across = 4
const islands_down = 2
const seeds_per_island = 36
const island_reach = 3

pub const patch_spot = Spot { column: 21, row: 15 }

spec fn is_whole_hill(hill: Ground) -> Bool {
  every spot: Spot {
    hill.has(spot) == (0 <= spot.column < hill_columns and 0 <= spot.row < hill_rows)
  }
}

pub type Hillsides {
  theory: Theory,
  truth: Theory,
  pub readonly season: Int,
  pub readonly by_theory: Ground,
  pub readonly by_truth: Ground,
}
  // A theory that's right everywhere keeps step with the truth, however many seasons pass.
  claim if (every it: Situation { @theory.outcome(it) == @truth.outcome(it) }) {
    @by_theory == @by_truth
  }

// A wrong theory's patch is sown too, or a rare mistake might never show.
pub fn Hillsides.new(theory: Theory, truth: Theory, seed: Int) -> Hillsides {
  claim result.season == 0 and result.by_theory == result.by_truth
  claim result.theory == theory and result.truth == truth
  claim is_whole_hill(result.by_truth)
  claim if judge.simplest_mistake(theory, truth) is some(shown) {
    result.by_truth.situation_at(patch_spot) == shown
  }

  // A player who is told that they're wrong never watches the first season come out the same.
  claim judge.is_right(theory, truth)
    or result.by_theory.next_season(theory).at(patch_spot)
      != result.by_truth.next_season(truth).at(patch_spot)

  var sown = sow(seed)
  if judge.simplest_mistake(theory, truth) is some(mistake) { sow_patch(edit sown, mistake) }
  Hillsides { theory, truth, season: 0, by_theory: sown, by_truth: sown }
}

pub fn Hillsides.advance(edit self) {
  claim @theory == old @theory and @truth == old @truth and @season == old @season + 1
  claim @by_theory == old @by_theory.next_season(@theory)
  claim @by_truth == old @by_truth.next_season(@truth)

  @by_theory = @by_theory.next_season(@theory)
  @by_truth = @by_truth.next_season(@truth)
  @season += 1
}

// Seed outlives a fire in a few islands, which are spread so that no part of the hill is far from
// one.
pub fn sow(seed: Int) -> Ground {
  claim is_whole_hill(result)

  var rng = random.new(seed), hill = Ground.bare(hill_columns, hill_rows)
  for island in 0..islands_across * islands_down {
    column = (island % islands_across * hill_columns + rng.below(hill_columns)) / islands_across
    row = (island / islands_across * hill_rows + rng.below(hill_rows)) / islands_down
    for _ in 0..seeds_per_island {
      spot = Spot {
        column: column + rng.between(-island_reach, island_reach),
        row: row + rng.between(-island_reach, island_reach),
      }

      if hill.has(spot) { hill.plant(spot, plants[rng.below(plants.size)]) }
    }
  }

  hill
}

fn sow_patch(edit hill: Ground, mistake: Situation) {
  proved require is_whole_hill(hill)
  claim is_whole_hill(hill) and hill.situation_at(patch_spot) == mistake

  patch = judge.patch_for(mistake)
  hill.plant(patch_spot, mistake.center)
  for i, spot in judge.patch_center.neighbors() {
    invariant is_whole_hill(hill) and hill.at(patch_spot) == mistake.center
    invariant every j in 0..i {
      hill.at(patch_spot.neighbors()[j]) == patch.at(judge.patch_center.neighbors()[j])
    }

    hill.plant(patch_spot.neighbors()[i], patch.at(spot))
  }
}
