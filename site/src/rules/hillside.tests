import ./burns { charted }
import ./cards { spreads_over }
import ./situation { Cell }

test "a theory that's wrong in a single situation parts from the truth in the first season" (
  center: Cell,
  ring: [Cell; 6],
  seed: u8,
) {
  mistake = Situation {
    center,
    ferns: ring.count(it => it == :fern),
    bells: ring.count(it => it == :bell),
    puffs: ring.count(it => it == :puff),
  }

  slip = spreads_over(if center == :fern { :bare } else { :fern }, center)
    .beside([mistake.ferns], :ferns)
    .beside([mistake.bells], :bells)
    .beside([mistake.puffs], :puffs)
  var hills = Hillsides(Theory { cards: [slip] }, Theory {}, seed)
  hills.advance()
  expect hills.by_truth.at(patch_spot) == center
  expect hills.by_theory.at(patch_spot) == slip.change.to
}

test "every charted burn comes back to life, with all three plants" {
  burn = charted[each(0..6)]
  var hill = sow(1)
  for _ in 0..50 { hill = hill.next_season(burn.laws) }
  cells = hill.spots().map(spot => hill.at(spot))
  expect cells.count(cell => cell != :bare) > cells.size / 3
  expect plants.all(plant => cells.has(plant))
}

test "only the patch differs from the sowing, and it's sown just as it's shown" (seed: u8) {
  truth = Theory { cards: [cards.dies(:bell).beside([2], :ferns).beside([1], :puffs)] }
  expect Hillsides(truth, truth, seed).by_truth == sow(seed)

  var expected = sow(seed)
  patch = ground.sketch([". f f", " . b p", ". . ."])
  for spot in patch.spots().filter(it => it.row == 1 or it.column > 0) {
    expected.plant(Spot { column: 20 + spot.column, row: 14 + spot.row }, patch.at(spot))
  }

  expect Hillsides(Theory {}, truth, seed).by_truth == expected
}
