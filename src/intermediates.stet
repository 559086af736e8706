// The ways of making an intermediate tube that a route is built from. An intermediate needn't hit
// any given concentration, so these use round volumes, such as 10 µL in 1 mL.

import ./mixing { Recipe }
import ./pipettes { Kit, Transfer, transfers_near }
import ./recipes { Fill }
import ./requests { Tube }
import ./units { Volume }

// The search slows steeply as the menu grows. Volumes that span more than 0.1 µL to 2 L get a
// coarser one.
const widest_fine_range = 20_000_000

// Returns the numbers 1, 2, 5, 10, 20, 50 and so on that are in the range, or in a very wide range
// just the powers of ten.
fn round_volumes(low: Int, high: Volume) -> List<Int> {
  multiples: List<Int> = if high / low > widest_fine_range { [1] } else { [1, 2, 5] }
  var volumes = List<Int>(), decade = 1
  while decade <= high {
    volumes.extend(
      multiples.map(multiple => multiple * decade).filter(volume => low <= volume <= high)
    )
    decade *= 10
  }

  volumes
}

// Prefers a small error, and then few strokes and a volume close to the one that's wanted.
fn best_transfer(kit: Kit, wanted: Volume) -> Transfer? {
  // Making all the strokes that the kit allows is as bad as 2% more error.
  stroke_cost = 0.02 / F64(kit.limit.strokes)
  transfers_near(kit, wanted).min_by(transfer => {
    volume = F64(transfer.volume())
    error = F64(transfer.delivered().most) / volume - 1.0
    error + stroke_cost * F64(transfer.strokes) + 0.1 * (volume / F64(wanted)).ln().abs()
  })
}

// Each of these dilutes at least twofold, so a chain of them soon passes any target.
pub fn menu(kit: Kit, tubes: [Frozen<Tube>]) -> List<Fill> {
  claim every fill in result { fill.recipe.volume() >= 2 * fill.recipe.dye_volume() }

  smallest = kit.pipettes.map(pipette => pipette.lowest).min() else return []
  largest = tubes.map(tube => tube.capacity).max() else return []

  var dye_volumes = round_volumes(smallest, largest / 2)
  for pipette in kit.pipettes { dye_volumes.push_unique(pipette.lowest) }
  var totals = round_volumes(2 * smallest, largest)
  for tube in tubes { totals.push_unique(tube.capacity * 9 / 10) }
  totals.sort()

  var fills = List<Fill>()
  for dye_volume in dye_volumes {
    dye = best_transfer(kit, dye_volume) else continue
    for total in totals {
      if total < 2 * dye.volume() { continue }
      diluent = best_transfer(kit, total - dye.volume()) else continue
      if diluent.volume() < dye.volume() { continue }
      for fill in recipes.fills_of(Recipe { dye, diluent }, tubes, smallest) {
        fills.push_unique(fill)
      }
    }
  }

  fills
}
