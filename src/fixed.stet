// The last resort for a kit of fixed pipettes. Round volumes miss most of what they can make, but
// they have so few recipes that every pair can be tried.

import ./floats { rounding_error }
import ./mixing { Dilution, Recipe }
import ./pipettes { Kit, Transfer }
import ./recipes { Fill, Standard, Supply }
import ./requests { Target, Tube }
import ./routes { Bench, Chain, Route }
import ./sweeps { Goal }

// Returns all that a kit can make, from the weakest up, if it has only fixed pipettes and ten
// strokes of each. Any other kit gets none.
pub fn every_fill(kit: Kit, tubes: [Frozen<Tube>]) -> List<Fill> {
  if kit.limit is not :strict or not kit.pipettes.all(pipette => pipette.is_fixed()) { return [] }

  var transfers = List<Transfer>()
  for pipette in kit.pipettes {
    for strokes in 1..=kit.limit.strokes {
      if Transfer.of(pipette, pipette.lowest, strokes) is some(transfer) {
        transfers.push(transfer)
      }
    }
  }

  transfers
    .flat_map(
      dye => [Recipe { dye, diluent: none }] + transfers.map(diluent => Recipe { dye, diluent })
    )
    .flat_map(recipe => recipes.fills_of(recipe, tubes, 1))
    .sorted_by(fill => fill.recipe.dilution().low)
}

// Returns a route with at most one new intermediate, if the bench's fixed pipettes have any.
pub fn find(bench: Bench, starts: [Chain], target: Target) -> Route? {
  goal = Goal.of(target)
  last_steps = bench.fixed_fills
    .filter(fill => fill.usable() >= target.volume)
    .map(fill => fill.recipe.dilution())
  direct = routes.cheapest(starts, supply => standard_from(bench, last_steps, supply, target))
  if direct is not none { return direct }

  var chains = List<Chain>()
  for start in starts {
    if goal.is_out_of_reach(start.supply.strength) or not start.supply.has_dye_for(target) {
      continue
    }

    for fill in bench.fixed_fills {
      if not start.supply.can_give(fill.recipe) { continue }
      strength = fill.recipe.dilute(start.supply.strength)
      if not goal.is_out_of_reach(strength) { chains.push(start.and_then(fill, strength)) }
    }
  }

  routes.cheapest(chains, supply => standard_from(bench, last_steps, supply, target))
}

// Few of the thousands of supplies suit any last step, so only those are searched for the best.
fn standard_from(
  bench: Bench,
  last_steps: [Dilution],
  supply: Supply,
  target: Target,
) -> Standard? {
  goal = Goal.of(target)
  (low, high) = (F64(supply.strength.low), F64(supply.strength.high))
  (least, most) = (F64(goal.low) * (1.0 - rounding_error), F64(goal.high) * (1.0 + rounding_error))
  for step in last_steps[last_steps.partition_point(each => each.low * low < least)..] {
    if step.low * high > most { break }
    if step.high * high <= most and step.drawn <= (supply.spare else step.drawn) {
      return sweeps.swept_standard(bench.kit, bench.tubes, supply, target, goal)
    }
  }

  none
}
