// Searches for the best way to make one standard in a single step from a given source.

import ./mixing { Recipe, Strength }
import ./pipettes { Pipette, Transfer, transfers_near }
import ./requests { Request, Target, Tube }
import ./units { Volume }

// Something to take dye from. The stock has no limit, since it's ordered to suit the plan.
pub data Supply { strength: Strength, spare: Int? }

pub fn Supply.can_give(self, recipe: Recipe) -> Bool {
  @spare is not some(spare) or recipe.dye_span().most <= spare
}

pub data Fill { recipe: Recipe, tube: Frozen<Tube> }

// Puts the recipe in the smallest tube that holds it and lets `usable` be pipetted out again.
pub fn Fill.of(recipe: Recipe, tubes: [Frozen<Tube>], usable: Int) -> Fill? {
  (least, most) = (recipe.least(), recipe.most())
  suitable = tubes.filter(tube => most <= tube.capacity and least - tube.dead_volume >= usable)
  Fill { recipe, tube: try suitable.min_by(tube => tube.capacity) }
}

// Ranks recipes that all work. One more stroke is as bad as making 5% more liquid, and so is a
// range that reaches 1% farther from the target.
pub fn effort(recipe: Recipe, relative_miss: F64) -> F64 {
  F64(recipe.volume()).ln() + 0.05 * F64(recipe.strokes()) + 5.0 * relative_miss
}

// How much more of a standard may be made than was asked for.
pub type Surplus = up_to_double | any_that_fits

// Returns the least that a tube has to be filled with for this target, or none if no tube holds it.
pub fn needed_volume(tubes: [Frozen<Tube>], target: Target) -> Volume? {
  tube = try tubes
    .filter(tube => target.volume + tube.dead_volume <= tube.capacity)
    .min_by(tube => tube.capacity)
  target.volume + tube.dead_volume
}

// Returns the total volumes to aim at. They're closest together just above what's needed.
fn totals_to_try(
  tubes: [Frozen<Tube>],
  target: Target,
  needed: Volume,
  limit: Volume,
) -> List<Int> {
  var totals = List<Int>(), total: Int = needed
  while total <= limit {
    totals.push(total)
    total += max(((total - needed) / 2).clamp(needed / 200, total / 6), 1)
  }

  // When a tube is barely large enough, this is the total that leaves most room for error both
  // ways.
  for tube in tubes {
    middle = (target.volume + tube.dead_volume + tube.capacity) / 2
    if needed <= middle <= limit { totals.push(middle) }
  }

  totals
}

// Returns the transfers nearest to `volume * part / whole`, unless that's more than any tube holds.
fn transfers_for(
  pipettes: [Frozen<Pipette>],
  volume: Int,
  part: i128,
  whole: i128,
) -> List<Transfer> {
  share = volume * part / whole
  if share > units.max_volume { [] } else { transfers_near(pipettes, Int(share)) }
}

// Visits recipes that make about `total` at about the concentration `wanted`. Either liquid's
// pipette may have the coarser steps, so each takes a turn at being set first, and the other is
// matched to it.
fn each_recipe_near(
  pipettes: [Frozen<Pipette>],
  total: Int,
  source: i128,
  wanted: i128,
  visit: fn(Recipe),
) {
  for only in transfers_near(pipettes, total) {
    visit(
      if wanted == 0 {
        Recipe { dye: none, diluent: only }
      } else {
        Recipe { dye: only, diluent: none }
      }
    )
  }

  if wanted == 0 or wanted >= source { return }
  for dye in transfers_for(pipettes, total, wanted, source) {
    for diluent in transfers_for(pipettes, dye.volume(), source - wanted, wanted) {
      visit(Recipe { dye, diluent })
    }
  }

  for diluent in transfers_for(pipettes, total, source - wanted, source) {
    for dye in transfers_for(pipettes, diluent.volume(), wanted, source - wanted) {
      visit(Recipe { dye, diluent })
    }
  }
}

// Returns the least relative error of any transfer up to this volume, or none if there's no such
// transfer.
fn least_error(pipettes: [Frozen<Pipette>], volume: F64) -> F64? {
  errors = pipettes.filter_map(pipette => {
    if F64(pipette.lowest) > volume { return none }
    fixed = F64(pipette.accuracy.fixed) / min(F64(pipette.highest), volume)
    fixed + units.fraction(pipette.accuracy.relative)
  })

  errors.min_by(error => error)
}

// A quick and generous estimate that rules out most sources, for a total from `needed` to `limit`.
fn is_hopeless(
  pipettes: [Frozen<Pipette>],
  supply: Supply,
  target: Target,
  needed: Int,
  limit: Int,
) -> Bool {
  tolerance = units.fraction(target.tolerance)
  dye_fraction = F64(target.concentration) / F64(supply.strength.nominal)
  (least_fraction, most_fraction) =
    (dye_fraction * (0.999 - tolerance), dye_fraction * (1.001 + tolerance))
  most_dye = min(F64(limit) * most_fraction, F64(supply.spare else limit))
  if least_fraction > 1.0 or most_dye < F64(needed) * least_fraction { return true }

  dye_error = least_error(pipettes, most_dye) else return true
  diluent_error = least_error(pipettes, F64(limit)) else return true
  added_spread = (dye_error + diluent_error) * max(1.0 - most_fraction, 0.0)
  (supply.strength.spread() + added_spread) * (0.999 - tolerance) > tolerance
}

pub data Standard { fill: Fill, effort: F64 }

// Returns the easiest recipe that it finds to meet the target, or none if it finds none.
pub fn best_standard(
  request: Request,
  supply: Supply,
  target: Target,
  surplus: Surplus,
) -> Standard? {
  claim if result is some(standard) and surplus is :up_to_double {
    every tube in request.tubes {
      if target.volume + tube.dead_volume <= tube.capacity {
        standard.fill.recipe.volume() <= 2 * (target.volume + tube.dead_volume)
      }
    }
  }

  needed = try needed_volume(request.tubes, target)
  largest = try request.tubes.map(tube => tube.capacity).max()
  limit = match surplus {
    :up_to_double => min(2 * needed, largest)
    :any_that_fits => largest
  }

  wanted = target.concentration
  if wanted > 0 and is_hopeless(request.pipettes, supply, target, needed, limit) { return none }

  var best: Standard? = none
  for total in totals_to_try(request.tubes, target, needed, limit) {
    invariant if best is some(standard) { standard.fill.recipe.volume() <= limit }

    each_recipe_near(request.pipettes, total, supply.strength.nominal, wanted, recipe => {
      invariant if best is some(standard) { standard.fill.recipe.volume() <= limit }

      if recipe.volume() > limit or not supply.can_give(recipe) { return }
      strength = recipe.dilute(supply.strength)
      if not strength.is_within(target.tolerance, wanted) { return }

      miss = if wanted == 0 { 0.0 } else { F64(strength.worst_miss(wanted)) / F64(wanted) }
      score = effort(recipe, miss)
      if best is some(rival) and rival.effort <= score { return }
      if Fill.of(recipe, request.tubes, target.volume) is some(fill) {
        best = Standard { fill, effort: score }
      }
    })
  }

  best
}
