// Fills a tube in a single step from a given source. The search here is quick, since it aims at
// only a few total volumes. The one in sweeps tries them all.

import ./mixing { Recipe, Strength }
import ./pipettes { Kit, Pipette, Transfer, transfers_near }
import ./requests { Target, Tube }
import ./units { Volume }

// Something to take dye from. The stock has no limit, since it's ordered to suit the plan.
pub data Supply { strength: Strength, spare: Int? }

pub fn Supply.can_give(self, recipe: Recipe) -> Bool {
  @spare is not some(spare) or recipe.dye_span().most <= spare
}

// If this is false, no series of dilutions can make the target from this supply.
pub fn Supply.has_dye_for(self, target: Target) -> Bool {
  weakest = Strength.labeled(target.concentration, target.tolerance).low
  @strength.high >= weakest
    and (@spare is not some(spare) or spare * @strength.high >= target.volume * weakest)
}

pub data Fill { recipe: Recipe, tube: Frozen<Tube> }

// Returns the least that can be pipetted out again.
pub fn Fill.usable(self) -> Int { @recipe.least() - @tube.dead_volume }

// Puts the recipe in each tube that holds it and lets `usable` be pipetted out again, from the
// smallest up. A larger tube is left out unless it has less dead volume.
pub fn fills_of(recipe: Recipe, tubes: [Frozen<Tube>], usable: Int) -> List<Fill> {
  claim every fill in result { fill.recipe == recipe }

  (least, most) = (recipe.least(), recipe.most())
  suitable = tubes.filter(tube => most <= tube.capacity and least - tube.dead_volume >= usable)
  var fills = List<Fill>()
  for tube in suitable.sorted_by(each => (each.capacity, each.dead_volume)) {
    if fills.all(fill => tube.dead_volume < fill.tube.dead_volume) {
      fills.push(Fill { recipe, tube })
    }
  }

  fills
}

// Ranks fills that all work. One more stroke is as bad as making 5% more liquid. So is a range that
// reaches 1% farther from the target, and so is a tube that's about three times as large.
pub fn Fill.effort(self, relative_miss: F64) -> F64 {
  F64(@recipe.volume()).ln()
    + 0.05 * F64(@recipe.strokes())
    + 5.0 * relative_miss
    + 0.05 * F64(@tube.capacity).ln()
}

// How much more of a standard may be made than was asked for.
pub type Surplus = up_to_double | any_that_fits

// Returns the least that any tube has to be filled with for this target, or none if no tube holds
// it.
pub fn needed_volume(tubes: [Frozen<Tube>], target: Target) -> Volume? {
  tube = try tubes
    .filter(tube => target.volume + tube.dead_volume <= tube.capacity)
    .min_by(tube => tube.dead_volume)
  target.volume + tube.dead_volume
}

// Returns the total volumes to aim at. Each tube has its own, so one tube never hides a recipe that
// suits another. They're closest together just above what that tube needs.
fn standard_totals(tubes: [Frozen<Tube>], target: Target, limit: Volume) -> List<Int> {
  var totals = List<Int>()
  for tube in tubes {
    needed = target.volume + tube.dead_volume
    var total = needed
    while total <= min(limit, tube.capacity) {
      totals.push(total)
      total += max(((total - needed) / 2).clamp(needed / 200, total / 6), 1)
    }

    // When a tube is barely large enough, this total leaves most room for error both ways.
    middle = (needed + tube.capacity) / 2
    if needed <= middle <= limit { totals.push(middle) }
  }

  totals.sort()
  totals.dedup()
  totals
}

// Returns the transfers nearest to `volume * part / whole`, unless that's more than any tube holds.
pub fn transfers_for(kit: Kit, volume: Int, part: i128, whole: i128) -> List<Transfer> {
  share = volume * part / whole
  if share > units.max_volume { [] } else { transfers_near(kit, Int(share)) }
}

// Visits recipes that make about `total` at about the concentration `wanted`. Either liquid's
// pipette may have the coarser steps, so each takes a turn at being set first, and the other is
// matched to it.
pub fn each_recipe_near(kit: Kit, total: Int, source: i128, wanted: i128, visit: fn(Recipe)) {
  for only in transfers_near(kit, total) {
    visit(
      if wanted == 0 {
        Recipe { dye: none, diluent: only }
      } else {
        Recipe { dye: only, diluent: none }
      }
    )
  }

  if wanted == 0 or wanted >= source { return }
  for dye in transfers_for(kit, total, wanted, source) {
    for diluent in transfers_for(kit, dye.volume(), source - wanted, wanted) {
      visit(Recipe { dye, diluent })
    }
  }

  for diluent in transfers_for(kit, total, source - wanted, source) {
    for dye in transfers_for(kit, diluent.volume(), wanted, source - wanted) {
      visit(Recipe { dye, diluent })
    }
  }
}

// Returns the least relative error of any transfer up to this volume, or none if there's no such
// transfer.
fn least_error(pipettes: [Frozen<Pipette>], volume: F64) -> F64? {
  errors = pipettes.filter_map(pipette => {
    if F64(pipette.lowest) > volume { return none }
    fixed = F64(pipette.accuracy.fixed) / min(F64(pipette.highest), volume)
    fixed + units.fraction(pipette.accuracy.relative)
  })

  errors.min_by(error => error)
}

// A quick and generous estimate that rules out most sources, for a total from `needed` to `limit`.
fn is_hopeless(
  pipettes: [Frozen<Pipette>],
  supply: Supply,
  target: Target,
  needed: Int,
  limit: Int,
) -> Bool {
  tolerance = units.fraction(target.tolerance)
  dye_fraction = F64(target.concentration) / F64(supply.strength.nominal)
  (least_fraction, most_fraction) =
    (dye_fraction * (0.999 - tolerance), dye_fraction * (1.001 + tolerance))
  most_dye = min(F64(limit) * most_fraction, F64(supply.spare else limit))
  if least_fraction > 1.0 or most_dye < F64(needed) * least_fraction { return true }

  dye_error = least_error(pipettes, most_dye) else return true
  diluent_error = least_error(pipettes, F64(limit)) else return true
  added_spread = (dye_error + diluent_error) * max(1.0 - most_fraction, 0.0)
  (supply.strength.spread() + added_spread) * (0.999 - tolerance) > tolerance
}

pub data Standard { fill: Fill, effort: F64 }

// Returns the easiest recipe that it finds to meet the target, or none if it finds none.
pub fn quick_standard(
  kit: Kit,
  tubes: [Frozen<Tube>],
  supply: Supply,
  target: Target,
  surplus: Surplus,
) -> Standard? {
  claim if result is some(standard) and surplus is :up_to_double {
    every tube in tubes {
      if target.volume + tube.dead_volume <= tube.capacity {
        standard.fill.recipe.volume() <= 2 * (target.volume + tube.dead_volume)
      }
    }
  }

  needed = try needed_volume(tubes, target)
  largest = try tubes.map(tube => tube.capacity).max()
  limit = match surplus {
    :up_to_double => min(2 * needed, largest)
    :any_that_fits => largest
  }

  wanted = target.concentration
  if wanted > 0 and is_hopeless(kit.pipettes, supply, target, needed, limit) { return none }

  var best: Standard? = none
  for total in standard_totals(tubes, target, limit) {
    invariant if best is some(standard) { standard.fill.recipe.volume() <= limit }

    each_recipe_near(kit, total, supply.strength.nominal, wanted, recipe => {
      if recipe.volume() > limit or not supply.can_give(recipe) { return }
      strength = recipe.dilute(supply.strength)
      if not strength.is_within(target.tolerance, wanted) { return }

      fill = fills_of(recipe, tubes, target.volume).first() else return
      miss = if wanted == 0 { 0.0 } else { F64(strength.worst_miss(wanted)) / F64(wanted) }
      effort = fill.effort(miss)
      if best is not some(rival) or effort < rival.effort { best = Standard { fill, effort } }
    })
  }

  best
}
