// Makes one tube in a single step, by trying every volume of dye. That's slower than the search in
// recipes, which aims at a few totals, but it finds a recipe however narrowly that fits.

import ./mixing { Recipe, Strength }
import ./pipettes { Kit, Transfer, transfer_of_at_least }
import ./recipes { Fill, Standard, Supply }
import ./requests { Target, Tube }
import ./units { PositiveVolume }

// A tube's whole range has to be from `low` to `high`, and it has to give `volume`.
pub data Goal { low: i128, high: i128, volume: Int }

pub fn Goal.of(target: Target) -> Goal {
  (low, high) = target.allowed_range()
  Goal { low, high, volume: target.volume }
}

// Adds that `recipe` has to make another tube from this one, and meet that tube's goal.
pub fn Goal.and_to_make(self, recipe: Recipe, other: Goal) -> Goal {
  (dye, diluent) = (recipe.dye_span(), recipe.diluent_span())
  Goal {
    low: max(@low, (other.low * (dye.least + diluent.most) + dye.least - 1) / dye.least),
    high: min(@high, other.high * (dye.most + diluent.least) / dye.most),
    volume: @volume + dye.most,
  }
}

// No step makes a range stronger or narrower. The last factor allows for the floats' rounding.
pub fn Goal.is_out_of_reach(self, source: Strength) -> Bool {
  source.low < @low or F64(source.high) * F64(@low) > F64(source.low) * F64(@high) * 1.000001
}

// Volumes that differ by less than one part in this many count as one. No real pipette's settings
// are that close, but a request may list one that has 10^15 of them.
const finest_part = 100_000

// Tries each pipette's transfers that are sure to deliver from `least` to `most`, smallest first.
// Once one works, those that are over three times as large are of no interest.
fn try_dyes(kit: Kit, least: i128, most: i128, works: fn(Transfer) -> Bool) {
  var limit = most
  for pipette in kit.pipettes {
    var next = max(least, 1)
    while PositiveVolume.of(next) is some(volume) {
      dye = transfer_of_at_least(kit, pipette, volume) else break
      span = dye.delivered()
      if span.most > limit { break }
      if works(dye) { limit = min(limit, 3 * span.most) }
      next = span.least + 1 + span.least / finest_part
    }
  }
}

// Visits the recipes with just enough diluent to make `needed` and to be no stronger than `high`.
// More could only overflow or be too weak, so if none of these works, nothing does with this dye.
fn each_strongest(
  kit: Kit,
  dye: Transfer,
  source: Strength,
  high: i128,
  needed: Int,
  visit: fn(Recipe),
) {
  span = dye.delivered()
  to_weaken = (source.high * span.most + high - 1) / high - span.most
  lacking = max(to_weaken, needed - span.least)
  if lacking <= 0 { return visit(Recipe { dye, diluent: none }) }

  volume = PositiveVolume.of(lacking) else return
  for pipette in kit.pipettes {
    if transfer_of_at_least(kit, pipette, volume) is some(diluent) {
      visit(Recipe { dye, diluent })
    }
  }
}

// Visits some fills that meet the goal, if there are any.
fn each_fill(
  kit: Kit,
  tube: Frozen<Tube>,
  supply: Supply,
  wanted: i128,
  goal: Goal,
  visit: fn(Fill),
) {
  (source, needed) = (supply.strength, goal.volume + tube.dead_volume)
  if needed > tube.capacity { return }
  least_dye = needed * goal.low / source.high
  most_dye =
    min(tube.capacity * min(goal.high, source.high) / source.high, supply.spare else tube.capacity)
  try_dyes(kit, least_dye, most_dye, dye => {
    var is_workable = false
    each_strongest(kit, dye, source, goal.high, needed, recipe => {
      if not goal.is_met_by(recipe, tube.value, source) { return }
      is_workable = true
      visit(Fill { recipe, tube })
    })

    // Those may be at the very edge of the range, so this aims for its middle.
    if not is_workable or wanted >= source.nominal { return is_workable }
    for diluent in recipes.transfers_for(kit, dye.volume(), source.nominal - wanted, wanted) {
      recipe = Recipe { dye, diluent }
      if goal.is_met_by(recipe, tube.value, source) { visit(Fill { recipe, tube }) }
    }

    true
  })
}

fn Goal.is_met_by(self, recipe: Recipe, tube: Tube, source: Strength) -> Bool {
  if recipe.most() > tube.capacity or recipe.least() - tube.dead_volume < @volume { return false }
  strength = recipe.dilute(source)
  @low <= strength.low and strength.high <= @high
}

// This outweighs the rest of a fill's effort, so more than twice what's needed is a last resort.
const surplus_effort = 1000.0

// Returns an easy recipe that meets the goal and is near the target, or none if no recipe meets it.
pub fn swept_standard(
  kit: Kit,
  tubes: [Frozen<Tube>],
  supply: Supply,
  target: Target,
  goal: Goal,
) -> Standard? {
  require target.concentration > 0, goal.high > 0

  if supply.strength.high == 0 or goal.is_out_of_reach(supply.strength) { return none }
  needed = try recipes.needed_volume(tubes, Target { ..target, volume: goal.volume })
  wanted = target.concentration
  var best: Standard? = none
  for tube in tubes.sorted_by(each => (each.capacity, each.dead_volume)) {
    each_fill(kit, tube, supply, wanted, goal, fill => {
      miss = fill.recipe.dilute(supply.strength).worst_miss(wanted)
      penalty = if fill.recipe.volume() > 2 * needed { surplus_effort } else { 0.0 }
      effort = fill.effort(F64(miss) / F64(wanted)) + penalty
      if best is not some(rival) or effort < rival.effort { best = Standard { fill, effort } }
    })
  }

  best
}
