// Says why a target wasn't met, and looks for a tolerance with which it would be.

import ./choices { benches_of, is_found, is_reachable }
import ./recipes
import ./requests { Request, Target }
import ./units { Share, hundred_percent }

pub type Obstacle =
  | stronger_than_stock
  | no_tube_holds_it
  | needs_tolerance(Share)
  | no_recipe_found

pub fn obstacle(request: Request, target: Target) -> Obstacle {
  claim if result is :needs_tolerance(tolerance) {
    tolerance > target.tolerance
      and is_found(request, benches_of(request), Target { ..target, tolerance })
  }

  if target.concentration > request.stock.concentration { return :stronger_than_stock }
  if recipes.needed_volume(request.tubes, target) is none { return :no_tube_holds_it }
  :needs_tolerance(workable_tolerance(request, target) else return :no_recipe_found)
}

// Tolerances are suggested in whole tenths of a percent.
const tenth_of_a_percent = hundred_percent / 1000

// In those tenths. The bisection never tries its upper end, so this lets it try 100% too.
const beyond_loosest = hundred_percent / tenth_of_a_percent + 1

// Bisects for a looser tolerance with which the planner would meet the target.
fn workable_tolerance(request: Request, target: Target) -> Share? {
  proved require recipes.needed_volume(request.tubes, target) is not none
  claim if result is some(tolerance) {
    tolerance > target.tolerance
      and is_found(request, benches_of(request), Target { ..target, tolerance })
  }

  benches = benches_of(request)
  var workable: Share? = none, loose_enough = beyond_loosest
  for position, bench in benches {
    var too_tight = target.tolerance / tenth_of_a_percent

    // Few of the later benches can do any better, which one search is enough to show.
    var tenths = if position == 0 { (too_tight + loose_enough) / 2 } else { loose_enough - 1 }
    while loose_enough - too_tight > 1 {
      invariant too_tight >= target.tolerance / tenth_of_a_percent
      invariant if loose_enough - too_tight > 1 { tenths > too_tight }
      invariant if workable is some(tolerance) {
        tolerance > target.tolerance and is_found(request, benches, Target { ..target, tolerance })
      }

      looser = Target { ..target, tolerance: tenths * tenth_of_a_percent }
      if is_reachable(request, bench, looser) {
        prove choices.found(request, bench, looser, :any_that_fits) is not none
        loose_enough = tenths
        workable = looser.tolerance
      } else {
        too_tight = tenths
      }

      tenths = (too_tight + loose_enough) / 2
    }
  }

  workable
}
