// Plans a whole request, in passes. They can't overflow a tube or miss a tolerance, since the plan
// checks each step, but they may overlook a way to meet a target.

part proofs/planner

import ./choices { benches_of, is_found, is_found_on }
import ./costs { does_no_harm, improves, is_no_worse, keeps_stroke_limit }
import ./curves
import ./leftovers { use_up }
import ./mixing { Recipe, is_allowed }
import ./obstacles { obstacle }
import ./pipettes { Kit, kits }
import ./plans { Plan, is_met, recipes_of }
import ./requests { Request, Target }
import ./target_lines { one_by_one, without_costly_intermediates }

pub fn plan(request: Request) -> Plan {
  claim result.request == request and keeps_stroke_limit(result)

  // Whatever can be made from the stock alone is met. With one target line, nothing else is.
  claim benches_of(request) returns _
  claim every index, target in request.targets {
    if is_found(request, benches_of(request), target) { is_met(result, index) }
  }

  claim if request.series.is_empty() and request.targets.size == 1 and is_met(result, 0) {
    any bench in benches_of(request) {
      is_found_on(request, bench, request.targets[0], recipes_of(result))
    }
  }

  // The passes for series never leave it worse than the second pass did.
  claim use_up(one_by_one(request.as_target_lines())) returns _
  claim is_no_worse(result, use_up(one_by_one(request.as_target_lines())))
  claim if request.series.is_empty() { result == use_up(one_by_one(request.as_target_lines())) }

  // 1. Plan every target as a target line, even the points of a series.
  typed = one_by_one(request.as_target_lines())

  // 2. Make standards from what the intermediates have left.
  as_lines = use_up(typed)
  if request.series.is_empty() { return as_lines }

  // 3. Go back to the first pass's plan, and plan each series again as a whole.
  benches = benches_of(request)
  replanned = curves.replan(request, benches, typed)

  // 4. Reroute any target line that this has left with a costly intermediate.
  rerouted = without_costly_intermediates(replanned, benches)

  // 5. Use up what this plan's intermediates have left.
  as_series = use_up(rerouted)

  // 6. Keep the better plan, since using up the leftovers may have saved the target lines more.
  rival = Plan.of(request, as_lines.steps)
  if does_no_harm(as_series, rival) and not improves(rival, as_series) { as_series } else { rival }
}
