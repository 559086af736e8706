// Plans a whole request. It starts from the plan that has every point as a target line, and changes
// that only for the better, so using a series never costs a target or any stock.

part proofs/curves

import ./choices
import ./costs { Cost, does_no_harm, improves, is_no_worse, keeps_stroke_limit }
import ./drafts { Drafter }
import ./leftovers
import ./planner
import ./plans { Plan, Step, is_met }
import ./requests { Request, Series }
import ./revisions
import ./routes { Bench }

pub fn plan(request: Request) -> Plan {
  claim result.request == request and keeps_stroke_limit(result)
  claim planner.plan(request.as_target_lines()) returns _
  claim is_no_worse(result, planner.plan(request.as_target_lines()))
  claim if request.series.is_empty() { result == planner.plan(request.as_target_lines()) }

  typed = planner.one_by_one(request.as_target_lines())
  as_lines = leftovers.use_up(typed)
  if request.series.is_empty() { return as_lines }

  benches = choices.benches_of(request)
  best = leftovers.use_up(without_costly_intermediates(replan(request, benches, typed), benches))

  // Using up the leftovers may save the target lines more than it saves the series.
  rival = Plan.of(request, as_lines.steps)
  if does_no_harm(best, rival) and not improves(rival, best) { best } else { rival }
}

// Plans each series again as a whole, and keeps the changes that are for the better.
fn replan(request: Request, benches: [Bench], typed: Plan) -> Plan {
  claim result.request == request

  var best = Plan.of(request, typed.steps)
  var drafters = request.series.map(series => Drafter(request, series, typed))
  for at, series in request.series {
    others = without(best, series)
    shared = Cost.of(others)
    replanned = with_series(others, benches, series, edit drafters[at], typed, best.stock_drawn)
    if improves(replanned, best, shared) { best = replanned }
  }

  // So far an intermediate has been kept as long as anything else uses it, however large it is.
  if not request.series.has(Series { start: 0, end: request.targets.size }) {
    fresh = from_scratch(request, benches, edit drafters, typed, best.stock_drawn)
    if improves(fresh, best) { best = fresh }
  }

  best
}

// A series may have left an intermediate to one target line, which doesn't need so much. That line
// gets the route that it has by itself, if that takes less stock.
fn without_costly_intermediates(take made: Plan, benches: [Bench]) -> Plan {
  claim result.request == (old made).request

  for index in planner.weakest_first(made.request) {
    at = made.standard_for(index) else continue
    if made.request.series_of(index) is not none or made.steps[at].source is :stock { continue }
    stock = revisions.own_stock(made, at)
    if stock == 0 { continue }

    route = choices.route_alone(made.request, benches, made.request.targets[index]) else continue
    if route.stock_drawn() < stock { made = revisions.rerouted(made, at, route) }
  }

  made
}

// Plans from the weakest to the strongest, and each series when its first point comes up.
fn from_scratch(
  request: Request,
  benches: [Bench],
  edit drafters: [Drafter],
  typed: Plan,
  most_stock: i128,
) -> Plan {
  claim result.request == request

  var made = Plan(request)
  for index in planner.weakest_first(request) {
    if request.series_of(index) is not some(at) {
      planner.add_target(edit made, benches, index)
    } else if request.series[at].start == index {
      made = with_series(made, benches, request.series[at], edit drafters[at], typed, most_stock)
    }
  }

  made
}

// Leaves out a series' standards, and the intermediates that only they need.
fn without(made: Plan, series: Series) -> Plan {
  claim result.request == made.request

  steps = made.steps.map(step => {
    if step.target is some(index) and series.has(index) {
      Step { ..step, target: none }
    } else {
      step
    }
  })

  revisions.pruned(made.request, steps)
}

// Tries to keep the whole plan's stock within `most_stock`.
fn with_series(
  take made: Plan,
  benches: [Bench],
  series: Series,
  edit drafter: Drafter,
  typed: Plan,
  most_stock: i128,
) -> Plan {
  claim result.request == (old made).request

  steps = drafter.steps_for(made, most_stock - made.stock_drawn)
  made.add_all(steps)

  // That leaves any blank, and now and then a point that only a target line's search finds.
  for index in series.start..series.end {
    if made.standard_for(index) is none and typed.standard_for(index) is not none {
      planner.add_target(edit made, benches, index)
    }
  }

  made
}
