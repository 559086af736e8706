// Plans targets as target lines: one at a time, each by its own route, and none from a standard.

import ./choices { benches_of, is_found }
import ./plans { Plan, is_met, recipes_of }
import ./requests { Request }
import ./revisions
import ./routes { Bench, Route }

// Each target can use only the intermediates of those that were planned before it.
pub fn one_by_one(request: Request) -> Plan {
  claim result.request == request

  benches = benches_of(request)
  var made = Plan(request)
  order = weakest_first(request)
  for done, index in order {
    invariant if done == 0 { made.steps.is_empty() }
    invariant every earlier in order[..done] {
      if is_found(request, benches, request.targets[earlier]) { is_met(made, earlier) }
    }

    add_target(edit made, benches, index)
  }

  made
}

// The weakest targets need the longest chains, whose tubes can then serve the stronger ones. No tie
// is left to the order of the lines, since even a target line and a point that ask for the same
// aren't planned alike. Shorter names come first, so that A2 is before A10.
pub fn weakest_first(request: Request) -> List<Int> {
  List.filled_by(request.targets.size, index => index).sorted_by(index => {
    target = request.targets[index]
    (target.concentration, target.tolerance, -target.volume, target.name.size, target.name[..])
  })
}

// Adds the steps for one target, as a target line, if a way to meet it is found.
pub fn add_target(edit made: Plan, benches: [Bench], index: Size) {
  if choices.choose_route(made, benches, made.request.targets[index]) is some(route) {
    follow(edit made, route, index)
  }
}

fn follow(edit made: Plan, route: Route, target: Size) {
  claim made.request == old made.request
  claim recipes_of(made) == recipes_of(old made) + route.recipes()
  claim is_met(made, target)
  claim every index: Size {
    if is_met(old made, index) { is_met(made, index) }
  }

  made.add_all(route.steps(made.steps.size, target))
}

// A series may have left an intermediate to one target line, which doesn't need so much. That line
// gets the route that it has by itself, if that takes less stock.
pub fn without_costly_intermediates(take made: Plan, benches: [Bench]) -> Plan {
  claim result.request == (old made).request

  for index in weakest_first(made.request) {
    at = made.standard_for(index) else continue
    if made.request.series_of(index) is not none or made.steps[at].source is :stock { continue }
    stock = revisions.own_stock(made, at)
    if stock == 0 { continue }

    route = choices.route_alone(made.request, benches, made.request.targets[index]) else continue
    if route.stock_drawn() < stock { made = revisions.rerouted(made, at, route) }
  }

  made
}
