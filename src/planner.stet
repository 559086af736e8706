// Decides which tubes to make. It can't break a rule, since the plan checks each step, but it may
// overlook a way to meet a target.

part proofs/planner

import ./choices { benches_of, is_found, is_found_on }
import ./leftovers
import ./mixing { Recipe, is_allowed }
import ./obstacles { obstacle }
import ./pipettes { Kit, kits }
import ./plans { Plan, is_met }
import ./requests { Request, Target }
import ./routes { Bench, Route }

spec fn recipes_of(made: Plan) -> [Recipe] { made.steps.map(step => step.recipe) }

pub fn plan(request: Request) -> Plan {
  claim result.request == request
  claim every recipe in recipes_of(result) { is_allowed(recipe, request.pipettes) }

  // Whatever can be made from the stock alone is met. With one target, nothing else is.
  claim benches_of(request) returns _
  claim every index, target in request.targets {
    if is_found(request, benches_of(request), target) { is_met(result, index) }
  }

  claim if request.targets.size == 1 and is_met(result, 0) {
    any bench in benches_of(request) {
      is_found_on(request, bench, request.targets[0], recipes_of(result))
    }
  }

  leftovers.use_up(one_by_one(request))
}

// Each target can use only the intermediates of those that were planned before it.
pub fn one_by_one(request: Request) -> Plan {
  benches = benches_of(request)
  var made = Plan(request)
  order = weakest_first(request)
  for done, index in order {
    invariant if done == 0 { made.steps.is_empty() }
    invariant every earlier in order[..done] {
      if is_found(request, benches, request.targets[earlier]) { is_met(made, earlier) }
    }

    add_target(edit made, benches, index)
  }

  made
}

// The weakest targets need the longest chains, whose tubes can then serve the stronger ones. No tie
// is left to the order of the lines, since even a target line and a point that ask for the same
// aren't planned alike. Shorter names come first, so that A2 is before A10.
pub fn weakest_first(request: Request) -> List<Int> {
  List.filled_by(request.targets.size, index => index).sorted_by(index => {
    target = request.targets[index]
    (target.concentration, target.tolerance, -target.volume, target.name.size, target.name[..])
  })
}

// Adds the steps for one target, as a target line, if a way to meet it is found.
pub fn add_target(edit made: Plan, benches: [Bench], index: Size) {
  if choices.choose_route(made, benches, made.request.targets[index]) is some(route) {
    follow(edit made, route, index)
  }
}

fn follow(edit made: Plan, route: Route, target: Size) {
  claim made.request == old made.request
  claim recipes_of(made) == recipes_of(old made) + route.recipes()
  claim is_met(made, target)
  claim every index: Size {
    if is_met(old made, index) { is_met(made, index) }
  }

  made.add_all(route.steps(made.steps.size, target))
}
