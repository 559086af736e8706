// Decides which tubes to make. It can't break a rule, since the plan checks each step, but it may
// overlook a way to meet a target.

part proofs/planner

import ./pipettes { Kit }
import ./plans { Plan, Source, Step }
import ./recipes { Fill, Supply }
import ./requests { Request, Target }
import ./routes { Bench, Chain, Route }
import ./units { Share, hundred_percent }

pub spec fn is_met(made: Plan, index: Int) -> Bool {
  any step in made.steps { step.target is some(met) and met == index }
}

pub fn plan(request: Request) -> Plan {
  claim result.request == request

  // Whatever can be made from the stock alone is met. With one target, nothing else is.
  claim every index, target in request.targets {
    if route_from_stock_alone(request, usual_bench(request), target) is not none {
      is_met(result, index)
    }
  }

  claim if request.targets.size == 1 and is_met(result, 0) {
    route_from_stock_alone(request, usual_bench(request), request.targets[0]) is not none
  }

  bench = usual_bench(request)
  var made = Plan(request)

  // The weakest targets need the longest chains, whose tubes can then serve the stronger ones.
  order = List
    .filled_by(request.targets.size, index => index)
    .sorted_by(index => (request.targets[index].concentration, request.targets[index].tolerance))
  for done, index in order {
    invariant if done == 0 { made.steps.is_empty() }
    invariant every earlier in order[..done] {
      if route_from_stock_alone(request, bench, request.targets[earlier]) is not none {
        is_met(made, earlier)
      }
    }

    invariant if request.targets.size == 1 and is_met(made, 0) {
      route_from_stock_alone(request, bench, request.targets[0]) is not none
    }

    if choose_route(made, bench, request.targets[index]) is some(route) {
      follow(edit made, route, index)
    }
  }

  made
}

fn usual_bench(request: Request) -> Bench {
  Bench(Kit { pipettes: request.pipettes }, request.tubes)
}

fn from_stock(request: Request) -> Chain {
  Chain { source: :stock, supply: Supply { strength: request.stock.strength(), spare: none } }
}

fn choose_route(made: Plan, bench: Bench, target: Target) -> Route? {
  spec alone = route_from_stock_alone(made.request, bench, target)
  claim if alone is not none { result is not none }
  claim if made.steps.is_empty() and alone is none { result is none }

  request = made.request
  var starts: List<Chain> = [from_stock(request)]
  for at, step in made.steps {
    if step.target is not none { continue }
    supply = Supply { strength: made.strengths[at], spare: made.spare(at) }
    starts.push(Chain { source: :step(at), supply })
  }

  if starts.size > 1 and route_from(bench, starts, target) is some(route) { return route }

  // The search drops similar chains, so more starts could hide a route. Ending with the stock alone
  // means that a target which can be met by itself is also met among others, however it drops them.
  route_from_stock_alone(request, bench, target)
}

// Keeps the standard small, unless making more of it saves stock.
fn route_from(bench: Bench, starts: [Chain], target: Target) -> Route? {
  if recipes.needed_volume(bench.tubes, target) is none { return none }
  small = routes.find(bench, starts, target, :up_to_double)
  if small?.stock_drawn() == 0 { return small }
  large = routes.find(bench, starts, target, :any_that_fits) else return small
  if small is some(route) and route.stock_drawn() <= large.stock_drawn() { route } else { large }
}

fn route_from_stock_alone(request: Request, bench: Bench, target: Target) -> Route? {
  route_from(bench, [from_stock(request)], target)
}

fn follow(edit made: Plan, route: Route, target: Size) {
  claim made.request == old made.request
  claim is_met(made, target)
  claim every index: Size {
    if is_met(old made, index) { is_met(made, index) }
  }

  var source = route.chain.source
  for fill in route.chain.intermediates { source = add_step(edit made, source, fill, none) }
  _ = add_step(edit made, source, route.standard, target)
}

// Returns the new tube, as a source for later steps.
fn add_step(edit made: Plan, source: Source, fill: Fill, target: Size?) -> Source {
  // allow(slow-guard): checking each step is what lets the search go unproved.
  made.add(Step { source, recipe: fill.recipe, tube: fill.tube, target })
  :step(made.steps.size - 1)
}

// Why a target wasn't met.
pub type Obstacle =
  | stronger_than_stock
  | no_tube_holds_it
  | needs_tolerance(Share)
  | no_recipe_found

pub fn obstacle(request: Request, target: Target) -> Obstacle {
  claim if result is :needs_tolerance(tolerance) {
    tolerance > target.tolerance
      and recipes.needed_volume(request.tubes, target) is not none
      and is_reachable(request, usual_bench(request), Target { ..target, tolerance })
  }

  if target.concentration > request.stock.concentration { return :stronger_than_stock }
  if recipes.needed_volume(request.tubes, target) is none { return :no_tube_holds_it }
  :needs_tolerance(workable_tolerance(request, target) else return :no_recipe_found)
}

// This is quicker than `route_from_stock_alone`, since it doesn't look for a smaller volume first.
fn is_reachable(request: Request, bench: Bench, target: Target) -> Bool {
  routes.find(bench, [from_stock(request)], target, :any_that_fits) is not none
}

const tenth_of_a_percent = hundred_percent / 1000

// Bisects for a looser tolerance with which `plan` would meet the target.
fn workable_tolerance(request: Request, target: Target) -> Share? {
  bench = usual_bench(request)
  var workable: Share? = none
  var too_tight = target.tolerance / tenth_of_a_percent, loose_enough = 1001
  while loose_enough - too_tight > 1 {
    middle = (too_tight + loose_enough) / 2
    looser = Target { ..target, tolerance: middle * tenth_of_a_percent }
    if is_reachable(request, bench, looser) {
      loose_enough = middle
      workable = looser.tolerance
    } else {
      too_tight = middle
    }
  }

  workable
}
