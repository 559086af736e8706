// Decides which tubes to make. It can't break a rule, since the plan checks each step, but it may
// overlook a way to meet a target.

part proofs/planner

import ./leftovers
import ./mixing { Recipe }
import ./pipettes { Kit, StrokeLimit, kits }
import ./plans { Plan, Source, Step }
import ./recipes { Fill, Supply, Surplus }
import ./requests { Request, Target }
import ./routes { Bench, Chain, Route, is_allowed }
import ./units { Share, hundred_percent }

pub spec fn is_met(made: Plan, index: Int) -> Bool {
  any step in made.steps { step.target is some(met) and met == index }
}

// Returns what one search finds from the stock alone, unless that takes too many strokes.
spec fn found(request: Request, bench: Bench, target: Target, surplus: Surplus) -> Route? {
  if recipes.needed_volume(bench.tubes, target) is none { return none }
  route = try routes.find(bench, [from_stock(request)], target, surplus)
  if every recipe in route.recipes() { is_allowed(recipe, request.pipettes) } {
    route
  } else {
    none
  }
}

spec fn is_found(request: Request, benches: [Bench], target: Target) -> Bool {
  any bench in benches {
    any surplus: Surplus { found(request, bench, target, surplus) is not none }
  }
}

spec fn is_found_on(request: Request, bench: Bench, target: Target, steps: [Recipe]) -> Bool {
  (found(request, bench, target, :up_to_double) is some(small) and small.recipes() == steps)
    or (found(request, bench, target, :any_that_fits) is some(large) and large.recipes() == steps)
}

spec fn recipes_of(made: Plan) -> [Recipe] { made.steps.map(step => step.recipe) }

pub fn plan(request: Request) -> Plan {
  claim result.request == request
  claim every recipe in recipes_of(result) { is_allowed(recipe, request.pipettes) }

  // Whatever can be made from the stock alone is met. With one target, nothing else is.
  claim benches_of(request) returns _
  claim every index, target in request.targets {
    if is_found(request, benches_of(request), target) { is_met(result, index) }
  }

  claim if request.targets.size == 1 and is_met(result, 0) {
    any bench in benches_of(request) {
      is_found_on(request, bench, request.targets[0], recipes_of(result))
    }
  }

  leftovers.use_up(one_by_one(request))
}

// Each target can use only the intermediates of those that were planned before it.
pub fn one_by_one(request: Request) -> Plan {
  benches = benches_of(request)
  var made = Plan(request)
  order = weakest_first(request)
  for done, index in order {
    invariant if done == 0 { made.steps.is_empty() }
    invariant every earlier in order[..done] {
      if is_found(request, benches, request.targets[earlier]) { is_met(made, earlier) }
    }

    add_target(edit made, benches, index)
  }

  made
}

// The weakest targets need the longest chains, whose tubes can then serve the stronger ones. No tie
// is left to the order of the lines, since even a target line and a point that ask for the same
// aren't planned alike. Shorter names come first, so that A2 is before A10.
pub fn weakest_first(request: Request) -> List<Int> {
  List.filled_by(request.targets.size, index => index).sorted_by(index => {
    target = request.targets[index]
    (target.concentration, target.tolerance, -target.volume, target.name.size, target.name[..])
  })
}

// Adds the steps for one target, as a target line, if a way to meet it is found.
pub fn add_target(edit made: Plan, benches: [Bench], index: Size) {
  if choose_route(made, benches, made.request.targets[index]) is some(route) {
    follow(edit made, route, index)
  }
}

// Returns the route that a target would get if it were the only one.
pub fn route_alone(request: Request, benches: [Bench], target: Target) -> Route? {
  choose_route(Plan(request), benches, target)
}

// The usual bench comes first.
pub fn benches_of(request: Request) -> List<Bench> {
  claim kits(request.pipettes) returns _
  claim result.map(bench => bench.kit) == kits(request.pipettes)
  claim every bench in result { bench.tubes == request.tubes }
  claim every bench in result {
    Bench(bench.kit, request.tubes) returns _ and bench == Bench(bench.kit, request.tubes)
  }

  kits(request.pipettes).map(kit => Bench(kit, request.tubes))
}

fn from_stock(request: Request) -> Chain {
  Chain { source: :stock, supply: Supply { strength: request.stock.strength(), spare: none } }
}

// Leaves out those whose dye has been in a standard.
fn from_intermediates(made: Plan) -> List<Chain> {
  var chains = List<Chain>()
  for at, last_standard in made.last_standards {
    if last_standard is not none { continue }
    supply = Supply { strength: made.strengths[at], spare: made.spare(at) }
    chains.push(Chain { source: :step(at), supply })
  }

  chains
}

// Returns all that any target may be made from.
pub fn sources(made: Plan) -> List<Chain> { [from_stock(made.request)] + from_intermediates(made) }

// Another bench's route is taken only if it meets the target where the usual one doesn't, or at
// least halves the stock. Those with shorter runs of strokes get the first turn.
fn choose_route(made: Plan, benches: [Bench], target: Target) -> Route? {
  claim if is_found(made.request, benches, target) { result is not none }
  claim if result is some(route) {
    every recipe in route.recipes() { is_allowed(recipe, made.request.pipettes) }
  }

  claim if result is some(route) and made.steps.is_empty() {
    any bench in benches { is_found_on(made.request, bench, target, route.recipes()) }
  }

  request = made.request
  spares = from_intermediates(made)
  var chosen = route_on(request, benches[0], spares, target)
  others = benches[1..].filter_map(bench => {
    if chosen is some(usual) and not might_halve(request, bench, usual, spares, target) {
      return none
    }

    route_on(request, bench, spares, target)
  })

  for route in others.sorted_by(each => preference(request, each)) {
    if chosen is not some(rival) or route.halves_stock_of(rival) { chosen = route }
  }

  chosen
}

// A quick test that saves most targets from being searched for on every bench.
fn might_halve(
  request: Request,
  bench: Bench,
  usual: Route,
  spares: [Chain],
  target: Target,
) -> Bool {
  if usual.stock_drawn() == 0 { return false }
  half = usual.stock_drawn() / 2
  supply = Supply { strength: request.stock.strength(), spare: half }
  if supply.has_dye_for(target) and bench.kit.pipettes.any(pipette => pipette.lowest <= half) {
    return true
  }

  // That leaves taking no stock at all, for which only the fullest kit is tried.
  bench.kit == Kit { pipettes: request.pipettes, limit: :long }
    and spares.any(chain => chain.supply.has_dye_for(target))
}

// The least is the best. Runs within the usual limit all count the same.
fn preference(request: Request, route: Route) -> (Int, Int, Int) {
  run = max(route.longest_run(request.pipettes), StrokeLimit.usual.strokes)
  (run, route.chain.intermediates.size, route.stock_drawn())
}

fn route_on(request: Request, bench: Bench, spares: [Chain], target: Target) -> Route? {
  claim every surplus: Surplus {
    if found(request, bench, target, surplus) is not none { result is not none }
  }

  claim if result is some(route) {
    every recipe in route.recipes() { is_allowed(recipe, request.pipettes) }
  }

  claim if result is some(route) and spares.is_empty() {
    is_found_on(request, bench, target, route.recipes())
  }

  starts = [from_stock(request)] + spares
  if starts.size > 1 and route_from(request, bench, starts, target) is some(route) { return route }

  // The search drops similar chains, so more starts could hide a route. Ending with the stock alone
  // means that a target which can be met by itself is also met among others, however it drops them.
  route_from(request, bench, [from_stock(request)], target)
}

// Keeps the standard small, unless making more of it saves stock.
fn route_from(request: Request, bench: Bench, starts: [Chain], target: Target) -> Route? {
  if recipes.needed_volume(bench.tubes, target) is none { return none }
  small = allowed_route(request, bench, starts, target, :up_to_double)
  if small?.stock_drawn() == 0 { return small }
  large = allowed_route(request, bench, starts, target, :any_that_fits) else return small
  if small is some(route) and route.stock_drawn() <= large.stock_drawn() { route } else { large }
}

// The search sets no limit on its bench's largest pipette, which may not be the request's largest.
fn allowed_route(
  request: Request,
  bench: Bench,
  starts: [Chain],
  target: Target,
  surplus: Surplus,
) -> Route? {
  route = try routes.find(bench, starts, target, surplus)
  if route.longest_run(request.pipettes) <= StrokeLimit.long.strokes { route } else { none }
}

fn follow(edit made: Plan, route: Route, target: Size) {
  claim made.request == old made.request
  claim recipes_of(made) == recipes_of(old made) + route.recipes()
  claim is_met(made, target)
  claim every index: Size {
    if is_met(old made, index) { is_met(made, index) }
  }

  var source = route.chain.source
  for at, fill in route.chain.intermediates {
    invariant recipes_of(made) == recipes_of(old made) + route.recipes()[..at]

    source = add_step(edit made, source, fill, none)
  }

  _ = add_step(edit made, source, route.standard, target)
}

// Returns the new tube, as a source for later steps.
fn add_step(edit made: Plan, source: Source, fill: Fill, target: Size?) -> Source {
  // allow(slow-guard): checking each step is what lets the search go unproved.
  made.add(Step { source, recipe: fill.recipe, tube: fill.tube, target })
  :step(made.steps.size - 1)
}

// Why a target wasn't met.
pub type Obstacle =
  | stronger_than_stock
  | no_tube_holds_it
  | needs_tolerance(Share)
  | no_recipe_found

pub fn obstacle(request: Request, target: Target) -> Obstacle {
  claim if result is :needs_tolerance(tolerance) {
    tolerance > target.tolerance
      and is_found(request, benches_of(request), Target { ..target, tolerance })
  }

  if target.concentration > request.stock.concentration { return :stronger_than_stock }
  if recipes.needed_volume(request.tubes, target) is none { return :no_tube_holds_it }
  :needs_tolerance(workable_tolerance(request, target) else return :no_recipe_found)
}

// This is quicker than `route_from`, since it doesn't look for a smaller volume first.
fn is_reachable(request: Request, bench: Bench, target: Target) -> Bool {
  allowed_route(request, bench, [from_stock(request)], target, :any_that_fits) is not none
}

const tenth_of_a_percent = hundred_percent / 1000

// Bisects for a looser tolerance with which `plan` would meet the target.
fn workable_tolerance(request: Request, target: Target) -> Share? {
  proved require recipes.needed_volume(request.tubes, target) is not none
  claim if result is some(tolerance) {
    tolerance > target.tolerance
      and is_found(request, benches_of(request), Target { ..target, tolerance })
  }

  benches = benches_of(request)
  var workable: Share? = none, loose_enough = 1001
  for position, bench in benches {
    var too_tight = target.tolerance / tenth_of_a_percent

    // Few of the later benches can do any better, which one search is enough to show.
    var tenths = if position == 0 { (too_tight + loose_enough) / 2 } else { loose_enough - 1 }
    while loose_enough - too_tight > 1 {
      invariant too_tight >= target.tolerance / tenth_of_a_percent
      invariant if loose_enough - too_tight > 1 { tenths > too_tight }
      invariant if workable is some(tolerance) {
        tolerance > target.tolerance and is_found(request, benches, Target { ..target, tolerance })
      }

      looser = Target { ..target, tolerance: tenths * tenth_of_a_percent }
      if is_reachable(request, bench, looser) {
        prove found(request, bench, looser, :any_that_fits) is not none
        loose_enough = tenths
        workable = looser.tolerance
      } else {
        too_tight = tenths
      }

      tenths = (too_tight + loose_enough) / 2
    }
  }

  workable
}
