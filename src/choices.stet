// Chooses one target's route. It searches on several benches, since more pipettes or a different
// limit on strokes can lead the search to another route.

import ./mixing { Recipe, is_allowed }
import ./pipettes { Kit, StrokeLimit, kits }
import ./plans { Plan }
import ./recipes { Supply, Surplus }
import ./requests { Request, Target }
import ./routes { Bench, Chain, Route }

// Returns what one search finds from the stock alone, unless that takes too many strokes.
pub spec fn found(request: Request, bench: Bench, target: Target, surplus: Surplus) -> Route? {
  if recipes.needed_volume(bench.tubes, target) is none { return none }
  route = try routes.find(bench, [from_stock(request)], target, surplus)
  if every recipe in route.recipes() { is_allowed(recipe, request.pipettes) } {
    route
  } else {
    none
  }
}

pub spec fn is_found(request: Request, benches: [Bench], target: Target) -> Bool {
  any bench in benches {
    any surplus: Surplus { found(request, bench, target, surplus) is not none }
  }
}

pub spec fn is_found_on(request: Request, bench: Bench, target: Target, steps: [Recipe]) -> Bool {
  (found(request, bench, target, :up_to_double) is some(small) and small.recipes() == steps)
    or (found(request, bench, target, :any_that_fits) is some(large) and large.recipes() == steps)
}

// The usual bench comes first.
pub fn benches_of(request: Request) -> List<Bench> {
  claim kits(request.pipettes) returns _
  claim result.map(bench => bench.kit) == kits(request.pipettes)
  claim every bench in result { bench.tubes == request.tubes }
  claim every bench in result {
    Bench(bench.kit, request.tubes) returns _ and bench == Bench(bench.kit, request.tubes)
  }

  kits(request.pipettes).map(kit => Bench(kit, request.tubes))
}

pub fn from_stock(request: Request) -> Chain {
  Chain { source: :stock, supply: Supply { strength: request.stock.strength(), spare: none } }
}

// Leaves out those whose dye has been in a standard.
fn from_intermediates(made: Plan) -> List<Chain> {
  var chains = List<Chain>()
  for at, last_standard in made.last_standards {
    if last_standard is not none { continue }
    supply = Supply { strength: made.strengths[at], spare: made.spare(at) }
    chains.push(Chain { source: :step(at), supply })
  }

  chains
}

// Returns all that any target may be made from.
pub fn sources(made: Plan) -> List<Chain> { [from_stock(made.request)] + from_intermediates(made) }

// Another bench's route is taken only if it meets the target where the usual one doesn't, or at
// least halves the stock. Those with shorter runs of strokes get the first turn.
pub fn choose_route(made: Plan, benches: [Bench], target: Target) -> Route? {
  claim if is_found(made.request, benches, target) { result is not none }
  claim if result is some(route) {
    every recipe in route.recipes() { is_allowed(recipe, made.request.pipettes) }
  }

  claim if result is some(route) and made.steps.is_empty() {
    any bench in benches { is_found_on(made.request, bench, target, route.recipes()) }
  }

  request = made.request
  spares = from_intermediates(made)
  var chosen = route_on(request, benches[0], spares, target)
  others = benches[1..].filter_map(bench => {
    if chosen is some(usual) and not might_halve(request, bench, usual, spares, target) {
      return none
    }

    route_on(request, bench, spares, target)
  })

  for route in others.sorted_by(each => preference(request, each)) {
    if chosen is not some(rival) or route.halves_stock_of(rival) { chosen = route }
  }

  chosen
}

// Returns the route that a target would get if it were the only one.
pub fn route_alone(request: Request, benches: [Bench], target: Target) -> Route? {
  choose_route(Plan(request), benches, target)
}

// A quick test that saves most targets from being searched for on every bench.
fn might_halve(
  request: Request,
  bench: Bench,
  usual: Route,
  spares: [Chain],
  target: Target,
) -> Bool {
  if usual.stock_drawn() == 0 { return false }
  half = usual.stock_drawn() / 2
  supply = Supply { strength: request.stock.strength(), spare: half }
  if supply.has_dye_for(target) and bench.kit.pipettes.any(pipette => pipette.lowest <= half) {
    return true
  }

  // That leaves taking no stock at all, for which only the fullest kit is tried.
  bench.kit == Kit { pipettes: request.pipettes, limit: :long }
    and spares.any(chain => chain.supply.has_dye_for(target))
}

// The least is the best. Runs within the usual limit all count the same.
fn preference(request: Request, route: Route) -> (Int, Int, Int) {
  run = max(route.longest_run(request.pipettes), StrokeLimit.usual.strokes)
  (run, route.chain.intermediates.size, route.stock_drawn())
}

fn route_on(request: Request, bench: Bench, spares: [Chain], target: Target) -> Route? {
  claim every surplus: Surplus {
    if found(request, bench, target, surplus) is not none { result is not none }
  }

  claim if result is some(route) {
    every recipe in route.recipes() { is_allowed(recipe, request.pipettes) }
  }

  claim if result is some(route) and spares.is_empty() {
    is_found_on(request, bench, target, route.recipes())
  }

  starts = [from_stock(request)] + spares
  if starts.size > 1 and route_from(request, bench, starts, target) is some(route) { return route }

  // The search drops similar chains, so more starts could hide a route. Ending with the stock alone
  // means that a target which can be met by itself is also met among others, however it drops them.
  route_from(request, bench, [from_stock(request)], target)
}

// Keeps the standard small, unless making more of it saves stock.
fn route_from(request: Request, bench: Bench, starts: [Chain], target: Target) -> Route? {
  if recipes.needed_volume(bench.tubes, target) is none { return none }
  small = allowed_route(request, bench, starts, target, :up_to_double)
  if small?.stock_drawn() == 0 { return small }
  large = allowed_route(request, bench, starts, target, :any_that_fits) else return small
  if small is some(route) and route.stock_drawn() <= large.stock_drawn() { route } else { large }
}

// This is quicker than `route_from`, since it doesn't look for a smaller volume first.
pub fn is_reachable(request: Request, bench: Bench, target: Target) -> Bool {
  allowed_route(request, bench, [from_stock(request)], target, :any_that_fits) is not none
}

// The search sets no limit on its bench's largest pipette, which may not be the request's largest.
fn allowed_route(
  request: Request,
  bench: Bench,
  starts: [Chain],
  target: Target,
  surplus: Surplus,
) -> Route? {
  route = try routes.find(bench, starts, target, surplus)
  if route.longest_run(request.pipettes) <= StrokeLimit.long.strokes { route } else { none }
}
