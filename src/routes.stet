// Searches one bench for a route, which leads from a source through any new intermediates to one
// target's standard.

import ./fixed
import ./floats { magnitude }
import ./intermediates
import ./mixing { Recipe, Strength, is_allowed }
import ./pipettes { Kit, Pipette }
import ./plans { Source, Step }
import ./recipes { Fill, Standard, Supply, Surplus }
import ./requests { Target, Tube }
import ./units { hundred_percent }

// All that one search has to work with.
pub data Bench { kit: Kit, tubes: List<Frozen<Tube>>, menu: List<Fill>, fixed_fills: List<Fill> }

pub fn Bench.new(kit: Kit, tubes: [Frozen<Tube>]) -> Bench {
  Bench {
    kit,
    tubes,
    menu: intermediates.menu(kit, tubes),
    fixed_fills: fixed.every_fill(kit, tubes),
  }
}

// A source, and the new intermediates that are made from it, each from the one before.
pub data Chain {
  source: Source,
  intermediates: List<Fill> = [],
  supply: Supply,        // what the last of those tubes offers
  dye_taken: F64 = 0.0,  // the amount of dye that the first intermediate takes from the source
  effort: F64 = 0.0,
}

fn Chain.dye_taken_with(self, next: Fill) -> F64 {
  if not @intermediates.is_empty() { return @dye_taken }
  F64(next.recipe.dye_volume()) * F64(@supply.strength.nominal)
}

// Adds an intermediate, which comes out at that strength.
pub fn Chain.and_then(self, fill: Fill, strength: Strength) -> Chain {
  Chain {
    source: @source,
    intermediates: @intermediates + [fill],
    supply: Supply { strength, spare: fill.usable() },
    dye_taken: @dye_taken_with(fill),
    effort: @effort + fill.effort(0.0),
  }
}

pub data Route { chain: Chain, standard: Fill }

fn Route.fills(self) -> List<Fill> { @chain.intermediates + [@standard] }

// Returns the steps that follow the route, for a plan that already has `first` steps.
pub fn Route.steps(self, first: Size, target: Size?) -> List<Step> {
  claim result.map(step => step.recipe) == @recipes()
  claim result.size > 0 and result[result.size - 1].target == target

  fills = @fills()
  List.filled_by(fills.size, at => Step {
    source: if at == 0 { @chain.source } else { :step(first + at - 1) },
    recipe: fills[at].recipe,
    tube: fills[at].tube,
    target: if at == fills.size - 1 { target } else { none },
  })
}

// Returns the most that following the route can take from the stock.
pub fn Route.stock_drawn(self) -> Int {
  if @chain.source is not :stock { return 0 }
  (@chain.intermediates.first() else @standard).recipe.dye_span().most
}

pub fn Route.halves_stock_of(self, rival: Route) -> Bool {
  rival.stock_drawn() > 0 and 2 * @stock_drawn() <= rival.stock_drawn()
}

pub spec fn Route.recipes(self) -> [Recipe] {
  @chain.intermediates.map(fill => fill.recipe) + [@standard.recipe]
}

pub fn Route.longest_run(self, pipettes: [Frozen<Pipette>]) -> Int {
  claim (result <= 50) == every recipe in @recipes() { is_allowed(recipe, pipettes) }

  var longest = 0
  fills = @fills()
  for at, fill in fills {
    invariant (longest <= 50) == every done in fills[..at] { is_allowed(done.recipe, pipettes) }

    longest = max(longest, fill.recipe.longest_run(pipettes))
  }

  longest
}

// Chains of the same class can do much the same things, so only the most accurate is followed.
data ChainClass {
  is_from_stock: Bool,
  dye_taken: Int,
  concentration: Int,
  spare: Int,
  dead_volume: Int,
}

fn class_of(source: Source, dye_taken: F64, supply: Supply, tube: Tube) -> ChainClass {
  ChainClass {
    is_from_stock: source is :stock,
    dye_taken: magnitude(dye_taken, 3.0),
    concentration: magnitude(F64(supply.strength.nominal), 3.0),
    spare: magnitude(F64(supply.spare else 0), 2.0),
    dead_volume: tube.dead_volume,
  }
}

fn could_lead_to(strength: Strength, target: Target) -> Bool {
  strength.nominal >= target.concentration
    and (strength.high - strength.low) * hundred_percent
      <= (strength.high + strength.low) * target.tolerance
}

// Adds one more intermediate to each chain, in every way that's worth following. `narrowest` has
// the least spread of each class of chain so far.
fn lengthen(
  chains: [Chain],
  menu: [Fill],
  target: Target,
  edit narrowest: Map<ChainClass, F64>,
) -> List<Chain> {
  var longer = Map<ChainClass, Chain>()
  for chain in chains {
    for fill in menu {
      recipe = fill.recipe
      if not chain.supply.can_give(recipe) { continue }
      strength = recipe.dilute(chain.supply.strength)
      if not could_lead_to(strength, target) { continue }

      supply = Supply { strength, spare: fill.usable() }
      class = class_of(chain.source, chain.dye_taken_with(fill), supply, fill.tube.value)
      if narrowest.get(class) is some(rival) and rival <= strength.spread() { continue }
      narrowest[class] = strength.spread()
      longer[class] = chain.and_then(fill, strength)
    }
  }

  longer.values()
}

// Dye that's already in an intermediate is paid for, so any chain from one comes before the
// stock's.
fn Chain.expense(self) -> (Bool, F64) {
  if @source is :stock { (true, @dye_taken) } else { (false, 0.0) }
}

// Of the chains that can make the standard in one more step, takes the cheapest and then the
// easiest.
pub fn cheapest(chains: [Chain], standard_from: fn(Supply) -> Standard?) -> Route? {
  var best: Route? = none, least_effort = F64.infinity()
  for chain in chains.sorted_by(each => each.expense()) {
    if best is some(route) and route.chain.expense() != chain.expense() { break }
    standard = standard_from(chain.supply) else continue
    if chain.effort + standard.effort < least_effort {
      least_effort = chain.effort + standard.effort
      best = Route { chain, standard: standard.fill }
    }
  }

  best
}

fn finish(bench: Bench, chains: [Chain], target: Target, surplus: Surplus) -> Route? {
  cheapest(
    chains,
    supply => recipes.quick_standard(bench.kit, bench.tubes, supply, target, surplus),
  )
}

// Returns a route with as few new intermediates as it can find. Each of `starts` has none yet.
pub fn find(bench: Bench, starts: [Chain], target: Target, surplus: Surplus) -> Route? {
  // No intermediate helps with a blank.
  if target.concentration == 0 { return finish(bench, starts, target, surplus) }

  var chains = copy starts, narrowest = Map<ChainClass, F64>()
  while not chains.is_empty() {
    if finish(bench, chains, target, surplus) is some(route) { return route }
    chains = lengthen(chains, bench.menu, target, edit narrowest)
  }

  if surplus is :any_that_fits { fixed.find(bench, starts, target) } else { none }
}
