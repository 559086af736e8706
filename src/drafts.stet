// Chooses the steps for one series, by hanging its branches on the stock or on tubes that are
// already made.

import ./branches { Branch, Demand, Level, Search }
import ./choices
import ./costs { Cost, Work }
import ./floats { rounding_error }
import ./links { Catalog, Grain, Link }
import ./mixing { Strength }
import ./pipettes { Kit, StrokeLimit }
import ./plans { Plan, Source, Step }
import ./recipes { Supply }
import ./requests { Request, Series, Target }
import ./routes { Bench, Chain }

// Steps to add to a plan, for a series' first few points.
data Draft { steps: List<Step> = [], supplies: Map<Source, Supply>, cost: Cost = Cost {} }

// Returns false if a standard turns out to be just outside its tolerance.
fn Draft.add(edit self, made: Plan, source: Source, branch: Branch) -> Bool {
  (recipe, tube) = (branch.fill.recipe, branch.fill.tube)
  strength = recipe.dilute(@supplies[source].strength)
  if edit @supplies[source].spare is some(left) { left -= recipe.dye_span().most }

  var spare = recipe.least() - tube.dead_volume
  if branch.target is some(index) {
    target = made.request.targets[index]
    if not strength.is_within(target.tolerance, target.concentration) { return false }
    spare -= target.volume
  }

  filled: Source = :step(made.steps.size + @steps.size)
  @steps.push(Step { source, recipe, tube, target: branch.target })
  @supplies[filled] = Supply { strength, spare }
  for child in branch.children {
    if not @add(made, filled, child.value) { return false }
  }

  true
}

// Visits the easiest branch that each link from a supply to this level can carry, for each point
// that it might end at.
fn each_branch(
  supply: Supply,
  ways: [Link],
  level: Level,
  demands: [Demand],
  limit: StrokeLimit,
  visit: fn(branches.Need, Frozen<Branch>),
) {
  low = F64(supply.strength.low) * (1.0 + rounding_error)
  high = F64(supply.strength.high) * (1.0 - rounding_error)
  for link in ways {
    if not supply.can_give(link.fill.recipe) { continue }
    var reached = level.start
    for demand in demands {
      if demand.need.end == reached { continue }
      need = demand.need.through(link, level, limit) else continue
      if need.low <= low and high <= need.high {
        reached = need.end
        visit(need, demand.branch(link, level))
      }
    }
  }
}

// The slow part of one series' search. It doesn't depend on the rest of the plan, so it's done
// once, however often the series is planned.
pub type Drafter { search: Search, catalog: Catalog, demands: Map<StrokeLimit, List<List<Demand>>> }

// Keeps to `allowance` of stock, unless taking more meets more points.
fn Drafter.best_draft(edit self, made: Plan, limit: StrokeLimit, allowance: i128) -> Draft {
  demands = @demands[limit]
  supplies = Map.of(choices.sources(made), chain => (chain.source, chain.supply))

  // The best draft for the points before each one.
  var best = Map.of_pairs([(@search.start, Draft { supplies })])
  for start in @search.start..@search.end {
    draft = copy best[start]
    passed_over = if @search.required.has(start) { Work { lost: 1 } } else { Work { unmet: 1 } }
    without = Cost { ..draft.cost, work: draft.cost.work.plus(passed_over) }
    if without.beats_draft(best.get(start + 1)?.cost, allowance) {
      best[start + 1] = Draft { ..draft, cost: without }
    }

    for at, level in @search.levels {
      if level.start != start or demands[at].is_empty() { continue }
      for source, supply in draft.supplies {
        if not supply.has_dye_for(made.request.targets[start]) { continue }
        ways = @catalog.between(made.request, supply.strength.nominal, level.wanted)
        each_branch(supply, ways.value, level, demands[at], limit, (need, branch) => {
          stock = draft.cost.stock + if source is :stock { need.drawn } else { 0 }
          cost = Cost { stock, work: draft.cost.work.plus(need.work) }
          if not cost.beats_draft(best.get(need.end)?.cost, allowance) { return }
          var longer = Draft { ..draft, cost }
          if longer.add(made, source, branch.value) { best[need.end] = longer }
        })
      }
    }
  }

  best[@search.end]
}

// Returns the concentrations of the intermediates that lead to a target's standard in this plan.
fn intermediates_before(plan: Plan, index: Size) -> List<i128> {
  var at = plan.standard_for(index) else return [], found = List<i128>()
  while plan.steps[at].source is :step(from) {
    found.push(plan.strengths[from].nominal)
    at = from
  }

  found
}

// Returns the concentrations of the intermediates that it takes to get from there to a target.
fn intermediates_between(bench: Bench, from: Strength, target: Target) -> List<i128> {
  start = Chain { source: :stock, supply: Supply { strength: from, spare: none } }
  route = routes.find(bench, [start], target, :up_to_double) else return []
  var strength = from, found = List<i128>()
  for fill in route.chain.intermediates {
    strength = fill.recipe.dilute(strength)
    found.push(strength.nominal)
  }

  found
}

// Returns the concentration that splits a dilution into two equal ones, if each is at least
// twofold.
fn halfway(from: i128, to: i128) -> i128? {
  if from < 4 * to { return none }
  each_step = (F64(from) / F64(to)).sqrt()
  thousandths = (1000.0 * each_step).round().to_int() else panic("a blank isn't searched for")
  to * thousandths / 1000
}

// An intermediate could have any concentration. Those that are tried are the ones that the points
// use as target lines, and the ones that lead from each point to the next, by round volumes or in
// two equal steps.
fn levels_for(typed: Plan, start: Size, end: Size, edit catalog: Catalog) -> List<Level> {
  request = typed.request
  bench = Bench(Kit { pipettes: request.pipettes }, request.tubes)
  smallest = request.pipettes.map(pipette => pipette.lowest).min() else return []
  var levels = List<Level>(), previous = request.stock.strength(), seen = Set<i128>()
  for index in start..end {
    target = request.targets[index]
    var useful = intermediates_before(typed, index) + intermediates_between(bench, previous, target)
    if catalog.between(request, previous.nominal, target).value.is_empty() {
      if halfway(previous.nominal, target.concentration) is some(middle) { useful.push(middle) }
    }

    for concentration in useful.sorted().reversed() {
      if not seen.add(concentration) { continue }
      wanted = Target { ..target, concentration, volume: smallest }
      levels.push(Level { wanted, start: index, is_standard: false })
    }

    levels.push(Level { wanted: target, start: index, is_standard: true })
    previous = Strength.labeled(target.concentration, request.stock.error)
  }

  levels
}

// A series' search takes time for each pair of its points. This many take several seconds in all.
const most_fine_pairs = 6 * 24 * 24

// A coarse search is a few times as quick, for a little more stock. It might also miss a point, so
// it's only for a series whose points are all `required`, which can't be lost.
fn grain_for(request: Request, series: Series, required: Set<Size>) -> Grain {
  pairs = request.series.sum(each => (each.end - each.start).pow(2))
  if pairs > most_fine_pairs and required.size == series.end - series.start {
    :coarse
  } else {
    :fine
  }
}

// `typed` is the plan with every point as a target line.
pub fn Drafter.new(request: Request, series: Series, typed: Plan) -> Drafter {
  (start, targets) = (series.start, request.targets)
  end = start + targets[start..series.end].count(target => target.concentration > 0)
  required = Set.of(typed.steps.filter_map(step => step.target).filter(index => series.has(index)))
  var catalog = Catalog(grain_for(request, series, required))
  levels = levels_for(typed, start, end, edit catalog)
  search = Search { start, end, levels, required }
  limits: List<StrokeLimit> = [:usual, :long]
  demands = Map.of(limits, limit => (limit, search.demands(request, limit, edit catalog)))
  Drafter { search, catalog, demands }
}

// Returns steps to add to `made` for the series' points, other than a blank.
pub fn Drafter.steps_for(edit self, made: Plan, allowance: i128) -> List<Step> {
  usual = @best_draft(made, :usual, allowance)
  if usual.cost.stock == 0 { return usual.steps }
  half = usual.cost.stock / 2
  long = @best_draft(made, :long, half)
  if long.cost.stock <= half and long.cost.work.flaws() <= usual.cost.work.flaws() {
    long.steps
  } else {
    usual.steps
  }
}
