// Adding targets to a request never costs one that could be met. The search isn't proved to finish
// without a panic, so each claim lists the searches that it supposes do.

part of planner

import ../mixing

spec fn has_same_bench(a: Request, b: Request) -> Bool {
  a.stock == b.stock and a.pipettes == b.pipettes and a.tubes == b.tubes
}

pub proof fn met_alone_is_met_among_others(alone: Request, together: Request, index: Size) {
  require has_same_bench(alone, together), index < together.targets.size
  require alone.targets == [together.targets[index]]
  claim if usual_bench(alone) returns bench
      and usual_bench(together) returns other_bench
      and route_from_stock_alone(alone, bench, alone.targets[0]) returns _
      and route_from_stock_alone(together, other_bench, together.targets[index]) returns _
      and plan(alone) returns by_itself
      and plan(together) returns among_others {
    if is_met(by_itself, 0) { is_met(among_others, index) }
  }
}

pub proof fn suggested_tolerance_is_met(
  first: Request,
  target: Target,
  second: Request,
  index: Size,
) {
  require has_same_bench(first, second), index < second.targets.size
  claim if usual_bench(first) returns bench
      and usual_bench(second) returns other_bench
      and is_reachable(first, bench, second.targets[index]) returns _
      and route_from_stock_alone(second, other_bench, second.targets[index]) returns _
      and obstacle(first, target) returns found
      and plan(second) returns made {
    if found is :needs_tolerance(tolerance)
        and second.targets[index] == Target { ..target, tolerance } {
      is_met(made, index)
    }
  }
}

// The new pipette may be listed anywhere, and the second request may have other targets too.
pub proof fn larger_pipette_loses_no_target(alone: Request, more: Request, at: Size, index: Size) {
  require alone.stock == more.stock and alone.tubes == more.tubes
  require at < more.pipettes.size, alone.pipettes == more.pipettes[..at] + more.pipettes[at + 1..]
  require every pipette in alone.pipettes { pipette.highest < more.pipettes[at].highest }
  require index < more.targets.size, alone.targets == [more.targets[index]]
  claim if plan(alone) returns without_it and plan(more) returns with_it {
    if is_met(without_it, 0) and every step in without_it.steps { is_within_fifty(step.recipe) } {
      is_met(with_it, index)
    }
  }
}

spec fn is_within_fifty(recipe: mixing.Recipe) -> Bool {
  (recipe.dye?.strokes else 0) <= 50 and (recipe.diluent?.strokes else 0) <= 50
}
