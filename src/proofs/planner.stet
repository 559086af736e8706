// Adding targets, series or a larger pipette to a request never costs a target that could be met.
// The search isn't proved to finish without a panic, so each claim supposes that it does.

part of planner

import ../choices

spec fn has_same_bench(a: Request, b: Request) -> Bool {
  a.stock == b.stock and a.pipettes == b.pipettes and a.tubes == b.tubes
}

pub proof fn series_cost_no_target_or_stock(request: Request, typed: Request) {
  require typed == Request { ..request, series: [] }
  claim if plan(request) returns as_series and plan(typed) returns as_lines {
    (every index, _ in request.targets {
      if is_met(as_lines, index) { is_met(as_series, index) }
    })
      and if every index, _ in request.targets {
        is_met(as_series, index) == is_met(as_lines, index)
      } {
        plans.most_drawn(as_series.steps, :stock) <= plans.most_drawn(as_lines.steps, :stock)
      }
  }
}

// The others may be target lines or series, and the target itself may be a point.
pub proof fn met_alone_is_met_among_others(alone: Request, together: Request, index: Size) {
  require has_same_bench(alone, together), index < together.targets.size
  require alone.targets == [together.targets[index]], alone.series.is_empty()
  claim if plan(alone) returns by_itself and plan(together) returns among_others {
    if is_met(by_itself, 0) { is_met(among_others, index) }
  }
}

pub proof fn suggested_tolerance_is_met(
  first: Request,
  target: Target,
  second: Request,
  index: Size,
) {
  require has_same_bench(first, second), index < second.targets.size
  claim if obstacle(first, target) returns reason and plan(second) returns made {
    if reason is :needs_tolerance(tolerance)
        and second.targets[index] == Target { ..target, tolerance } {
      is_met(made, index)
    }
  }
}

spec fn is_within_fifty(recipe: Recipe) -> Bool {
  (recipe.dye?.strokes else 0) <= 50 and (recipe.diluent?.strokes else 0) <= 50
}

// The new pipette may be listed anywhere, and the second request may have other targets too.
pub proof fn larger_pipette_loses_no_target(alone: Request, more: Request, at: Size, index: Size) {
  require alone.stock == more.stock and alone.tubes == more.tubes
  require at < more.pipettes.size, alone.pipettes == more.pipettes[..at] + more.pipettes[at + 1..]
  require every pipette in alone.pipettes { pipette.highest < more.pipettes[at].highest }
  require index < more.targets.size, alone.targets == [more.targets[index]], alone.series.is_empty()
  claim if plan(alone) returns without_it and plan(more) returns with_it {
    if is_met(without_it, 0) and every step in without_it.steps { is_within_fifty(step.recipe) } {
      is_met(with_it, index)
    }
  }

  if plan(alone) returns without_it and plan(more) returns with_it and is_met(without_it, 0) {
    prove with_it.request == more
    larger_pipette_keeps_every_bench(alone, more, at)
    if every step in without_it.steps { is_within_fifty(step.recipe) } {
      prove every recipe in recipes_of(without_it) { is_allowed(recipe, more.pipettes) }
      prove every bench in benches_of(alone) {
        if is_found_on(alone, bench, alone.targets[0], recipes_of(without_it)) {
          is_found_on(more, bench, more.targets[index], recipes_of(without_it))
        }
      }
    }
  }
}

proof fn larger_pipette_keeps_every_bench(alone: Request, more: Request, at: Size) {
  require alone.tubes == more.tubes, alone.pipettes.size > 0
  require at < more.pipettes.size, alone.pipettes == more.pipettes[..at] + more.pipettes[at + 1..]
  require every pipette in alone.pipettes { pipette.highest < more.pipettes[at].highest }
  require benches_of(alone) returns _, benches_of(more) returns _
  claim every bench in benches_of(alone) { benches_of(more).has(bench) } by {
    larger_pipette_keeps_every_kit(alone.pipettes, more.pipettes, at, bench.kit)
  }
}

proof fn larger_pipette_keeps_every_kit(
  fewer: List<Frozen<pipettes.Pipette>>,
  more: List<Frozen<pipettes.Pipette>>,
  at: Size,
  kit: Kit,
) {
  require at < more.size, fewer == more[..at] + more[at + 1..], fewer.size > 0
  require every pipette in fewer { pipette.highest < more[at].highest }
  claim if kits(fewer) returns before and kits(more) returns after {
    if before.has(kit) { after.has(kit) }
  }

  prove every largest in fewer {
    fewer.filter(pipette => pipette.highest <= largest.highest)
      == more.filter(pipette => pipette.highest <= largest.highest)
  } by {
    filter_skips_larger(more, at, largest.highest)
  }

  prove every largest in fewer { more.has(largest) }

  if fewer.max_by(pipette => pipette.highest) is some(top) {
    prove fewer.has(top)
    prove fewer.filter(pipette => pipette.highest <= top.highest) == fewer
  }
}

proof fn filter_skips_larger(more: [Frozen<pipettes.Pipette>], at: Size, highest: Int) {
  require at < more.size, highest < more[at].highest
  claim (more[..at] + more[at + 1..]).filter(pipette => pipette.highest <= highest)
    == more.filter(pipette => pipette.highest <= highest)
}
