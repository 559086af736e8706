// Using series never costs a target or any stock, so what's proved of target lines holds for points
// too. The search isn't proved to finish without a panic, so each claim supposes that it does.

part of curves

pub proof fn series_cost_no_target_or_stock(request: Request, typed: Request) {
  require typed == Request { ..request, series: [] }
  claim if plan(request) returns as_series and plan(typed) returns as_lines {
    (every index, _ in request.targets {
      if is_met(as_lines, index) { is_met(as_series, index) }
    })
      and if every index, _ in request.targets {
        is_met(as_series, index) == is_met(as_lines, index)
      } {
        plans.most_drawn(as_series.steps, :stock) <= plans.most_drawn(as_lines.steps, :stock)
      }
  }
}

pub proof fn met_alone_is_met_among_series(alone: Request, together: Request, index: Size) {
  require index < together.targets.size
  require alone == Request { ..together, targets: [together.targets[index]], series: [] }
  claim if plan(alone) returns by_itself and plan(together) returns among_others {
    if is_met(by_itself, 0) { is_met(among_others, index) }
  }

  planner.met_alone_is_met_among_others(alone, together.as_target_lines(), index)
}
