// Plans each series as a whole, so that its standards can be made from one another.

import ./costs { Cost, improves }
import ./drafts { Drafter }
import ./plans { Plan, Step }
import ./requests { Request, Series }
import ./revisions
import ./routes { Bench }
import ./target_lines

// Starts from `typed`, the plan with every point as a target line, and keeps only the changes that
// are for the better.
pub fn replan(request: Request, benches: [Bench], typed: Plan) -> Plan {
  claim result.request == request

  var best = Plan.of(request, typed.steps)
  var drafters = request.series.map(series => Drafter(request, series, typed))
  for at, series in request.series {
    others = without(best, series)
    shared = Cost.of(others)
    replanned = with_series(others, benches, series, edit drafters[at], typed, best.stock_drawn)
    if improves(replanned, best, shared) { best = replanned }
  }

  // So far an intermediate has been kept as long as another line uses it, however large it is. A
  // series with no other lines has had a fresh start already.
  has_other_lines = not request.series.has(Series { start: 0, end: request.targets.size })
  if has_other_lines {
    fresh = from_scratch(request, benches, edit drafters, typed, best.stock_drawn)
    if improves(fresh, best) { best = fresh }
  }

  best
}

// Plans from the weakest to the strongest, and each series when its first point comes up.
fn from_scratch(
  request: Request,
  benches: [Bench],
  edit drafters: [Drafter],
  typed: Plan,
  most_stock: i128,
) -> Plan {
  claim result.request == request

  var made = Plan(request)
  for index in target_lines.weakest_first(request) {
    if request.series_of(index) is not some(at) {
      target_lines.add_target(edit made, benches, index)
    } else if request.series[at].start == index {
      made = with_series(made, benches, request.series[at], edit drafters[at], typed, most_stock)
    }
  }

  made
}

// Leaves out a series' standards, and the intermediates that only they need.
fn without(made: Plan, series: Series) -> Plan {
  claim result.request == made.request

  steps = made.steps.map(step => {
    if step.target is some(index) and series.has(index) {
      Step { ..step, target: none }
    } else {
      step
    }
  })

  revisions.pruned(made.request, steps)
}

// Tries to keep the whole plan's stock within `most_stock`.
fn with_series(
  take made: Plan,
  benches: [Bench],
  series: Series,
  edit drafter: Drafter,
  typed: Plan,
  most_stock: i128,
) -> Plan {
  claim result.request == (old made).request

  steps = drafter.steps_for(made, most_stock - made.stock_drawn)
  made.add_all(steps)

  // That leaves any blank, and now and then a point that only a target line's search finds.
  for index in series.start..series.end {
    if made.standard_for(index) is none and typed.standard_for(index) is not none {
      target_lines.add_target(edit made, benches, index)
    }
  }

  made
}
