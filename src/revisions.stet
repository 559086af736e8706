// Rebuilds a finished plan with some of its steps replaced or left out.

import ./plans { Plan, Source, Step }
import ./requests { Request }
import ./routes { Route }

// Leaves out the intermediates that no standard needs.
pub fn pruned(take request: Request, steps: [Step]) -> Plan {
  claim result.request == request

  var is_kept = steps.map(step => step.target is not none)
  for at, step in reverse steps {
    if is_kept[at] and dye_source(step) is :step(from) { is_kept[from] = true }
  }

  var rest = Plan(request), moved_to = Map<Source, Source>()
  moved_to[:stock] = :stock
  for at, step in steps {
    if not is_kept[at] { continue }
    moved_to[:step(at)] = :step(rest.steps.size)
    rest.add_all([Step { ..step, source: moved_to[dye_source(step)] }])
  }

  rest
}

// A blank's step may name an intermediate, but takes nothing from it.
fn dye_source(step: Step) -> Source {
  if step.recipe.dye is none { :stock } else { step.source }
}

// Returns a tube, and then each intermediate before it that leads to nothing else.
pub fn own_tubes(made: Plan, at: Size) -> List<Size> {
  var own: List<Size> = [at], last = at
  while dye_source(made.steps[last]) is :step(from)
      and made.steps[from].target is none
      and made.drawn[from] == made.steps[last].recipe.dye_span().most {
    own.push(from)
    last = from
  }

  own
}

// Returns the stock that a tube takes, with the intermediates that only it uses.
pub fn own_stock(made: Plan, at: Size) -> Int {
  own_tubes(made, at).sum(tube => {
    step = made.steps[tube]
    if step.source is :stock { step.recipe.dye_span().most } else { 0 }
  })
}

// Makes the standard `at` by another route. It and all that's made from it go at the end of the
// plan, since its new source may have come after them.
pub fn rerouted(made: Plan, at: Size, route: Route) -> Plan {
  claim result.request == made.request

  var steps = copy made.steps + route.steps(made.steps.size, none)
  var moved_to = Map.of_pairs([(at, steps.size - 1)])
  for position, step in made.steps {
    if step.source is :step(from) and moved_to.get(from) is some(to) {
      moved_to[position] = steps.size
      steps.push(Step { ..step, source: :step(to) })
    }
  }

  for from, to in moved_to { steps[to].target = steps[from].target.take() }
  pruned(copy made.request, steps)
}
