// Rebuilds a finished plan with other steps, and checks that the new one is no worse.

import ./mixing { is_allowed }
import ./pipettes { StrokeLimit }
import ./plans { Plan, Source, Step, is_met }
import ./requests { Request }
import ./routes { Route }

// It meets every target that the rival does, and takes more stock only if it meets another too.
pub spec fn is_no_worse(made: Plan, rival: Plan) -> Bool {
  (every index, _ in rival.request.targets {
    if is_met(rival, index) { is_met(made, index) }
  })
    and (made.stock_drawn <= rival.stock_drawn
      or any index, _ in made.request.targets { is_met(made, index) and not is_met(rival, index) })
}

pub spec fn keeps_stroke_limit(made: Plan) -> Bool {
  every step in made.steps { is_allowed(step.recipe, made.request.pipettes) }
}

// Leaves out the intermediates that no standard needs.
pub fn pruned(take request: Request, steps: [Step]) -> Plan {
  claim result.request == request

  var is_kept = steps.map(step => step.target is not none)
  for at, step in reverse steps {
    if is_kept[at] and dye_source(step) is :step(from) { is_kept[from] = true }
  }

  var rest = Plan(request), moved_to = Map<Source, Source>()
  moved_to[:stock] = :stock
  for at, step in steps {
    if not is_kept[at] { continue }
    moved_to[:step(at)] = :step(rest.steps.size)
    rest.add_all([Step { ..step, source: moved_to[dye_source(step)] }])
  }

  rest
}

// A blank's step may name an intermediate, but takes nothing from it.
fn dye_source(step: Step) -> Source {
  if step.recipe.dye is none { :stock } else { step.source }
}

// Returns a tube, and then each intermediate before it that leads to nothing else.
pub fn own_tubes(made: Plan, at: Size) -> List<Size> {
  var own: List<Size> = [at], last = at
  while dye_source(made.steps[last]) is :step(from)
      and made.steps[from].target is none
      and made.drawn[from] == made.steps[last].recipe.dye_span().most {
    own.push(from)
    last = from
  }

  own
}

// Returns the stock that a tube takes, with the intermediates that only it uses.
pub fn own_stock(made: Plan, at: Size) -> Int {
  own_tubes(made, at).sum(tube => {
    step = made.steps[tube]
    if step.source is :stock { step.recipe.dye_span().most } else { 0 }
  })
}

// Makes the standard `at` by another route. It and all that's made from it go at the end of the
// plan, since its new source may have come after them.
pub fn rerouted(made: Plan, at: Size, route: Route) -> Plan {
  claim result.request == made.request

  var steps = copy made.steps + route.steps(made.steps.size, none)
  var moved_to = Map.of_pairs([(at, steps.size - 1)])
  for position, step in made.steps {
    if step.source is :step(from) and moved_to.get(from) is some(to) {
      moved_to[position] = steps.size
      steps.push(Step { ..step, source: :step(to) })
    }
  }

  for from, to in moved_to { steps[to].target = steps[from].target.take() }
  pruned(copy made.request, steps)
}

// Returns a plan that came from `original` by changes that each saved stock, or by none.
pub fn checked(take revised: Plan, original: Plan) -> Plan {
  proved require revised.request == original.request
  claim result.request == original.request and is_no_worse(result, original)
  claim if keeps_stroke_limit(original) { keeps_stroke_limit(result) }

  if revised.stock_drawn == original.stock_drawn { return original }
  if not does_no_harm(revised, original) { panic("saving stock does no harm") }
  revised
}

fn meets_all_of(made: Plan, rival: Plan) -> Bool {
  rival.request.targets.size.all_below(
    index => rival.standard_for(index) is none or made.standard_for(index) is not none
  )
}

pub fn does_no_harm(made: Plan, rival: Plan) -> Bool {
  proved require made.request == rival.request
  claim if result { keeps_stroke_limit(made) and is_no_worse(made, rival) }

  made.steps.all(step => step.recipe.longest_run(made.request.pipettes) <= StrokeLimit.long.strokes)
    and meets_all_of(made, rival)
    and (made.stock_drawn <= rival.stock_drawn or not meets_all_of(rival, made))
}
