// Rebuilds a finished plan with other steps, and checks that the new one is no worse.

import ./pipettes { StrokeLimit }
import ./planner { is_met }
import ./plans { Plan, Source, Step }
import ./requests { Request }
import ./routes { is_allowed }

// It meets every target that the rival does, and takes more stock only if it meets another too.
pub spec fn is_no_worse(made: Plan, rival: Plan) -> Bool {
  (every index, _ in rival.request.targets {
    if is_met(rival, index) { is_met(made, index) }
  })
    and (made.stock_drawn <= rival.stock_drawn
      or any index, _ in made.request.targets { is_met(made, index) and not is_met(rival, index) })
}

pub spec fn keeps_stroke_limit(made: Plan) -> Bool {
  every step in made.steps { is_allowed(step.recipe, made.request.pipettes) }
}

pub fn with_steps(take made: Plan, steps: [Step]) -> Plan {
  claim result.request == (old made).request and result.steps == (old made).steps + steps

  // allow(slow-guard): checking each step is what lets the search go unproved.
  for step in steps { made.add(step) }
  made
}

// Leaves out the intermediates that no standard needs.
pub fn pruned(request: Request, steps: [Step]) -> Plan {
  claim result.request == request

  var is_kept = steps.map(step => step.target is not none)
  for at, step in reverse steps {
    if is_kept[at] and dye_source(step) is :step(from) { is_kept[from] = true }
  }

  var rest = Plan(request), moved_to = Map<Source, Source>()
  moved_to[:stock] = :stock
  for at, step in steps {
    if not is_kept[at] { continue }
    moved_to[:step(at)] = :step(rest.steps.size)
    rest = with_steps(rest, [Step { ..step, source: moved_to[dye_source(step)] }])
  }

  rest
}

// A blank's step may name an intermediate, but takes nothing from it.
fn dye_source(step: Step) -> Source {
  if step.recipe.dye is none { :stock } else { step.source }
}

pub fn run_of(made: Plan, step: Step) -> Int {
  routes.longest_run(step.recipe, made.request.pipettes)
}

fn meets_all_of(made: Plan, rival: Plan) -> Bool {
  rival.request.targets.size.all_below(
    index => rival.standard_for(index) is none or made.standard_for(index) is not none
  )
}

pub fn does_no_harm(made: Plan, rival: Plan) -> Bool {
  proved require made.request == rival.request
  claim if result { keeps_stroke_limit(made) and is_no_worse(made, rival) }

  made.steps.all(step => run_of(made, step) <= StrokeLimit.long.strokes)
    and meets_all_of(made, rival)
    and (made.stock_drawn <= rival.stock_drawn or not meets_all_of(rival, made))
}
