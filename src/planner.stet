// Decides which tubes to make. It can't break a rule, since the plan checks each step, but it may
// overlook a way to meet a target.

import ./plans { Plan, Step }
import ./recipes { Supply }
import ./requests { Request }

pub fn plan(request: Request) -> Plan {
  claim result.request == request

  var made = Plan(request)
  supply = Supply { strength: request.stock.strength(), spare: none }
  for index, target in request.targets {
    found = recipes.best_standard(request, supply, target, :up_to_double)
      else recipes.best_standard(request, supply, target, :any_that_fits)
    if found?.fill is some(fill) {
      made.add(Step { source: :stock, recipe: fill.recipe, tube: fill.tube, target: index })
    }
  }

  made
}

// Why a target wasn't met.
pub type Obstacle = stronger_than_stock | no_tube_holds_it | no_recipe_found

pub fn obstacle(request: Request, target: requests.Target) -> Obstacle {
  if target.concentration > request.stock.concentration { return :stronger_than_stock }
  if recipes.needed_volume(request.tubes, target) is none { return :no_tube_holds_it }
  :no_recipe_found
}
