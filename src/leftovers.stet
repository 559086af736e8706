// Goes over a finished plan, and makes standards from what its intermediates have left instead of
// from the stock. The searches can't see to that themselves, since a target may be planned before
// the intermediate that suits it.

import ./costs { does_no_harm, is_no_worse, keeps_stroke_limit }
import ./mixing { Strength }
import ./pipettes { Kit }
import ./plans { Plan, may_pass_on }
import ./recipes { Supply }
import ./revisions { own_stock, own_tubes }
import ./routes { Chain, Route }
import ./sweeps { Goal }
import ./units

// Afterward, no standard takes stock if one ordinary step from an intermediate would make it.
pub fn use_up(made: Plan) -> Plan {
  claim result.request == made.request and is_no_worse(result, made)
  claim if keeps_stroke_limit(made) { keeps_stroke_limit(result) }
  claim if made.request.targets.size == 1 { result == made }

  if made.request.targets.size == 1 { return made }  // It has nothing to share.

  // A point's move changes the intermediates that are made from it, which may then suit another.
  var revised = copy made
  while move_standards(edit revised) {}
  checked(revised, made)
}

// Returns a plan that came from `original` by changes that each saved stock, or by none.
fn checked(take revised: Plan, original: Plan) -> Plan {
  proved require revised.request == original.request
  claim result.request == original.request and is_no_worse(result, original)
  claim if keeps_stroke_limit(original) { keeps_stroke_limit(result) }

  if revised.stock_drawn == original.stock_drawn { return original }
  if not does_no_harm(revised, original) { panic("saving stock does no harm") }
  revised
}

// Those that take the most stock get the first turn. Returns whether any was moved.
fn move_standards(edit made: Plan) -> Bool {
  claim made.request == old made.request

  before = made.stock_drawn
  takers = List
    .filled_by(made.steps.size, at => at)
    .filter(at => own_stock(made, at) > 0)
    .sorted_by(at => -own_stock(made, at))
    .filter_map(at => made.steps[at].target)
  for index in takers {
    at = made.standard_for(index) else panic("a move keeps every standard")
    if own_stock(made, at) == 0 { continue }  // An earlier one has come to share its intermediate.
    if route_from_spare(made, at, index) is some(route) {
      made = revisions.rerouted(made, at, route)
    }
  }

  made.stock_drawn < before
}

// Returns what the intermediates could give to the standard `at`, for target `index`. Of those with
// the same range, only the one with the most to spare is worth a sweep.
fn supplies_for(made: Plan, at: Size, index: Size) -> List<Chain> {
  own = own_tubes(made, at)
  var fullest = Map<Strength, Size>()
  for from, step in made.steps {
    if step.target is not none or own.has(from) { continue }
    if made.last_standards[from] is some(last) and not may_pass_on(made.request, last, index) {
      continue
    }

    edit kept = fullest.get_or_insert(made.strengths[from], from)
    if made.spare(from) > made.spare(kept) { kept = from }
  }

  fullest.map((strength, from) => Chain {
    source: :step(from),
    supply: Supply { strength, spare: made.spare(from) },
  })
}

// Returns the easiest single step that makes the standard `at` from an intermediate.
fn route_from_spare(made: Plan, at: Size, index: Size) -> Route? {
  request = made.request
  (kit, goal) = (Kit { pipettes: request.pipettes }, goal_of(made, at))
  routes.cheapest(
    supplies_for(made, at, index),
    supply => sweeps.swept_standard(kit, request.tubes, supply, request.targets[index], goal),
  )
}

// Returns what a tube has to be like, for its own target and for all that's made from it.
fn goal_of(made: Plan, at: Size) -> Goal {
  var goal = match made.steps[at].target {
    some(index) => Goal.of(made.request.targets[index])
    none => Goal { low: 0, high: 2 * units.max_concentration, volume: 0 }
  }

  for child, step in made.steps {
    if step.source == :step(at) { goal = goal.and_to_make(step.recipe, goal_of(made, child)) }
  }

  goal
}
