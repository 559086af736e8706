// A tree of dilutions that's safe to follow, as Plan's claims say, and the stock to order for it.
// The search only proposes steps, and `add` is the one way to put a step in a plan. Whether the
// steps are thrifty, or keep to the limits on strokes, is up to the search.

import ./mixing { Recipe, Strength }
import ./requests { Request, Tube }
import ./units { Volume, hundred_percent }

pub type Source = stock | step(Size)

// Fills one tube. It's the standard for the request's target at that position, or else an
// intermediate.
pub data Step { source: Source, recipe: Recipe, tube: Frozen<Tube>, target: Size? }

pub type Plan {
  pub readonly request: Request,
  pub readonly steps: List<Step>,
  pub readonly strengths: List<Strength>,  // one for each step

  // For each step, the target of the last standard that its dye has been in, counting its own.
  pub readonly last_standards: List<Size?>,
  pub readonly stock_drawn: i128,
  pub readonly drawn: List<Int>,  // one for each step
}
  claim @strengths.size == @steps.size and @drawn.size == @steps.size
  claim @last_standards.size == @steps.size
  claim @stock_drawn == most_drawn(@steps, :stock) and @stock_drawn >= 0
  claim @stock_drawn <= @steps.size * 2 * units.max_volume
  claim every at, _ in @steps {
    @drawn[at] == most_drawn(@steps, :step(at)) and @drawn[at] >= 0
  }

  // Only the technician's own equipment is used.
  claim every step in @steps { is_on_bench(@request, step) }

  // No tube overflows.
  claim every step in @steps { step.recipe.most() <= step.tube.capacity }

  // No tube gives more than it holds.
  claim every at, step in @steps {
    most_drawn(@steps, :step(at)) + step.tube.dead_volume <= step.recipe.least()
  }

  // Dye comes from the stock or from a tube that's already made.
  claim every at, step in @steps {
    match step.source {
      :stock => @last_standards[at] == step.target
      :step(from) => from < at and @last_standards[at] == (step.target else @last_standards[from])
    }
  }

  // Dye leaves a standard only if that's in a series, and reaches only its later points.
  claim every step in @steps {
    if step.source is :step(from)
        and from < @steps.size
        and @last_standards[from] is some(earlier) {
      may_pass_on(@request, earlier, step.target)
    }
  }

  // Each range follows from its source's.
  claim every at, step in @steps {
    match step.source {
      :stock => @strengths[at] == step.recipe.dilute(@request.stock.strength())
      :step(from) => from < at and @strengths[at] == step.recipe.dilute(@strengths[from])
    }
  }

  // Each standard is what was asked for, even after all that's drawn from it.
  claim every at, step in @steps {
    if step.target is some(index) {
      index < @request.targets.size
        and satisfies(step, @strengths[at], @request.targets[index])
        and most_drawn(@steps, :step(at)) + @request.targets[index].volume + step.tube.dead_volume
          <= step.recipe.least()
    }
  }

// Whether dye that has been in one target's standard may go into another's, or into an
// intermediate.
pub fn may_pass_on(request: Request, from: Size, to: Size?) -> Bool {
  if to is some(later) {
    request.is_earlier_in_series(from, later)
  } else {
    request.series_of(from) is not none
  }
}

pub spec fn most_drawn(steps: [Step], source: Source) -> Int {
  steps.sum(step => if step.source == source { step.recipe.dye_span().most } else { 0 })
}

pub spec fn is_met(made: Plan, index: Int) -> Bool {
  any step in made.steps { step.target is some(met) and met == index }
}

pub spec fn recipes_of(made: Plan) -> [Recipe] { made.steps.map(step => step.recipe) }

spec fn is_on_bench(request: Request, step: Step) -> Bool {
  request.tubes.has(step.tube)
    and (if step.recipe.dye is some(dye) { request.pipettes.has(dye.pipette) })
    and (if step.recipe.diluent is some(diluent) { request.pipettes.has(diluent.pipette) })
}

// Both ends of the range are within tolerance, and the whole volume can be pipetted out.
pub spec fn satisfies(step: Step, strength: Strength, target: requests.Target) -> Bool {
  strength.low * hundred_percent >= target.concentration * (hundred_percent - target.tolerance)
    and strength.high * hundred_percent
      <= target.concentration * (hundred_percent + target.tolerance)
    and step.recipe.least() - step.tube.dead_volume >= target.volume
}

pub fn Plan.new(take request: Request) -> Plan {
  claim result.request == request and result.steps.is_empty()

  Plan { request, steps: [], strengths: [], last_standards: [], stock_drawn: 0, drawn: [] }
}

pub fn Plan.strength_of(self, source: Source) -> Strength {
  match source {
    :stock => @request.stock.strength()
    :step(at) => @strengths[at]
  }
}

fn Plan.last_standard_of(self, source: Source) -> Size? {
  match source {
    :stock => none
    :step(at) => @last_standards[at]
  }
}

// Returns how much can still be pipetted out of the tube that this step filled.
pub fn Plan.usable(self, at: Size) -> Int {
  @steps[at].recipe.least() - @steps[at].tube.dead_volume - @drawn[at]
}

// Returns how much of that may go into other tubes. A standard keeps its target's volume.
pub fn Plan.spare(self, at: Size) -> Int {
  index = @steps[at].target else return @usable(at)
  @usable(at) - @request.targets[index].volume
}

pub type Refusal =
  | not_on_bench
  | overflows
  | underfilled
  | bad_source
  | source_runs_dry
  | misses_target

pub fn Plan.refusal(self, step: Step) -> Refusal? {
  recipe = step.recipe
  if not @request.tubes.has(step.tube) { return :not_on_bench }
  if recipe.dye is some(dye) and not @request.pipettes.has(dye.pipette) { return :not_on_bench }
  if recipe.diluent is some(diluent) and not @request.pipettes.has(diluent.pipette) {
    return :not_on_bench
  }

  if recipe.most() > step.tube.capacity { return :overflows }
  usable = recipe.least() - step.tube.dead_volume
  if usable < 0 { return :underfilled }

  if step.source is :step(from) {
    if from >= @steps.size { return :bad_source }
    if @last_standards[from] is some(earlier) and not may_pass_on(@request, earlier, step.target) {
      return :bad_source
    }

    if recipe.dye_span().most > @spare(from) { return :source_runs_dry }
  }

  index = try step.target
  target = @request.targets.get(index) else return :misses_target
  if usable < target.volume { return :underfilled }
  strength = recipe.dilute(@strength_of(step.source))
  if strength.is_within(target.tolerance, target.concentration) { none } else { :misses_target }
}

pub fn Plan.add(edit self, step: Step) {
  require @refusal(step) is none
  claim @steps == old @steps + [step] and @request == old @request

  strength = step.recipe.dilute(@strength_of(step.source))
  last_standard = step.target else @last_standard_of(step.source)
  match step.source {
    :stock => @stock_drawn += step.recipe.dye_span().most
    :step(from) => @drawn[from] += step.recipe.dye_span().most
  }

  @steps.push(step)
  @strengths.push(strength)
  @last_standards.push(last_standard)
  @drawn.push(0)
}

pub fn Plan.add_all(edit self, steps: [Step]) {
  claim @steps == old @steps + steps and @request == old @request

  // allow(slow-guard): checking each step is what lets the search go unproved.
  for step in steps { @add(step) }
}

pub fn Plan.of(take request: Request, steps: [Step]) -> Plan {
  claim result.request == request and result.steps == steps

  var made = Plan(request)
  made.add_all(steps)
  made
}

// Returns the position of the step that meets this target, or none if the target isn't met.
pub fn Plan.standard_for(self, index: Size) -> Size? {
  claim (result is none) == every step in @steps { step.target != index }
  claim if result is some(at) {
    @steps[at].target == index and satisfies(@steps[at], @strengths[at], @request.targets[index])
  }

  @steps.find_where(step => step.target == index)
}

const microliter = 1_000_000

// What to buy. A stock with no `sold_by` comes in one vial, of any whole number of microliters.
pub data Order { vials: i128, vial_size: i128 }

// Returns none if there's nothing to buy. `on_hand` is what's in the open vial, which keeps a dead
// volume like any other.
pub fn Plan.stock_order(self, on_hand: Volume) -> Order? {
  claim never panics

  spec stock = @request.stock
  spec to_buy = most_drawn(@steps, :stock) - max(on_hand - stock.dead_volume, 0)
  claim (result is none) == (to_buy <= 0)
  claim if result is some(order) {
    match stock.sold_by {
      some(size) => order.vial_size == size
      none => order.vials == 1
        and order.vial_size % microliter == 0
        and 0 <= order.vial_size - (to_buy + stock.dead_volume) < microliter
    }
  }

  dead_volume = @request.stock.dead_volume
  lacking = @stock_drawn - max(on_hand - dead_volume, 0)
  if lacking <= 0 { return none }
  if @request.stock.sold_by is some(vial_size) {
    return Order { vials: portions_to_cover(lacking, vial_size - dead_volume), vial_size }
  }

  microliters = portions_to_cover(lacking + dead_volume, microliter)
  Order { vials: 1, vial_size: microliters * microliter }
}

fn portions_to_cover(volume: i128, portion: Int) -> i128 { (volume + portion - 1) / portion }
