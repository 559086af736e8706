// What steps cost, and how two ways of doing the same job are compared.
//
// - `Cost.beats` is the trade-off. Fewer flaws win, and then stock is weighed against the work.
// - `Cost.beats_draft` applies it to two drafts of a series, but first keeps to an allowance.
// - `Cost.beats_plan` applies it to two finished plans, but lets long runs pay their way in stock.
// - `does_no_harm` is no trade-off. It's the rule that any change to a plan has to keep, and it's
//   the only one of these that the proofs rely on.
// - `improves` decides whether a plan replaces another. It needs `does_no_harm` and `beats_plan`.

import ./mixing { is_allowed }
import ./pipettes { StrokeLimit }
import ./plans { Plan, is_met }
import ./recipes { Fill }

// What some steps cost, other than stock. The worst comes first.
pub data Work {
  lost: Int = 0,  // points that aren't met, though they are as target lines
  unmet: Int = 0,
  long_runs: Int = 0,
  tubes: Int = 0,
  effort: F64 = 0.0,
  strokes: Int = 0,
}

pub fn Work.flaws(self) -> (Int, Int, Int) { (@lost, @unmet, @long_runs) }
pub fn Work.rank(self) -> ((Int, Int, Int), Int, F64) { (@flaws(), @tubes, @effort) }

pub fn Work.plus(self, other: Work) -> Work {
  Work {
    lost: @lost + other.lost,
    unmet: @unmet + other.unmet,
    long_runs: @long_runs + other.long_runs,
    tubes: @tubes + other.tubes,
    effort: @effort + other.effort,
    strokes: @strokes + other.strokes,
  }
}

pub data Cost { stock: i128 = 0, work: Work = Work {} }

pub fn Cost.of(made: Plan) -> Cost {
  work = Work {
    unmet: made.request.targets.size - made.steps.count(step => step.target is not none),
    long_runs: made.steps.count(step => step.recipe.has_long_run(made.request.pipettes)),
    tubes: made.steps.size,
    effort: made.steps.sum(step => Fill { recipe: step.recipe, tube: step.tube }.effort(0.0)),
    strokes: made.steps.sum(step => step.recipe.strokes()),
  }

  Cost { stock: made.stock_drawn, work }
}

// Leaves out the cost of some of the steps. The same targets are still unmet.
fn Cost.beyond(self, part: Cost) -> Cost {
  work = Work {
    ..@work,
    long_runs: @work.long_runs - part.work.long_runs,
    tubes: @work.tubes - part.work.tubes,
    effort: @work.effort - part.work.effort,
    strokes: @work.strokes - part.work.strokes,
  }

  Cost { stock: @stock - part.stock, work }
}

// One more tube has to save about 13% of the stock. A stroke has to save about 1%, or less among
// very many.
fn Cost.weighted_stock(self) -> F64 {
  F64(@stock).ln() + 0.14 * F64(@work.tubes) + 0.5 * F64(@work.strokes + 30).ln()
}

fn Cost.beats(self, rival: Cost) -> Bool {
  if @work.flaws() != rival.work.flaws() or @stock == rival.stock {
    return @work.rank() < rival.work.rank()
  }

  if @stock < rival.stock and @work.tubes < rival.work.tubes { return true }
  if @stock > rival.stock and @work.tubes > rival.work.tubes { return false }
  @weighted_stock() < rival.weighted_stock()
}

// Of two drafts with the same flaws, one that's within the allowance of stock always wins.
pub fn Cost.beats_draft(self, so_far: Cost?, allowance: i128) -> Bool {
  rival = so_far else return true
  if @work.flaws() == rival.work.flaws() and (@stock <= allowance) != (rival.stock <= allowance) {
    return @stock <= allowance
  }

  @beats(rival)
}

// The rival's long runs have already paid their way. Any more have to meet a target, or halve the
// stock.
fn Cost.beats_plan(self, rival: Cost) -> Bool {
  if @work.unmet == rival.work.unmet and @work.long_runs > rival.work.long_runs {
    return rival.stock > 0 and 2 * @stock <= rival.stock
  }

  Cost { ..self, work: Work { ..@work, long_runs: rival.work.long_runs } }.beats(rival)
}

// It meets every target that the rival does, and takes more stock only if it meets another too.
pub spec fn is_no_worse(made: Plan, rival: Plan) -> Bool {
  (every index, _ in rival.request.targets {
    if is_met(rival, index) { is_met(made, index) }
  })
    and (made.stock_drawn <= rival.stock_drawn
      or any index, _ in made.request.targets { is_met(made, index) and not is_met(rival, index) })
}

pub spec fn keeps_stroke_limit(made: Plan) -> Bool {
  every step in made.steps { is_allowed(step.recipe, made.request.pipettes) }
}

fn meets_all_of(made: Plan, rival: Plan) -> Bool {
  rival.request.targets.size.all_below(
    index => rival.standard_for(index) is none or made.standard_for(index) is not none
  )
}

pub fn does_no_harm(made: Plan, rival: Plan) -> Bool {
  proved require made.request == rival.request
  claim if result { keeps_stroke_limit(made) and is_no_worse(made, rival) }

  made.steps.all(step => step.recipe.longest_run(made.request.pipettes) <= StrokeLimit.long.strokes)
    and meets_all_of(made, rival)
    and (made.stock_drawn <= rival.stock_drawn or not meets_all_of(rival, made))
}

// The two plans are compared by what they cost beyond `shared`.
pub fn improves(made: Plan, rival: Plan, shared: Cost = Cost {}) -> Bool {
  proved require made.request == rival.request

  does_no_harm(made, rival)
    and Cost.of(made).beyond(shared).beats_plan(Cost.of(rival).beyond(shared))
}
