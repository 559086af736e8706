// What a plan promises about the real bench. A plan's own claims are about worst cases. These are
// about whatever the pipettes happen to deliver, so they'd fail if those weren't really the worst.

import ./mixing { allows, covers }
import ./pipettes
import ./plans { Order, Plan, Step }
import ./units { Volume, hundred_percent }

// What really went into one tube, in picoliters.
pub spec data Pour { dye: Int, diluent: Int }

pub spec data Fraction { amount: Int, per: Int }

// There's a pour for each step, and no pipette was off by more than its stated error.
pub spec fn could_happen(steps: [Step], pours: [Pour]) -> Bool {
  pours.size == steps.size and every at, step in steps {
    allows(step.recipe.dye_span(), pours[at].dye)
      and allows(step.recipe.diluent_span(), pours[at].diluent)
  }
}

pub spec fn is_near(real: Fraction, wanted: Int, share: Int) -> Bool {
  real.per > 0
    and real.amount * hundred_percent >= wanted * (hundred_percent - share) * real.per
    and real.amount * hundred_percent <= wanted * (hundred_percent + share) * real.per
}

// A tube's exact concentration, given the stock's.
pub spec fn real_concentration(steps: [Step], pours: [Pour], stock: Fraction, at: Int) -> Fraction {
  decreases max(at, 0)

  if not (0 <= at < steps.size and at < pours.size) { return stock }
  source = if steps[at].source is :step(from) and from < at {
    real_concentration(steps, pours, stock, from)
  } else {
    stock
  }

  pour = pours[at]
  Fraction { amount: source.amount * pour.dye, per: source.per * (pour.dye + pour.diluent) }
}

// What the first `count` steps really took from a source.
pub spec fn really_drawn(steps: [Step], pours: [Pour], source: plans.Source, count: Int) -> Int {
  if not (0 < count <= steps.size and count <= pours.size) { return 0 }
  last = if steps[count - 1].source == source { pours[count - 1].dye } else { 0 }
  really_drawn(steps, pours, source, count - 1) + last
}

pub proof fn every_setting_is_on_the_dial(transfer: pipettes.Transfer) {
  spec pipette = transfer.pipette
  spec clicks = (transfer.setting - pipette.lowest) / pipette.step
  claim clicks >= 0 and transfer.setting == pipette.lowest + clicks * pipette.step
  claim transfer.setting <= pipette.highest
}

pub proof fn every_range_holds(plan: Plan, pours: [Pour], stock: Fraction, at: Size) {
  require could_happen(plan.steps, pours), at < plan.steps.size
  require is_near(stock, plan.request.stock.concentration, plan.request.stock.error)

  spec real = real_concentration(plan.steps, pours, stock, at)
  claim covers(plan.strengths[at], real.amount, real.per)

  decreases at

  spec step = plan.steps[at]
  spec pour = pours[at]
  match step.source {
    :stock => {
      spec label = plan.request.stock.strength()
      mixing.dilution_is_covered(
        step.recipe, label, stock.amount, stock.per, pour.dye, pour.diluent,
      )
    }
    :step(from) => {
      every_range_holds(plan, pours, stock, from)
      spec source = real_concentration(plan.steps, pours, stock, from)
      spec range = plan.strengths[from]
      mixing.dilution_is_covered(
        step.recipe, range, source.amount, source.per, pour.dye, pour.diluent,
      )
    }
  }
}

pub proof fn met_means_met(plan: Plan, pours: [Pour], stock: Fraction, index: Size, at: Size) {
  require could_happen(plan.steps, pours), plan.standard_for(index) == at
  require is_near(stock, plan.request.stock.concentration, plan.request.stock.error)

  spec target = plan.request.targets[index]
  spec real = real_concentration(plan.steps, pours, stock, at)
  claim is_near(real, target.concentration, target.tolerance)

  spec drawn = really_drawn(plan.steps, pours, :step(at), plan.steps.size)
  claim pours[at].dye + pours[at].diluent - drawn - plan.steps[at].tube.dead_volume >= target.volume

  // Nothing is drawn from a target line's standard.
  claim (any series in plan.request.series { series.start <= index < series.end })
    or every step in plan.steps { step.source != :step(at) }

  every_range_holds(plan, pours, stock, at)
  spec range = plan.strengths[at]
  spec lowest = target.concentration * (hundred_percent - target.tolerance)
  spec highest = target.concentration * (hundred_percent + target.tolerance)
  mul_monotonic(lowest, range.low * hundred_percent, real.per)
  mul_monotonic(range.high * hundred_percent, highest, real.per)
}

// Whether a tube's dye has been in the tube `earlier`, however many others it passed through since.
pub spec fn has_been_in(steps: [Step], at: Int, earlier: Int) -> Bool {
  decreases max(at, 0)

  0 <= at < steps.size
    and steps[at].source is :step(from)
    and from < at
    and (from == earlier or has_been_in(steps, from, earlier))
}

pub proof fn dye_stays_in_its_series(plan: Plan, at: Size, earlier: Size) {
  require at < plan.steps.size, earlier < plan.steps.size, has_been_in(plan.steps, at, earlier)
  claim if plan.steps[earlier].target is some(giver) and plan.steps[at].target is some(taker) {
    any series in plan.request.series { series.start <= giver < taker < series.end }
  }

  if plan.steps[earlier].target is some(giver) {
    last_standard_is_in_series(plan, at, earlier, giver)
  }
}

proof fn last_standard_is_in_series(plan: Plan, at: Size, earlier: Size, giver: Size) {
  require at < plan.steps.size, earlier < plan.steps.size, has_been_in(plan.steps, at, earlier)
  require plan.steps[earlier].target == giver
  claim plan.last_standards[at] is some(last)
    and (plan.request.is_earlier_in_series(giver, last)
      or (last == giver and plan.steps[at].target is none))

  decreases at

  if plan.steps[at].source is :step(from) and from != earlier {
    last_standard_is_in_series(plan, from, earlier, giver)
  }
}

pub proof fn no_tube_overflows_or_runs_dry(plan: Plan, pours: [Pour], at: Size) {
  require could_happen(plan.steps, pours), at < plan.steps.size

  spec filled = pours[at].dye + pours[at].diluent
  spec tube = plan.steps[at].tube
  claim filled <= tube.capacity
  claim filled - really_drawn(plan.steps, pours, :step(at), plan.steps.size) >= tube.dead_volume
}

// What can be pipetted out of a vial that holds this much. A dead volume stays behind in each.
pub spec fn vial_gives(plan: Plan, held: Int) -> Int {
  held - min(held, plan.request.stock.dead_volume)
}

pub proof fn stock_never_runs_out(plan: Plan, pours: [Pour], on_hand: Volume) {
  require could_happen(plan.steps, pours)

  spec drawn = really_drawn(plan.steps, pours, :stock, plan.steps.size)
  claim if drawn > vial_gives(plan, on_hand) {
    plan.stock_order(on_hand) is some(Order { vials, vial_size })
      and vial_gives(plan, on_hand) + vials * vial_gives(plan, vial_size) >= drawn
  }
}

pub proof fn one_vial_fewer_could_run_out(plan: Plan, on_hand: Volume) {
  spec drawn = plans.most_drawn(plan.steps, :stock)
  claim if plan.stock_order(on_hand) is some(Order { vials, vial_size }) {
    vials >= 1 and vial_gives(plan, on_hand) + (vials - 1) * vial_gives(plan, vial_size) < drawn
  }
}

pub proof fn more_on_hand_never_orders_more(plan: Plan, less: Volume, more: Volume) {
  require less <= more
  claim if plan.stock_order(more) is some(with_more) {
    plan.stock_order(less) is some(with_less)
      and with_more.vials <= with_less.vials
      and with_more.vials * with_more.vial_size <= with_less.vials * with_less.vial_size
  }
}
