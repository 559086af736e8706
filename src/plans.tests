import ./fixtures { bench_with, once, p1000, p20, pipette, repeated, ul }
import ./pipettes

// 10 µL in 1 mL is off by up to 2.4994%, and leaves at least 979.95 µL to use.
fn empty_plan() -> Plan {
  Plan(bench_with("""
    target just met: concentration 100 uM, volume 979.95 uL, tolerance 2.5%
    target too tight: concentration 100 uM, volume 100 uL, tolerance 2.49%
    target too much: concentration 100 uM, volume 979.96 uL, tolerance 5%
    """))
}

fn hundredfold(source: Source, target: Size?) -> Step {
  recipe = Recipe { dye: once(p20(), "10"), diluent: once(p1000(), "990") }
  Step { source, recipe, tube: empty_plan().request.tubes[0], target }
}

fn undiluted(source: Source, dye: pipettes.Transfer) -> Step {
  Step { ..hundredfold(source, none), recipe: Recipe { dye, diluent: none } }
}

test "a standard needs its whole range and its whole volume" {
  var plan = empty_plan()
  expect plan.refusal(hundredfold(:stock, each(1, 3))) == :misses_target
  expect plan.refusal(hundredfold(:stock, 2)) == :underfilled
  plan.add(hundredfold(:stock, 0))
  expect (plan.standard_for(0), plan.standard_for(1)) == (0, none)
}

test "a tube needs room for the pipette's error" {
  plan = empty_plan()
  expect plan.refusal(undiluted(:stock, repeated(p1000(), "742", 2))) == none
  expect plan.refusal(undiluted(:stock, repeated(p1000(), "744", 2))) == :overflows
  expect plan.refusal(undiluted(:stock, once(p20(), "10"))) == :underfilled
}

test "draws on an intermediate add up" {
  var plan = empty_plan()
  plan.add(hundredfold(:stock, none))
  plan.add(undiluted(:step(0), once(p1000(), "500")))
  expect plan.spare(0) == ul("474.95")
  expect plan.refusal(undiluted(:step(0), once(p1000(), "470"))) == none
  expect plan.refusal(undiluted(:step(0), once(p1000(), "472"))) == :source_runs_dry
}

test "dye can't come from a target line's standard, or from a tube that isn't made yet" {
  var plan = empty_plan()
  plan.add(hundredfold(:stock, 0))
  expect plan.refusal(hundredfold(:step(each(0, 1)), none)) == :bad_source
}

test "a pipette that the lab doesn't have is refused" {
  borrowed = pipette("P200", "20", "200", "0.2", "0")
  expect empty_plan().refusal(undiluted(:stock, once(borrowed, "100"))) == :not_on_bench
}

test "the order covers the largest draws and the dead volume" {
  var plan = empty_plan()
  expect plan.stock_order(0) == none
  plan.add(hundredfold(:stock, none))
  plan.add(hundredfold(:step(0), none))
  expect plan.stock_drawn == ul("10.15")
  expect plan.stock_order(0) == Order { vials: 3, vial_size: ul("10") }
}

// The steps draw at most 10.15 µL, and the stock's dead volume is 5 µL.
fn order_with(on_hand: Str, sold_by: units.PositiveVolume?) -> Order? {
  request = empty_plan().request
  var plan = Plan(Request { ..request, stock: requests.Stock { ..request.stock, sold_by } })
  plan.add(hundredfold(:stock, none))
  plan.stock_order(ul(on_hand))
}

test "the open vial gives all but its dead volume" {
  expect order_with("10.149999", ul("10")) == Order { vials: 2, vial_size: ul("10") }
  expect order_with(each("10.15", "15.149999"), ul("10")) == Order { vials: 1, vial_size: ul("10") }
  expect order_with("10.149999", none) == Order { vials: 1, vial_size: ul("11") }
  expect order_with("10.15", none) == Order { vials: 1, vial_size: ul("10") }
  expect order_with("15.149999", none) == Order { vials: 1, vial_size: ul("6") }
}

test "nothing is ordered if the open vial gives enough" {
  on_hand = each("15.15", "1000000000")
  expect (order_with(on_hand, ul("10")), order_with(on_hand, none)) == (none, none)
}

test "an open vial with no more than its dead volume leaves the order as it was" {
  on_hand = each("0", "0.000001", "3", "5")
  expect order_with(on_hand, ul("10")) == Order { vials: 3, vial_size: ul("10") }
  expect order_with(on_hand, none) == Order { vials: 1, vial_size: ul("16") }
}

// S2 is made, with 10.15 µL to spare. T1 and the check have S3's concentration.
fn plan_with_series() -> Plan {
  var plan = Plan(bench_with("""
    series S: concentration 10 mM, factor 100, points 3, volume 969.8 uL, tolerance 6%
    series T: concentration 1 uM, factor 1.01, points 2, volume 100 uL, tolerance 9%
    target check: concentration 1 uM, volume 100 uL, tolerance 6%
    """))
  plan.add(hundredfold(:stock, 1))
  plan
}

test "a standard gives only what it has beyond its own volume" {
  var plan = plan_with_series()
  recipe = Recipe { dye: once(p20(), "10.02"), diluent: once(p1000(), "990") }
  expect plan.refusal(Step { ..hundredfold(:step(0), 2), recipe }) == :source_runs_dry
  plan.add(hundredfold(:step(0), 2))
  expect (plan.usable(0), plan.spare(0)) == (ul("969.8"), 0)
}

test "a standard's dye stays in its series, even through an intermediate" {
  var plan = plan_with_series()
  outsider = each(3, 5)
  expect plan.refusal(hundredfold(:step(0), outsider)) == :bad_source
  plan.add(hundredfold(:step(0), none))
  portion = undiluted(:step(1), once(p1000(), "200"))
  expect plan.refusal(Step { ..portion, target: outsider }) == :bad_source
}

test "a standard isn't made from a later point" {
  var plan = plan_with_series()
  plan.add(hundredfold(:stock, none))
  plan.add(hundredfold(:step(1), 4))
  expect plan.refusal(Step { ..undiluted(:step(2), once(p1000(), "200")), target: 3 })
    == :bad_source
}
