import ./fixtures { bench_with, once, p1000, ul }
import ./planner
import ./requests { Series }

fn shown(low: i128, high: i128, wanted: units.Concentration) -> Text {
  target = Target {
    name: "a",
    concentration: wanted,
    unit: :picomolar,
    volume: 1,
    tolerance: 10_000,
  }

  standard_range_text(Strength { low, nominal: wanted, high }, target)
}

test "a range is rounded outward, but not out of tolerance" {
  expect shown(995_999, 1_004_001, 1_000_000) == "0.9959 pM to 1.005 pM"

  // The tolerance ends at 1.24634 pM.
  expect shown(1_230_000, 1_246_210, 1_234_000) == "1.23 pM to 1.2463 pM"

  // It starts at 1.22166 pM.
  expect shown(1_221_790, 1_240_000, 1_234_000) == "1.2217 pM to 1.24 pM"
}

test "each level of the tree is drawn under its source" {
  request = bench_with("""
    target A: concentration 1 mM, volume 500 uL, tolerance 10%
    target B: concentration 1 uM, volume 500 uL, tolerance 10%
    target C: concentration 10 nM, volume 500 uL, tolerance 10%
    """)
  expect tree_section(planner.plan(request)) == """
    TREE
    stock
    ├─ intermediate 1: 19.11 µM to 20.91 µM
    │  ├─ intermediate 2: 1.698 µM to 1.945 µM
    │  │  └─ standard C
    │  └─ standard B
    └─ standard A

    """
}

test "an intermediate that's made from a standard waits for the first standard that needs it" {
  var plan = Plan(bench_with("""
    series S: concentration 1 mM, factor 10, points 4, volume 500 uL, tolerance 10%
    target check: concentration 100 uM, volume 500 uL, tolerance 10%
    """))
  recipe = mixing.Recipe { dye: once(p1000(), "100"), diluent: once(p1000(), "900") }
  steps: List<(Source, Size?)> = [
    (:stock, 0),
    (:step(0), none),
    (:step(1), none),
    (:step(2), 3),
    (:step(1), 2),
    (:step(0), 1),
    (:stock, none),
    (:step(6), 4),
  ]
  for (source, target) in steps {
    plan.add(plans.Step { source, recipe, tube: plan.request.tubes[0], target })
  }

  labels = tube_labels(plan)
  expect bench_order(plan).map(at => labels[at].trim_prefix("standard ")).join(", ")
    == "intermediate 1, S1, S2, intermediate 2, S3, intermediate 3, S4, check"
  expect targets_section(plan).lines()[2].contains("at least 778 µL")
}

// The stock is sold by 10 µL, and its dead volume is 5 µL.
fn order_lines_with(on_hand: Str) -> Text {
  var plan = Plan(bench_with("target A: concentration 1 mM, volume 500 uL, tolerance 10%"))
  recipe = mixing.Recipe { dye: once(p1000(), "100"), diluent: once(p1000(), "900") }
  plan.add(plans.Step { source: :stock, recipe, tube: plan.request.tubes[0], target: 0 })
  order_lines(plan, ul(on_hand))
}

test "an open vial that gives enough is the only vial" {
  expect order_lines_with("106") == """
    On hand: 106 µL. Use it first.
    Order nothing. The steps draw at most 101 µL, and 5 µL is dead volume.

    """
}

test "an open vial and a new one each keep a dead volume" {
  on_hand = each("101", "105.999999")
  expect order_lines_with(on_hand) == """
    On hand: {on_hand} µL. Use it first.
    Order 10 µL. The steps draw at most 101 µL, and 5 µL in each vial is dead volume.
    When a vial has too little for a stroke, pipette what's left into the next.

    """
}

test "an open vial that gives nothing is still listed" {
  on_hand = each("0.000001", "5")
  expect order_lines_with(on_hand)
    == "On hand: {on_hand} µL. That's all dead volume.\n{order_lines_with("0")}"
}

data Equipment { stock: requests.Stock, pipette: pipettes.Pipette, tube: requests.Tube }

fn Equipment.gets_sheet(self, targets: [Target], series: [Series], on_hand: Volume) -> Bool {
  request = requests.Request {
    stock: @stock,
    pipettes: [Frozen.of(@pipette)],
    tubes: [Frozen.of(@tube)],
    targets,
    series,
  }

  write(planner.plan(request), on_hand).contains("TARGETS")
}

test "any equipment at all gets a sheet" (equipment: Equipment, target: Target, on_hand: Volume) {
  set_time_limit(120s)
  expect equipment.gets_sheet([target], [], on_hand)
}

test "any equipment at all gets a sheet for a series" (
  equipment: Equipment,
  first: Target,
  on_hand: Volume,
) {
  set_time_limit(480s)
  points = [1, 5].map(factor => Target { ..first, concentration: first.concentration / factor })
  expect equipment.gets_sheet(points, [Series { start: 0, end: 2 }], on_hand)
}
