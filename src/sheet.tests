import ./fixtures { bench_with }

fn shown(low: i128, high: i128, wanted: units.Concentration) -> Text {
  target = Target {
    name: "a",
    concentration: wanted,
    unit: :picomolar,
    volume: 1,
    tolerance: 10_000,
  }

  standard_range_text(Strength { low, nominal: wanted, high }, target)
}

test "a range is rounded outward, but not out of tolerance" {
  expect shown(995_999, 1_004_001, 1_000_000) == "0.9959 pM to 1.005 pM"

  // The tolerance ends at 1.24634 pM.
  expect shown(1_230_000, 1_246_210, 1_234_000) == "1.23 pM to 1.2463 pM"

  // It starts at 1.22166 pM.
  expect shown(1_221_790, 1_240_000, 1_234_000) == "1.2217 pM to 1.24 pM"
}

test "each level of the tree is drawn under its source" {
  request = bench_with("""
    target A: concentration 1 mM, volume 500 uL, tolerance 10%
    target B: concentration 1 uM, volume 500 uL, tolerance 10%
    target C: concentration 10 nM, volume 500 uL, tolerance 10%
    """)
  expect tree_section(planner.plan(request)) == """
    TREE
    stock
    ├─ intermediate 1: 19.11 µM to 20.91 µM
    │  ├─ intermediate 2: 1.698 µM to 1.945 µM
    │  │  └─ standard C
    │  └─ standard B
    └─ standard A

    """
}

test "any equipment at all gets a sheet" (
  stock: requests.Stock,
  pipette: pipettes.Pipette,
  tube: requests.Tube,
  target: Target,
) {
  set_time_limit(120s)
  request = requests.Request {
    stock,
    pipettes: [Frozen.of(pipette)],
    tubes: [Frozen.of(tube)],
    targets: [target],
  }

  expect write(planner.plan(request)).contains("TARGETS")
}
