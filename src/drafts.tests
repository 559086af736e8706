import ./fixtures { request_of, ul }
import ./planner

// Follows the steps that are chosen for the request's only series, which has to be wholly met.
fn drafted(request: Request) -> Plan {
  typed = planner.plan(request.as_target_lines())
  var made = Plan(request)
  var drafter = Drafter(request, request.series[0], typed)
  made.add_all(drafter.steps_for(made, typed.stock_drawn))
  if made.steps.count(step => step.target is not none) < request.targets.size {
    panic("a point wasn't met")
  }

  made
}

// Only a long run of the small pipette can make a standard of less than the large one's volume.
test "a long run has to save at least half of a series' stock" {
  (large, stock) = each(("24", "24"), ("23.999", "47.998"))
  made = drafted(request_of("""
    stock: concentration 10 mM
    pipette small: range 1 uL, error 0%
    pipette large: range {large} uL, error 0%
    tube well: capacity 30 uL
    series S: concentration 10 mM, factor 1.01, points 2, volume 12 uL, tolerance 1.1%
    """))
  expect made.stock_drawn == ul(stock)
}

test "a point that's too far below the one before is made from it through an intermediate" {
  (factor, capacity) = each((9, 310), (16, 410), (49, 720))
  made = drafted(request_of("""
    stock: concentration 64 mM
    pipette F: range 100 uL, error 1%
    tube T: capacity {capacity} uL, dead volume 5 uL
    series S: concentration 32 mM, factor {factor}, points 2, volume 90 uL, tolerance 5%
    """))
  expect made.steps.map(step => step.source) == [:stock, :step(0), :step(1)]
}

test "two equal steps are tried where round volumes can't make the factor" {
  made = drafted(request_of("""
    stock: concentration 18 mM
    pipette F: range 100 uL, error 0%
    tube T: capacity 500 uL
    series S: concentration 9 mM, factor 9, points 2, volume 100 uL, tolerance 0%
    """))
  expect made.steps.map(step => step.source) == [:stock, :step(0), :step(1)]
}

test "a series is searched coarsely only among many, and if it can't lose a point" {
  (count, met, grain) = each((6, 24, Grain.fine), (7, 24, :coarse), (7, 23, :fine))
  parts = "concentration 1 mM, factor 2, points 24, volume 50 uL, tolerance 10%"
  request = fixtures.bench_with(List.filled_by(count, row => "series {row}-: {parts}").join("\n"))
  var required = Set<Size>()
  for index in 0..met { required.add(index) }
  expect grain_for(request, request.series[0], required) == grain
}
