import ./fixtures { request_of, ul }

// Each fourfold step takes up to 101 µL, leaves at least 391 µL, and adds about 1.5% of error.
// Returns the demands on S1 that reach S3, with the least work first.
fn whole_curves(volume: Str, tolerance: Str, standards: [Size] = [0, 1, 2]) -> List<Demand> {
  request = request_of("""
    stock: concentration 64 mM
    pipette F: range 100 uL, error 1%
    tube T: capacity 410 uL, dead volume 5 uL
    tube large: capacity 1620 uL, dead volume 1200 uL
    series S: concentration 16 mM, factor 4, points 3, volume {volume} uL, tolerance {tolerance}
    """) catch e {
    panic("{e.message}")
  }

  levels =
    standards.map(start => Level { wanted: request.targets[start], start, is_standard: true })
  search = Search { start: 0, end: 3, levels, required: Set.of(standards) }
  var catalog = Catalog(:fine)
  search.demands(request, :usual, edit catalog)[0].filter(demand => demand.need.end == 3)
}

fn draws(demands: [Demand]) -> List<Int> { demands.map(demand => demand.need.drawn) }

test "a chain draws less from the first standard, and a fan needs less accuracy of it" {
  [chain, fan] = whole_curves("100", "5%") else panic("there should be two")
  expect (chain.branches.size, chain.need.drawn) == (1, ul("101"))
  expect (fan.branches.size, fan.need.drawn) == (2, ul("202"))
  expect fan.need.low < chain.need.low and fan.need.high > chain.need.high
}

test "nothing is asked of a standard that no tube could spare, or no range could meet" {
  expect draws(whole_curves("290", "5%")) == [ul("101")]
  expect draws(whole_curves("100", "2.5%")) == [ul("202")]
  expect draws(whole_curves("290.1", "5%")) == []
}

test "a point that isn't required can be passed over" {
  expect whole_curves("290", "5%", [0, 2]).map(demand => demand.need.work.unmet) == [1]
}

// A need's leeway in percent, the power of two that it draws in microliters, and its tubes.
type Few = Int where 1 <= it <= 4

test "a shortlist keeps just the needs that no other beats, with the easiest first" (
  offers: List<(Few, Few, Few)>,
) {
  request = fixtures.bench_with("target a: concentration 1 mM, volume 1 uL, tolerance 5%")
  level = Level { wanted: request.targets[0], start: 0, is_standard: true }
  nominal = F64(level.wanted.concentration)
  var shortlist = Shortlist(request, level, 1, each(Grain.all)), needs = List<Need>()
  for at, (percent, power, tubes) in offers {
    (margin, drawn) = (nominal * F64(percent) / 100.0, 2.pow(power) * ul("1"))
    work = Work { tubes, effort: F64(at) }
    need = Need { end: 1, low: nominal - margin, high: nominal + margin, drawn, work }
    shortlist.offer(need, () => [])
    needs.push(need)
  }

  unbeaten = needs.filter(
    need => not needs.any(
      other => other.work.rank() < need.work.rank()
        and other.low <= need.low
        and other.drawn <= need.drawn
    )
  )
  expect shortlist.all().map(demand => demand.need) == unbeaten.sorted_by(need => need.work.rank())
}
