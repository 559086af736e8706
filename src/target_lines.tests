import ./fixtures { bench_with, example_with, serological, ul }
import ./planner { plan }

test "the weakest target is planned first, and of two equal ones the tighter" {
  made = plan(bench_with("""
    target third: concentration 2 mM, volume 500 uL, tolerance 5%
    target second: concentration 1 mM, volume 500 uL, tolerance 10%
    target first: concentration 1 mM, volume 500 uL, tolerance 5%
    """))
  expect made.steps.filter_map(step => step.target) == [2, 1, 0]
}

test "of two targets that are as weak and as tight, the larger is first, and then it goes by name" {
  request = bench_with("""
    target A10: concentration 1 mM, volume 100 uL, tolerance 5%
    target A3: concentration 1 mM, volume 100 uL, tolerance 5%
    target A2: concentration 1 mM, volume 100 uL, tolerance 5%
    target large: concentration 1 mM, volume 500 uL, tolerance 5%
    """)
  expect weakest_first(request) == [3, 2, 1, 0]
}

test "beside two series, a target line doesn't keep an intermediate that costs more than its recipe" {
  (lines, most) = each(
    (
      """
        series S: concentration 200 uM, factor 10, points 8, volume 5 mL, tolerance 8%
        series T: concentration 10 uM, factor 5, points 6, volume 5 mL, tolerance 4%
        target Q: concentration 5 uM, volume 50 uL, tolerance 5%
        """,
      "3.6175",
    ),
    (
      """
        {serological}
        series S: concentration 1 uM, factor 2, points 4, volume 1 mL, tolerance 5%
        series T: concentration 100 uM, factor 3, points 8, volume 5 mL, tolerance 8%
        target Q: concentration 75 uM, volume 50 uL, tolerance 5%
        """,
      "3.3964",
    ),
  )
  set_time_limit(120s)
  made = plan(example_with(lines))
  at = made.standard_for(made.request.targets.size - 1) else panic("Q isn't met")
  expect revisions.own_stock(made, at) <= ul(most)
}
