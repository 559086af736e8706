import ./fixtures { repeated, request_of, ul }
import ./mixing { Recipe }
import ./plans { Source, Step }

// Each step is its source, its strokes of dye and of diluent, and its target.
fn by_hand(lines: Str, steps: [(Source, Int, Int, Size?)]) -> Plan {
  request = request_of("""
    stock: concentration 64 mM
    pipette F: range 100 uL, error 1%
    tube T: capacity 1010 uL
    {lines}
    """)
  var made = Plan(request)
  for (source, dye, diluent, target) in steps {
    recipe = Recipe {
      dye: repeated(request.pipettes[0], "100", dye),
      diluent: repeated(request.pipettes[0], "100", diluent),
    }

    made.add(Step { source, recipe, tube: request.tubes[0], target })
  }

  made
}

test "a standard gives up its own intermediate for another's" {
  made = use_up(
    by_hand(
      """
        target a: concentration 8 mM, volume 100 uL, tolerance 5%
        target b: concentration 16 mM, volume 100 uL, tolerance 5%
        """,
      [(:stock, 1, 3, none), (:step(0), 1, 1, 0), (:stock, 2, 2, none), (:step(2), 1, 1, 1)],
    )
  )
  expect made.steps.map(step => step.source) == [:stock, :step(0), :step(0)]
}

test "if there's enough for only one standard, it's the one that saves more" {
  made = use_up(
    by_hand(
      """
        target small: concentration 16 mM, volume 300 uL, tolerance 5%
        target large: concentration 16 mM, volume 700 uL, tolerance 5%
        target owner: concentration 3.2 mM, volume 100 uL, tolerance 5%
        """,
      [(:stock, 1, 3, 0), (:stock, 2, 6, 1), (:stock, 3, 3, none), (:step(2), 1, 9, 2)],
    )
  )
  expect made.stock_drawn == ul("404")
}

// From the intermediate, S1 would be within 2.1% and S2 within 3.1%.
test "a point is moved only if the points that are made from it are still met" {
  (tolerance, stock) = each((4, "202"), (3, "303"))
  made = use_up(
    by_hand(
      """
        series S: concentration 16 mM, factor 2, points 2, volume 190 uL, tolerance {tolerance}%
        target owner: concentration 3.2 mM, volume 100 uL, tolerance 5%
        """,
      [(:stock, 1, 3, 0), (:step(0), 2, 2, 1), (:stock, 2, 2, none), (:step(2), 1, 9, 2)],
    )
  )
  expect made.stock_drawn == ul(stock) and made.steps.size == 4
}

test "dye that has been in a standard goes only to a later point of its series" {
  made = use_up(
    by_hand(
      """
        series S: concentration 32 mM, spacing 12 mM, points 3, volume 90 uL, tolerance 12%
        target check: concentration 8 mM, volume 90 uL, tolerance 12%
        """,
      [
        (:stock, 1, 7, 3),
        (:stock, 1, 7, 2),
        (:stock, 5, 5, 0),
        (:step(2), 8, 2, none),
        (:step(3), 3, 1, 1),
      ],
    )
  )
  expect made.steps.filter(step => step.source is :stock).filter_map(step => step.target) == [3, 0]
}
