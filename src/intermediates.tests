import ./fixtures { Rack, bench_with, once, p1000, p20, ul }

expect round_volumes(2, 100) == [2, 5, 10, 20, 50, 100]
expect round_volumes(2, 100_000_000).size == 8

test "the menu has the usual dilutions, and all of them fit their tubes" {
  request = bench_with("target a: concentration 1 uM, volume 1 mL, tolerance 5%")
  fills = menu(Kit { pipettes: request.pipettes }, request.tubes)
  expect fills.any(
    fill => fill.recipe == Recipe { dye: once(p20(), "10"), diluent: once(p1000(), "990") }
  )
  expect fills.any(
    fill => fill.recipe == Recipe { dye: once(p20(), "2"), diluent: once(p20(), "18") }
  )
  for fill in fills {
    expect fill.recipe.most() <= ul("1500") and fill.recipe.least() >= ul("12")
    expect fill.recipe.volume() >= 2 * fill.recipe.dye_volume()
  }
}

test "for any tube that holds a recipe, the menu offers one that's no larger and keeps no more" (
  rack: Rack,
) {
  request = bench_with("{rack.lines()}target a: concentration 1 uM, volume 1 mL, tolerance 5%")
  fills = menu(Kit { pipettes: request.pipettes }, request.tubes)
  for recipe in fills.map(fill => fill.recipe) {
    for tube in request.tubes {
      if recipe.most() > tube.capacity or recipe.least() - tube.dead_volume < ul("2") { continue }
      expect fills.any(
        fill => fill.recipe == recipe
          and fill.tube.capacity <= tube.capacity
          and fill.tube.dead_volume <= tube.dead_volume
      )
    }
  }
}
