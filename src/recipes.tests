import ./fixtures { Rack, bench_with, ul }

fn strokes_of(transfer: Transfer?) -> Text {
  made = transfer else return "nothing"
  "{made.strokes} x {units.volume_text(made.setting)}"
}

// Describes the recipe that's found for a target, straight from the 10 mM stock.
fn found(lines: Str, surplus: Surplus = :up_to_double, spare: Int? = none) -> Text {
  request = bench_with(lines)
  supply = Supply { strength: request.stock.strength(), spare }
  kit = Kit { pipettes: request.pipettes }
  fill =
    quick_standard(kit, request.tubes, supply, request.targets[0], surplus)?.fill else return "none"
  "{strokes_of(fill.recipe.dye)} + {strokes_of(fill.recipe.diluent)} in {fill.tube.name}"
}

test "a standard is made just large enough to cover the errors and the dead volume" {
  expect found("target a: concentration 100 uM, volume 500 uL, tolerance 5%")
    == "1 x 5.18 µL + 1 x 512 µL in microtube"
}

test "a blank has no dye, and full strength has no diluent" {
  expect found("target a: concentration 0 uM, volume 500 uL, tolerance 0%")
    == "nothing + 1 x 516 µL in microtube"
  expect found("target a: concentration 10 mM, volume 500 uL, tolerance 0%")
    == "1 x 516 µL + nothing in microtube"
}

test "a transfer that's too small to measure well needs a larger volume" {
  line = "target a: concentration 100 uM, volume 100 uL, tolerance 3%"
  expect found(line) == "none"
  expect found(line, :any_that_fits) == "1 x 5.94 µL + 1 x 588 µL in microtube"
}

test "a source isn't asked for more than it can spare" {
  expect found("target a: concentration 100 uM, volume 500 uL, tolerance 5%", spare: ul("5"))
    == "none"
}

test "a tube can be filled almost to the brim, and after that the next size is used" {
  expect found("target a: concentration 0 M, volume 1459 uL, tolerance 1%")
    == "nothing + 2 x 742 µL in microtube"
  expect found("target a: concentration 0 M, volume 1460 uL, tolerance 1%") == "none"
  expect found("target a: concentration 0 M, volume 1460 uL, tolerance 1%\ntube big: capacity 5 mL")
    == "nothing + 2 x 738 µL in big"
}

type Micromolar = Int where 0 <= it <= 10_000
type Microliters = Int where 1 <= it <= 2000
type Percent = Int where 2 <= it <= 10

test "having other tubes never loses a standard, or makes it harder" (
  rack: Rack,
  wanted: Micromolar,
  volume: Microliters,
  tolerance: Percent,
) {
  line = "target a: concentration {wanted} uM, volume {volume} uL, tolerance {tolerance}%"
  request = bench_with("{rack.lines()}{line}")
  supply = Supply { strength: request.stock.strength(), spare: none }
  target = request.targets[0]
  kit = Kit { pipettes: request.pipettes }
  with_all = quick_standard(kit, request.tubes, supply, target, :any_that_fits)
  for tube in request.tubes {
    with_one = quick_standard(kit, [tube], supply, target, :any_that_fits) else continue
    expect with_all is some(standard) and standard.effort <= with_one.effort
  }
}

test "a source is ruled out if it's too strong, too weak, too low or too uncertain" {
  request = bench_with("target a: concentration 100 uM, volume 500 uL, tolerance 5%")
  target = request.targets[0]
  for (micromolar, error, spare, is_ruled_out) in [
    (10_000, 0, "6", false),
    (96, 0, "600", false),
    (100_000, 0, "600", true),
    (94, 0, "600", true),
    (10_000, 0, "4", true),
    (10_000, 40_000, "600", true),
  ] {
    strength = mixing.Strength.labeled(micromolar * 1_000_000_000_000, error)
    supply = Supply { strength, spare: ul(spare) }
    expect is_hopeless(request.pipettes, supply, target, ul("510"), ul("1020")) == is_ruled_out
  }
}
