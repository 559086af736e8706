import ./fixtures { bench_with, example_with, serological }

test "the suggested tolerance is the tightest tenth of a percent, however loose that is" {
  // Undiluted stock is off by just its label's error.
  (error, suggested) =
    each(("0.31%", 4_000), ("0.7%", 7_000), ("37.25%", 373_000), ("100%", 1_000_000))
  var request = bench_with("target a: concentration 10 mM, volume 500 uL, tolerance 0%")
  request.stock.error = units.read_share(error)
  expect obstacle(request, request.targets[0]) == :needs_tolerance(suggested)
}

test "a larger pipette doesn't loosen the suggested tolerance" {
  line = "target a: concentration 200 uM, volume 12 mL, tolerance 1%"
  request = example_with("{each("", serological)}\n{line}")
  expect obstacle(request, request.targets[0]) == :needs_tolerance(19_000)
}
