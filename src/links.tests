import ./fixtures { bench_with, ul }

fn from_stock(concentration: Str) -> List<Link> {
  request = bench_with("target a: concentration {concentration}, volume 200 uL, tolerance 4%")
  between(request, request.stock.concentration, request.targets[0], :fine)
}

test "there are links of every size, from just enough to a full tube" {
  sizes = from_stock("1 mM").map(link => link.usable)
  expect ul("200") <= sizes[0] < ul("205") and sizes[sizes.size - 1] > ul("1400")
  for at in 1..sizes.size { expect sizes[at] * 100 < sizes[at - 1] * 117 }
}

test "a link's range is the one that the plan will work out" {
  source = mixing.Strength.labeled(1_000_000_000_000_000_000, 0)
  links = from_stock(each("9.9 mM", "1 mM", "30 uM"))
  expect not links.is_empty()
  for link in links {
    exact = link.fill.recipe.dilute(source)
    expect (link.dilution.low * 1e18 / F64(exact.low) - 1.0).abs() < rounding_error
    expect (link.dilution.high * 1e18 / F64(exact.high) - 1.0).abs() < rounding_error
  }
}

test "there's no link to what one step can't reach" {
  expect from_stock(each("11 mM", "1 uM")).is_empty()
}
