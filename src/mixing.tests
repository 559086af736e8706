import ./fixtures { once, p1000, p20, ul }

const exact = Strength { low: 1_000_000, nominal: 1_000_000, high: 1_000_000 }

test "the range comes from the two worst cases, rounded outward" {
  recipe = Recipe { dye: once(p20(), "10"), diluent: once(p1000(), "990") }

  // 9.85 / (9.85 + 999.9) is 0.00975489, and 10.15 / (10.15 + 980.1) is 0.01024994.
  expect recipe.dilute(exact) == Strength { low: 9_754, nominal: 10_000, high: 10_250 }
  expect (recipe.least(), recipe.volume(), recipe.most())
    == (ul("989.95"), ul("1000"), ul("1010.05"))
}

test "an undiluted portion keeps its range, and a blank has no dye" {
  stock = Strength.labeled(1_000, 5_500)
  expect stock == Strength { low: 994, nominal: 1_000, high: 1_006 }
  expect Recipe { dye: once(p20(), "2"), diluent: none }.dilute(stock) == stock
  expect Recipe { dye: none, diluent: once(p20(), "2") }.dilute(stock)
    == Strength { low: 0, nominal: 0, high: 0 }
}

test "a range may touch the tolerance, but neither end may pass it" {
  expect Strength { low: 980, nominal: 1_000, high: 1_020 }.is_within(20_000, 1_000)
  expect not Strength { low: 979, nominal: 1_000, high: 1_000 }.is_within(20_000, 1_000)
  expect not Strength { low: 1_000, nominal: 1_000, high: 1_021 }.is_within(20_000, 1_000)
}
