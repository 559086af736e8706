fn cost(stock: i128, tubes: Int, strokes: Int = 0, long_runs: Int = 0, unmet: Int = 0) -> Cost {
  Cost { stock, work: Work { unmet, long_runs, tubes, strokes } }
}

test "a few percent of the stock isn't worth a tube or many strokes, but a third is" {
  (better, worse) = each(
    (cost(100, 8, 20), cost(93, 9, 20)),
    (cost(100, 8, 20), cost(93, 8, 30)),
    (cost(100, 8, 200), cost(100, 9, 20)),
    (cost(99, 8, 200), cost(100, 9, 20)),
    (cost(66, 9, 30), cost(100, 8, 20)),
    (cost(0, 9, 30), cost(100, 8, 20)),
  )
  expect better.beats(worse) and not worse.beats(better)
}

test "another long run has to halve the stock or meet a target" {
  expect cost(50, 8, long_runs: 2).beats_plan(cost(100, 8, long_runs: 1))
  expect cost(200, 9, long_runs: 2).beats_plan(cost(100, 8, long_runs: 1, unmet: 1))
  expect not cost(51, 8, long_runs: 2).beats_plan(cost(100, 8, long_runs: 1))
  expect not cost(0, 7, long_runs: 1).beats_plan(cost(0, 8, long_runs: 0))
}

test "for equal stock, a tube isn't added to avoid a target line's long run" {
  expect not cost(100, 9, long_runs: 0).beats_plan(cost(100, 8, long_runs: 1))
}
