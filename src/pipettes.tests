import ./fixtures { once, p1000, p20, pipette, repeated, ul }

fn near(pipettes: [Frozen<Pipette>], microliters: Str, limit: StrokeLimit = :usual) -> List<Text> {
  transfers_near(Kit { pipettes, limit }, ul(microliters))
    .map(each => "{each.pipette.name} {each.strokes} x {units.volume_text(each.setting)}")
}

test "steps are counted from the bottom of the range" {
  odd = pipette("odd", "0.5", "10", "0.2", "0")
  expect odd.value.can_set(ul(each("0.5", "0.7", "9.9")))
  expect not odd.value.can_set(ul(each("0.3", "0.6", "10", "10.1")))
  expect near([odd], "10") == ["odd 1 x 9.9 µL", "odd 2 x 5.1 µL"]
  expect near([odd], "12") == ["odd 2 x 5.9 µL", "odd 2 x 6.1 µL"]
}

test "every stroke adds its own error" {
  expect once(p20(), "10").delivered() == Span { least: ul("9.85"), most: ul("10.15") }
  expect repeated(p20(), "10", 3).delivered() == Span { least: ul("29.55"), most: ul("30.45") }
}

expect Accuracy { relative: 1, fixed: 0 }.error_at(1) == 1

test "a volume is bracketed by each pipette that's practical for it" {
  both = [p20(), p1000()]
  expect near(both, "10") == ["P20 1 x 10 µL", "P1000 1 x 100 µL"]
  expect near(both, "101")
    == ["P20 6 x 16.82 µL", "P20 6 x 16.84 µL", "P1000 1 x 100 µL", "P1000 1 x 102 µL"]
  expect near(both, "20000") == ["P1000 20 x 1000 µL"]
  expect near([], "10") == []
}

test "what fits in one stroke isn't split into two" {
  expect near([p20()], "20.01") == ["P20 1 x 20 µL", "P20 2 x 10.02 µL"]
  expect near([p1000()], "4001") == ["P1000 4 x 1000 µL", "P1000 5 x 802 µL"]
}

test "a smaller pipette is used for up to ten strokes" {
  expect near([p20(), p1000()], "200") == ["P20 10 x 20 µL", "P1000 1 x 200 µL"]
  expect near([p20(), p1000()], "220") == ["P1000 1 x 220 µL"]
}

test "the long limit lets it make fifty" {
  expect near([p20(), p1000()], "1000", :long) == ["P20 50 x 20 µL", "P1000 1 x 1000 µL"]
  expect near([p20(), p1000()], "1020", :long) == ["P1000 2 x 510 µL"]
}

test "only the strict limit applies to the largest pipette" {
  expect near([p20(), p1000()], "51000", each(:usual, :long)) == ["P1000 51 x 1000 µL"]
  expect near([p20(), p1000()], "10000", :strict) == ["P1000 10 x 1000 µL"]
  expect near([p20(), p1000()], "11000", :strict) == []
}

test "some transfer reaches the volume" (only: Pipette, volume: Volume) {
  // Nearer the limit, the one above may be too large to hold.
  if volume + only.highest > max_volume { return }
  kit = Kit { pipettes: [Frozen.of(only)] }
  expect transfers_near(kit, volume).any(transfer => transfer.volume() >= volume)
}

test "a transfer that's sure to deliver a volume allows for its error, and no more" {
  kit = Kit { pipettes: [p20(), p1000()] }
  expect transfer_of_at_least(kit, p20(), 1) == once(p20(), "2")
  expect transfer_of_at_least(kit, p20(), ul("9.85")) == once(p20(), "10")
  expect transfer_of_at_least(kit, p20(), ul("9.850001")) == once(p20(), "10.02")
  expect transfer_of_at_least(kit, p20(), ul("19.8")) == repeated(p20(), "10.06", 2)
  expect transfer_of_at_least(kit, p20(), ul("197.5")) == repeated(p20(), "20", 10)
  expect transfer_of_at_least(kit, p20(), ul("197.6")) is none
  expect transfer_of_at_least(kit, p1000(), ul("19800")) == repeated(p1000(), "1000", 20)
}
