test "volumes are read exactly, however the unit is spelled" {
  expect read_volume(each("2.5 uL", "2.5ul", "2.5 µL", "2.5 \u{3bc}l", "2500 nL", "0.0025 ml"))
    == 2_500_000
  expect read_volume("0 uL") == 0
  expect read_volume("1000 L") == max_volume
}

test "a volume that can't be held exactly is refused" {
  expect read_volume(each("", "5", "uL", "-5 uL", "1.2.3 uL", "5 ML", "5 mM")) fails :not_a_volume
  expect read_volume("0.0001 nL") fails :too_fine
  expect read_volume(each("1000.1 L", "{"9".repeat(60)} L")) fails :too_large
}

test "concentrations keep their unit" {
  expect read_concentration("1.5 uM") == (1_500_000_000_000, :micromolar)
  expect read_concentration("2 ng/ul").0 == read_concentration("2 mg/L").0
  expect read_concentration("10000x").1 == :fold
  expect read_concentration(each("1 MM", "1 mm", "1 uL", "1")) fails :not_a_concentration
  expect read_concentration("10001 M") fails :too_large
}

test "percentages run from 0 to 100" {
  expect read_share("1.5%") == 15_000
  expect read_share("100 %") == hundred_percent
  expect read_share("100.1%") fails :too_large
  expect read_share("1.5") fails :not_a_percentage
}

test "what's written reads back the same" (
  volume: Volume,
  concentration: Concentration,
  unit: Unit,
  share: Share,
) {
  expect read_volume(volume_text(volume)) == volume
  expect read_concentration(unit.show(concentration)) == (concentration, unit)
  expect read_share(share_text(share)) == share
}

expect volume_text(1_000_000_000) == "1000 µL"
expect volume_text(1_500_000_000) == "1.5 mL"
expect Measure.molar.unit_for(999_000_000_000) == :nanomolar
expect Measure.mass.unit_for(0) == :pg_per_ml
expect rounded(123_456, 4, :down) == 123_400
expect rounded(999_901, 4, :up) == 1_000_000
expect rounded(12, 4, :up) == 12
