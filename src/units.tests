test "volumes are read exactly, however the unit is spelled" {
  expect read_volume(each("2.5 uL", "2.5ul", "2.5 µL", "2.5 \u{3bc}l", "2500 nL", "0.0025 ml"))
    == 2_500_000
  expect read_volume("0 uL") == 0
  expect read_volume("1000 L") == max_volume
}

test "a volume that can't be held exactly is refused" {
  expect read_volume(each("", "5", "uL", "-5 uL", "1.2.3 uL", "5 ML", "5 mM")) fails :not_a_volume
  expect read_volume("0.0001 nL") fails :too_fine
  expect read_volume(each("1000.1 L", "{"9".repeat(60)} L")) fails :too_large
}

test "concentrations keep their unit" {
  expect read_concentration("1.5 uM") == (1_500_000_000_000, :micromolar)
  expect read_concentration("2 ng/ul").0 == read_concentration("2 mg/L").0
  expect read_concentration("10000x").1 == :fold
  expect read_concentration(each("1 MM", "1 mm", "1 uL", "1")) fails :not_a_concentration
  expect read_concentration("10001 M") fails :too_large
}

table si_power(prefix: Str) -> Int {
  ""   => 0
  "m"  => -3
  "µ"  => -6
  "n"  => -9
  "p"  => -12
  "f"  => -15
  else => panic("that isn't an SI prefix")
}

// Works out a unit's measure and size from its symbol alone. The finest that NOTES.md allows are
// 10⁻¹⁸ M, 10⁻¹⁸ g/L and 10⁻¹⁵x, and the size is a power of ten of those.
fn meaning_of(symbol: Str) -> (Measure, Int) {
  if symbol == "x" { return (:fold, 15) }
  if symbol.strip_suffix("M") is some(prefix) { return (:molar, 18 + si_power(prefix)) }
  (grams, some(liters)) = symbol.cut_text("g/") else panic("that isn't a concentration")
  (:mass, 18 + si_power(grams) - si_power(liters.trim_suffix("L")))
}

fn ten_to(power: Int) -> i128 {
  if power == 0 { 1 } else { 10 * ten_to(power - 1) }
}

test "the units are the ones that README.md offers" {
  expect Unit.all.map(unit => unit.symbol).join(" ")
    == "M mM µM nM pM fM mg/mL µg/mL ng/mL pg/mL g/L mg/L µg/L ng/L µg/µL ng/µL x"
}

test "every unit of concentration is as large as its symbol says" {
  unit = each(Unit.all)
  (measure, power) = meaning_of(unit.symbol)
  typed = each(unit.symbol, unit.symbol.replace("µ", "u").replace("L", "l"))
  expect unit.measure == measure
  expect read_concentration("2.5 {typed}") == (25 * ten_to(power - 1), unit)
  expect unit.show(25 * ten_to(power - 1)).replace(" ", "") == "2.5{unit.symbol}"
}

test "every unit of volume is as large as its symbol says" {
  symbol = each(VolumeUnit.all).symbol
  expect read_volume("1 {symbol}") == ten_to(12 + si_power(symbol.trim_suffix("L")))
}

test "a number is read right up to each limit, and refused just past it" {
  expect read_volume("0.001 nL") == 1
  expect read_volume("0.0015 nL") fails :too_fine
  expect read_volume("1000.000000000001 L") fails :too_large

  expect read_share("0.0001%") == 1
  expect read_share("0.00015%") fails :too_fine
  expect read_share("100.0001%") fails :too_large

  expect read_concentration(each("0.001 fM", "0.000000001 ng/L", "0.000000000000001x")).0 == 1
  expect read_concentration(
    each("0.0015 fM", "0.0000000015 ng/L", "0.0000000000000015x")
  ) fails :too_fine
  expect read_concentration(each("10000 M", "10000 g/L", "10000000x")).0 == ten_to(22)
  expect read_concentration(
    each("10000.000000000000000001 M", "10000.000000000000000001 g/L", "10000000.000000000000001x")
  ) fails :too_large
}

test "percentages run from 0 to 100" {
  expect read_share("1.5%") == 15_000
  expect read_share("100 %") == hundred_percent
  expect read_share("100.1%") fails :too_large
  expect read_share("1.5") fails :not_a_percentage
}

test "what's written reads back the same" (
  volume: Volume,
  concentration: Concentration,
  unit: Unit,
  share: Share,
) {
  expect read_volume(volume_text(volume)) == volume
  expect read_concentration(unit.show(concentration)) == (concentration, unit)
  expect read_share(share_text(share)) == share
}

expect volume_text(1_000_000_000) == "1000 µL"
expect volume_text(1_500_000_000) == "1.5 mL"
expect Measure.molar.unit_for(999_000_000_000) == :nanomolar
expect Measure.mass.unit_for(0) == :pg_per_ml
expect rounded(123_456, 4, :down) == 123_400
expect rounded(999_901, 4, :up) == 1_000_000
expect rounded(12, 4, :up) == 12
