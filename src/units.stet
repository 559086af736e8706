// Reads and writes volumes, concentrations and percentages. Each is held as a whole number of a
// very small unit, so that what the technician wrote is never rounded.

import decimal

// The largest quantities are far beyond any bench, and keep the product of a concentration and a
// volume within an i128.
pub const max_volume = 1_000_000_000_000_000                        // 1,000 L
pub const max_concentration: i128 = 10_000_000_000_000_000_000_000  // 10,000 M
pub const hundred_percent = 1_000_000

// In picoliters.
pub type Volume = Int where 0 <= it <= max_volume
pub type PositiveVolume = Int where 1 <= it <= max_volume

// In the smallest unit of its Measure. See `Unit.places`.
pub type Concentration = i128 where 0 <= it <= max_concentration

// A percentage, in parts per million.
pub type Share = Int where 0 <= it <= hundred_percent

pub fn fraction(share: Share) -> F64 { F64(share) / F64(hundred_percent) }

// Concentrations can only be compared if they have the same measure.
pub type Measure = molar | mass | fold

// A unit is 10^places of its measure's smallest unit. Each measure's largest unit comes first.
pub table Unit | symbol: Str | measure: Measure | places: decimal.Places {
  molar        | "M"         | :molar           | 18
  millimolar   | "mM"        | :molar           | 15
  micromolar   | "µM"        | :molar           | 12
  nanomolar    | "nM"        | :molar           | 9
  picomolar    | "pM"        | :molar           | 6
  femtomolar   | "fM"        | :molar           | 3
  mg_per_ml    | "mg/mL"     | :mass            | 18
  ug_per_ml    | "µg/mL"     | :mass            | 15
  ng_per_ml    | "ng/mL"     | :mass            | 12
  pg_per_ml    | "pg/mL"     | :mass            | 9
  g_per_l      | "g/L"       | :mass            | 18
  mg_per_l     | "mg/L"      | :mass            | 15
  ug_per_l     | "µg/L"      | :mass            | 12
  ng_per_l     | "ng/L"      | :mass            | 9
  ug_per_ul    | "µg/µL"     | :mass            | 18
  ng_per_ul    | "ng/µL"     | :mass            | 15
  fold         | "x"         | :fold            | 15
}

table VolumeUnit | symbol: Str | places: decimal.Places {
  liter          | "L"         | 12
  milliliter     | "mL"        | 9
  microliter     | "µL"        | 6
  nanoliter      | "nL"        | 3
}

pub table Misread     | message: Str {
  not_a_volume        | "expected a volume such as 20 uL, in L, mL, uL or nL"
  not_a_concentration | "expected a concentration such as 10 mM, 2.5 ug/mL or 100x"
  not_a_percentage    | "expected a percentage such as 1.5%"
  not_a_number        | "expected a number with no unit, such as 2"
  too_fine            | "the number has too many decimal places"
  too_large           | "the number is too large"
  zero                | "it has to be more than zero"
}

const numeral = ascii_set("0123456789.")

// Splits "2.5 ul" into its number and its unit, which is respelled as in the tables above. Case is
// otherwise kept, since it's all that tells mM from MM.
fn split_quantity(text: Str) -> (decimal.Written, Text)? {
  end = text.skip(0, numeral)
  number = try decimal.split(text[..end])
  symbol = text[end..].trim().replace("u", "µ").replace("\u{3bc}", "µ").replace("l", "L")
  (number, symbol)
}

// Returns `number` times 10^places, exactly.
fn scaled(number: decimal.Written, places: decimal.Places, limit: i128) -> i128 {
  claim if succeeds { 0 <= result <= limit }

  (digits, exponent) = number.significant()
  if exponent + places < 0 { fail Misread.too_fine }
  count = i128.parse("0{digits}{"0".repeat(exponent + places)}") catch e {
    match e {
      :too_large => fail Misread.too_large
      :malformed => panic("only digits were passed")
    }
  }

  if not (0 <= count <= limit) { fail Misread.too_large }
  count
}

pub fn read_volume(text: Str) -> Volume {
  (number, symbol) = split_quantity(text) else fail Misread.not_a_volume
  unit = VolumeUnit.all.first_where(each => each.symbol == symbol) else fail Misread.not_a_volume
  Int(scaled(number, unit.places, max_volume))
}

pub fn read_concentration(text: Str) -> (Concentration, Unit) {
  (number, symbol) = split_quantity(text) else fail Misread.not_a_concentration
  unit = Unit.all.first_where(each => each.symbol == symbol) else fail Misread.not_a_concentration
  (scaled(number, unit.places, max_concentration), unit)
}

pub fn read_share(text: Str) -> Share {
  (number, "%") = split_quantity(text) else fail Misread.not_a_percentage
  Int(scaled(number, 4, hundred_percent))
}

// Returns a bare number times 10^places.
pub fn read_number(text: Str, places: decimal.Places) -> Int {
  (number, "") = split_quantity(text) else fail Misread.not_a_number
  Int(scaled(number, places, Int.max_value()))
}

fn number_text(count: i128, places: decimal.Places) -> Text {
  decimal.text(count, places).without_trailing_zeros()
}

// Writes every digit. Up to 1000 µL it uses microliters, as a pipette's dial does.
pub fn volume_text(picoliters: i128) -> Text {
  unit: VolumeUnit = if picoliters <= 1_000_000_000 { :microliter } else { :milliliter }
  "{number_text(picoliters, unit.places)} {unit.symbol}"
}

pub fn share_text(parts_per_million: i128) -> Text { "{number_text(parts_per_million, 4)}%" }

pub fn Unit.show(self, concentration: i128) -> Text {
  space = if self is :fold { "" } else { " " }
  "{number_text(concentration, @places)}{space}{@symbol}"
}

// Returns the largest unit in which the concentration is at least 1, or else the smallest unit.
pub fn Measure.unit_for(self, concentration: i128) -> Unit {
  units = Unit.all.filter(unit => unit.measure == self)
  if units.first_where(unit => concentration >= 10.pow(unit.places)) is some(unit) { return unit }
  units.min_by(unit => unit.places) else panic("every measure has a unit")
}

// Keeps that many significant digits, and rounds the rest away.
pub fn rounded(count: i128, digits: Int, rounding: Round) -> i128 {
  var last_place: i128 = 1
  for _ in digits.."{count}".size { last_place *= 10 }
  (count.div_round(last_place, rounding) else panic("the divisor is positive")) * last_place
}
