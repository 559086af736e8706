// Works out the concentrations that a series line stands for.

import big { Integer }
import ./entries { Entry, mistake }
import ./units { Concentration, Measure }

type PointCount = Int where 2 <= it <= 24

// In millionths.
type Factor = Int where 1_010_000 <= it <= 1_000_000_000
const factor_places = 6

// How each point follows from the one before.
type Progression = factor(Factor) | spacing(Concentration)

fn read_progression(entry: Entry, measure: Measure) -> Progression {
  factor = entry.optional("factor", text => units.read_number(text, factor_places))
  match (factor, entry.optional("spacing", units.read_concentration)) {
    (none, none) => fail mistake("the factor or the spacing is missing")
    (some(_), some(_)) => fail mistake("a series has a factor or a spacing, but not both")
    (some(millionths), none) =>
      :factor(Factor.of(millionths) else fail mistake("the factor has to be from 1.01 to 1000"))
    (none, some((spacing, unit))) => {
      if spacing == 0 { fail mistake("the spacing can't be zero") }
      if unit.measure != measure {
        fail mistake("the spacing and the concentration have to be in the same kind of unit")
      }

      :spacing(spacing)
    }
  }
}

const significant_digits = 6

// Divides exactly, and only then rounds. Returns none if the result is too fine to hold.
fn divided(first: Concentration, factor: Factor, times: Size) -> Concentration? {
  // Rounding half up looks only at the first digit that it drops, and these extra places reach it.
  scale = 10.pow(significant_digits + 1)
  dividend = Integer.from_i128(first * scale).mul(Integer.from_int(10).pow(factor_places * times))
  quotient = dividend.div_rounded(Integer.from_int(factor).pow(times), :down)?.to_i128()
    else panic("a factor is more than 1")

  point = units.rounded(quotient, significant_digits, :half_up)
  if point == 0 or point % scale != 0 { none } else { point / scale }
}

// Returns the concentration of each point, starting with `first`.
pub fn concentrations(entry: Entry, first: Concentration, measure: Measure) -> List<Concentration> {
  if first == 0 { fail mistake("a series' concentration can't be zero") }
  progression = read_progression(entry, measure)
  written = entry.optional("points", text => units.read_number(text, 0))
    else fail mistake("the number of points is missing")
  count = PointCount.of(written) else fail mistake("a series has from 2 to 24 points")

  var points: List<Concentration> = [first]
  for steps in 1..count {
    name = "{entry.name}{steps + 1}"
    points.push(match progression {
      :factor(factor) => divided(first, factor, steps)
        else fail mistake("point {name} would have too many decimal places")
      :spacing(spacing) => Concentration.of(first - steps * spacing)
        else fail mistake("point {name} would be below zero")
    })
  }

  points
}
