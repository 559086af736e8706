// A recipe of dye and diluent: the strokes that it takes, and what's known about the mixture.

import ./pipettes { Pipette, Span, StrokeLimit, Transfer }
import ./units { Concentration, Share, hundred_percent, max_concentration }

// A concentration is `nominal` if nothing is off, and is always from `low` to `high`.
pub data Strength { low: i128, nominal: i128, high: i128 }
  where 0 <= low <= 2 * max_concentration
    and 0 <= nominal <= 2 * max_concentration
    and 0 <= high <= 2 * max_concentration

// Whether the concentration `dye / volume` is in the range.
pub spec fn covers(strength: Strength, dye: Int, volume: Int) -> Bool {
  volume > 0 and strength.low * volume <= dye <= strength.high * volume
}

pub spec fn allows(span: Span, volume: Int) -> Bool { span.least <= volume <= span.most }

// Returns the range of a stock whose label may be off by `error`.
pub fn Strength.labeled(label: Concentration, error: Share) -> Strength {
  claim result.low * hundred_percent <= label * (hundred_percent - error)
  claim result.high * hundred_percent >= label * (hundred_percent + error)

  margin = (label * error + hundred_percent - 1) / hundred_percent
  Strength { low: label - margin, nominal: label, high: label + margin }
}

pub fn Strength.is_within(self, tolerance: Share, wanted: Concentration) -> Bool {
  claim result
    == ((wanted - @low) * hundred_percent <= wanted * tolerance
      and (@high - wanted) * hundred_percent <= wanted * tolerance)

  @worst_miss(wanted) * hundred_percent <= wanted * tolerance
}

// Returns how far the farther end of the range is from `wanted`.
pub fn Strength.worst_miss(self, wanted: Concentration) -> i128 {
  max(wanted - @low, @high - wanted)
}

// The width of the range, relative to its size. No later dilution can narrow it.
pub fn Strength.spread(self) -> F64 { F64(@high - @low) / F64(@high + @low) }

// A blank has no dye, and an undiluted portion has no diluent.
pub data Recipe { dye: Transfer?, diluent: Transfer? } where dye is not none or diluent is not none

fn delivered(transfer: Transfer?) -> Span {
  if transfer is some(made) { made.delivered() } else { Span { least: 0, most: 0 } }
}

pub fn Recipe.dye_span(self) -> Span {
  claim if @dye is some(dye) { result == dye.delivered() } else { result.most == 0 }

  delivered(@dye)
}

pub fn Recipe.diluent_span(self) -> Span {
  claim if @diluent is some(diluent) { result == diluent.delivered() } else { result.most == 0 }

  delivered(@diluent)
}

pub fn Recipe.least(self) -> Int { @dye_span().least + @diluent_span().least }
pub fn Recipe.most(self) -> Int { @dye_span().most + @diluent_span().most }

pub fn Recipe.dye_volume(self) -> Int { @dye?.volume() else 0 }
pub fn Recipe.volume(self) -> Int { @dye_volume() + (@diluent?.volume() else 0) }
pub fn Recipe.strokes(self) -> Int { (@dye?.strokes else 0) + (@diluent?.strokes else 0) }

// Only the largest of these pipettes makes more than fifty strokes.
pub spec fn is_allowed(recipe: Recipe, pipettes: [Frozen<Pipette>]) -> Bool {
  every other in pipettes {
    (if recipe.dye is some(dye) { dye.strokes <= 50 or other.highest <= dye.pipette.highest })
      and (if recipe.diluent is some(diluent) {
        diluent.strokes <= 50 or other.highest <= diluent.pipette.highest
      })
  }
}

// Returns the most strokes that any but the largest of these pipettes makes for one liquid.
pub fn Recipe.longest_run(self, pipettes: [Frozen<Pipette>]) -> Int {
  max(limited_strokes(@dye, pipettes), limited_strokes(@diluent, pipettes))
}

fn limited_strokes(transfer: Transfer?, pipettes: [Frozen<Pipette>]) -> Int {
  made = transfer else return 0
  if made.pipette.value.is_largest_of(pipettes) { 0 } else { made.strokes }
}

pub fn Recipe.has_long_run(self, pipettes: [Frozen<Pipette>]) -> Bool {
  @longest_run(pipettes) > StrokeLimit.usual.strokes
}

// What a recipe does with any source, in floats for the searches. The mixture is from about `low`
// to `high` times as strong as the source, and takes at most `drawn` of it.
pub data Dilution { low: F64, high: F64, drawn: Int }

pub fn Recipe.dilution(self) -> Dilution {
  (dye, diluent) = (@dye_span(), @diluent_span())
  Dilution {
    low: F64(dye.least) / F64(dye.least + diluent.most),
    high: F64(dye.most) / F64(dye.most + diluent.least),
    drawn: dye.most,
  }
}

// Returns the concentration of `dye` picoliters at `source`, mixed with `diluent` picoliters.
fn mixed(source: i128, dye: Int, diluent: Int, is_rounded_up: Bool) -> i128 {
  require 0 <= source <= 2 * max_concentration
  require 0 <= dye <= 2 * units.max_volume, 0 <= diluent <= 2 * units.max_volume, dye + diluent > 0
  claim 0 <= result <= source
  claim if is_rounded_up {
    result * (dye + diluent) >= source * dye
  } else {
    result * (dye + diluent) <= source * dye
  }

  total = dye + diluent
  (source * dye + if is_rounded_up { total - 1 } else { 0 }) / total
}

// The weakest case has the least dye and the most diluent, and the strongest has the opposite.
pub fn Recipe.dilute(self, source: Strength) -> Strength {
  dye = @dye_span()
  diluent = @diluent_span()
  Strength {
    low: mixed(source.low, dye.least, diluent.most, is_rounded_up: false),
    nominal: mixed(source.nominal, @dye_volume(), @volume() - @dye_volume(), is_rounded_up: false),
    high: mixed(source.high, dye.most, diluent.least, is_rounded_up: true),
  }
}

// Whatever the source's real concentration is, as the fraction `amount / per`, and whatever the
// pipettes really deliver, the mixture is in the range that `dilute` gives.
pub proof fn dilution_is_covered(
  recipe: Recipe,
  source: Strength,
  amount: Int,
  per: Int,
  dye: Int,
  diluent: Int,
) {
  require covers(source, amount, per)
  require allows(recipe.dye_span(), dye), allows(recipe.diluent_span(), diluent)
  claim covers(recipe.dilute(source), amount * dye, per * (dye + diluent))

  spec mixture = recipe.dilute(source)
  spec dyes = recipe.dye_span()
  spec diluents = recipe.diluent_span()
  stays_above(mixture.low, source.low, dyes.least, diluents.most, dye, diluent)
  stays_below(mixture.high, source.high, dyes.most, diluents.least, dye, diluent)
}

// More dye or less diluent never makes a mixture weaker.
proof fn stays_above(bound: Int, source: Int, dye: Int, diluent: Int, more: Int, less: Int) {
  require 0 <= bound <= source, dye <= more, less <= diluent
  require bound * (dye + diluent) <= source * dye
  claim bound * (more + less) <= source * more
}

// Less dye or more diluent never makes a mixture stronger.
proof fn stays_below(bound: Int, source: Int, dye: Int, diluent: Int, less: Int, more: Int) {
  require 0 <= bound <= source, less <= dye, diluent <= more
  require bound * (dye + diluent) >= source * dye
  claim bound * (less + more) >= source * less
}
