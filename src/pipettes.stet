// What a pipette can be set to, and how much it may really deliver.

import ./units { PositiveVolume, Share, Volume, hundred_percent, max_volume }

// The most that one stroke can be off, either way, is `relative` of its setting plus `fixed`.
pub data Accuracy { relative: Share, fixed: Volume }

// The error is rounded up to a whole picoliter.
pub fn Accuracy.error_at(self, setting: Volume) -> Int {
  claim (result - @fixed) * hundred_percent >= setting * @relative
  claim (result - @fixed - 1) * hundred_percent < setting * @relative

  Int((i128(setting) * @relative + hundred_percent - 1) / hundred_percent) + @fixed
}

// Returns the least that a stroke can be set to, if it has to deliver `volume` even when it's
// short.
fn Accuracy.setting_to_deliver(self, volume: Volume) -> Int {
  sure_share = hundred_percent - @relative
  Int((i128(volume + @fixed) * hundred_percent + sure_share - 1) / sure_share)
}

// Its settings are `lowest`, and each `step` above that, as far as `highest`.
pub data Pipette {
  name: Text,
  lowest: PositiveVolume,
  highest: PositiveVolume,
  step: PositiveVolume,
  accuracy: Accuracy,
} where lowest <= highest and accuracy.error_at(lowest) < lowest

pub fn Pipette.can_set(self, volume: Int) -> Bool {
  @lowest <= volume <= @highest and (volume - @lowest) % @step == 0
}

pub fn Pipette.is_fixed(self) -> Bool { @lowest + @step > @highest }

pub fn Pipette.is_largest_of(self, pipettes: [Frozen<Pipette>]) -> Bool {
  // The searches ask this of every pipette. In a list that's sorted either way, one end settles it.
  if pipettes.last() is some(last) and last.highest > @highest { return false }
  pipettes.all(other => other.highest <= @highest)
}

// Returns the nearest setting that isn't above `volume`, or the lowest if they all are.
fn Pipette.setting_below(self, volume: Int) -> PositiveVolume {
  claim @can_set(result)

  within_range = volume.clamp(@lowest, @highest)
  @lowest + (within_range - @lowest) / @step * @step
}

// A stroke is at least a picoliter, so no transfer has more of them than this.
pub type StrokeCount = Int where 1 <= it <= max_volume

// One liquid's addition to a tube, in one or more strokes at the same setting.
pub type Transfer {
  pub readonly pipette: Frozen<Pipette>,
  pub readonly setting: PositiveVolume,
  pub readonly strokes: StrokeCount,
}
  claim @pipette.value.can_set(@setting)
  claim @setting * @strokes <= max_volume

// Returns none if the total is above `max_volume`.
pub fn Transfer.of(pipette: Frozen<Pipette>, setting: Int, strokes: StrokeCount) -> Transfer? {
  proved require pipette.value.can_set(setting)

  if i128(setting) * strokes > max_volume { return none }
  Transfer { pipette, setting, strokes }
}

// The least and the most that a volume can really be, in picoliters.
pub data Span { least: Int, most: Int } where 0 <= least <= most <= 2 * max_volume

pub fn Transfer.volume(self) -> PositiveVolume { @setting * @strokes }

// Errors don't cancel here, since a miscalibrated pipette is off the same way on every stroke.
pub fn Transfer.delivered(self) -> Span {
  claim result.least == @strokes * (@setting - @pipette.accuracy.error_at(@setting))
  claim result.most == @strokes * (@setting + @pipette.accuracy.error_at(@setting))
  claim result.least > 0

  error = @pipette.accuracy.error_at(@setting)
  Span { least: @strokes * (@setting - error), most: @strokes * (@setting + error) }
}

// The most strokes that a pipette may make for one liquid.
pub table StrokeLimit | strokes: Int | exempts_largest: Bool {
  strict              | 10           | false
  usual               | 10           | true
  long                | 50           | true
}

// The pipettes that one search may use, and how.
pub data Kit { pipettes: List<Frozen<Pipette>>, limit: StrokeLimit = :usual }

fn Kit.allows(self, pipette: Pipette, strokes: Int) -> Bool {
  strokes <= @limit.strokes or (@limit.exempts_largest and pipette.is_largest_of(@pipettes))
}

// Returns the usual kit, and then the others. A search can do worse with more pipettes to choose
// from, so these include every kit that the lab would have without its larger pipettes.
pub fn kits(pipettes: [Frozen<Pipette>]) -> List<Kit> {
  claim every kit in result {
    kit.pipettes == pipettes
      or any largest in pipettes { kit.pipettes == no_larger_than(pipettes, largest.highest) }
  }

  claim every largest in pipettes {
    every limit: StrokeLimit {
      any kit in result {
        kit.pipettes == no_larger_than(pipettes, largest.highest) and kit.limit == limit
      }
    }
  }

  var all: List<Kit> = [Kit { pipettes }]
  for largest in pipettes {
    for limit in StrokeLimit.all {
      all.push_unique(Kit { pipettes: no_larger_than(pipettes, largest.highest), limit })
    }
  }

  all
}

fn no_larger_than(pipettes: [Frozen<Pipette>], highest: Int) -> List<Frozen<Pipette>> {
  pipettes.filter(pipette => pipette.highest <= highest)
}

spec fn top_setting(pipette: Pipette) -> Int {
  pipette.highest - (pipette.highest - pipette.lowest) % pipette.step
}

// One stroke fewer would fall short, whatever the pipette was set to.
spec fn has_fewest_strokes(transfer: Transfer) -> Bool {
  (transfer.strokes - 1) * top_setting(transfer.pipette.value) < transfer.strokes * transfer.setting
}

spec fn is_within_limit(transfer: Transfer, kit: Kit) -> Bool {
  transfer.strokes <= (if kit.limit is :long { 50 } else { 10 })
    or (kit.limit is not :strict
      and every other in kit.pipettes { other.highest <= transfer.pipette.highest })
}

// Returns the transfers that come closest to `volume` from below and from above, for each pipette
// in as few strokes as it can. One whose range starts above `volume` gives its lowest setting.
pub fn transfers_near(kit: Kit, volume: Volume) -> List<Transfer> {
  claim every transfer in result { kit.pipettes.has(transfer.pipette) }
  claim every transfer in result { has_fewest_strokes(transfer) }
  claim every transfer in result { is_within_limit(transfer, kit) }

  var transfers = List<Transfer>()
  for pipette in kit.pipettes {
    top = pipette.setting_below(pipette.highest)
    prove top == top_setting(pipette.value)
    strokes = max(volume.ceil_div(top), 1)
    if not kit.allows(pipette.value, strokes) { continue }

    below = pipette.setting_below(volume / strokes)
    above = pipette.setting_below(below + pipette.step)

    // Rounding the setting down can lose so much that one stroke fewer at the top is as close.
    from_below = if below * strokes <= top * (strokes - 1) {
      Transfer.of(pipette, top, strokes - 1)
    } else {
      Transfer.of(pipette, below, strokes)
    }

    if from_below is some(transfer) { transfers.push(transfer) }
    prove above * strokes >= volume
    if below * strokes < volume and Transfer.of(pipette, above, strokes) is some(transfer) {
      transfers.push(transfer)
    }
  }

  transfers
}

// Returns this pipette's smallest transfer that's sure to deliver `volume`, unless that takes more
// strokes than the kit allows.
pub fn transfer_of_at_least(
  kit: Kit,
  pipette: Frozen<Pipette>,
  volume: PositiveVolume,
) -> Transfer? {
  claim if result is some(transfer) {
    transfer.pipette == pipette and has_fewest_strokes(transfer) and is_within_limit(transfer, kit)
  }

  top = pipette.setting_below(pipette.highest)
  strokes = volume.ceil_div(top - pipette.accuracy.error_at(top))
  if not kit.allows(pipette.value, strokes) { return none }

  enough = pipette.accuracy.setting_to_deliver(volume.ceil_div(strokes))
  beyond_fewer_strokes = top - top.ceil_div(strokes) + 1
  setting = pipette.setting_below(max(enough, beyond_fewer_strokes) + pipette.step - 1)
  proof mul_monotonic(beyond_fewer_strokes, setting, strokes)
  Transfer.of(pipette, setting, strokes)
}
