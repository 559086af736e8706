// What the technician has and what she wants, and how that's read from a file.

import ./entries { Entry, Mistake, mistake, positive_volume }
import ./mixing { Strength }
import ./pipettes { Accuracy, Pipette }
import ./points
import ./units { Concentration, Misread, PositiveVolume, Share, Unit, Volume }

// A dead volume is what a pipette can't get out of a container.
pub data Stock {
  name: Text,
  concentration: Concentration,
  unit: Unit,
  error: Share,
  dead_volume: Volume,
  sold_by: PositiveVolume?,  // the size of one vial
} where sold_by is not some(vial) or dead_volume < vial

pub fn Stock.strength(self) -> Strength { Strength.labeled(@concentration, @error) }

pub data Tube { name: Text, capacity: PositiveVolume, dead_volume: Volume }

pub data Target {
  name: Text,
  concentration: Concentration,
  unit: Unit,
  volume: PositiveVolume,
  tolerance: Share,
}

// Returns the weakest and the strongest concentrations that are within tolerance.
pub fn Target.allowed_range(self) -> (i128, i128) {
  margin = @concentration * @tolerance / units.hundred_percent
  (@concentration - margin, @concentration + margin)
}

// A series' points are the request's `targets[start..end]`, from the strongest to the weakest.
pub data Series { start: Size, end: Size }

pub fn Series.has(self, target: Size) -> Bool { @start <= target < @end }

pub data Request {
  stock: Stock,
  pipettes: List<Frozen<Pipette>>,
  tubes: List<Frozen<Tube>>,
  targets: List<Target>,
  series: List<Series> = [],
}

pub fn Request.as_target_lines(self) -> Request { Request { ..self, series: [] } }

// Returns the position of a target's series, or none for a target line.
pub fn Request.series_of(self, target: Size) -> Size? {
  @series.find_where(series => series.has(target))
}

pub fn Request.is_earlier_in_series(self, earlier: Size, later: Size) -> Bool {
  earlier < later and @series_of(earlier) is not none and @series_of(earlier) == @series_of(later)
}

fn read_stock(entry: Entry) -> Stock {
  (concentration, unit) = entry.required("concentration", units.read_concentration)
  if concentration == 0 { fail mistake("the stock's concentration can't be zero") }

  error = entry.optional("error", units.read_share) else 0
  dead_volume = entry.optional("dead volume", units.read_volume) else 0
  sold_by = entry.optional("sold by", positive_volume)
  if sold_by is some(vial) and dead_volume >= vial {
    fail mistake("the dead volume has to be less than the vial that it's sold by")
  }

  Stock { name: entry.name, concentration, unit, error, dead_volume, sold_by }
}

// Reads "2 uL to 20 uL", or the one volume of a fixed pipette.
fn read_range(text: Str) -> (PositiveVolume, PositiveVolume) {
  (lowest, highest) = text.cut_text(" to ")
  (positive_volume(lowest), positive_volume(highest else lowest))
}

// Reads "1% + 0.05 uL", or either part alone.
fn read_accuracy(text: Str) -> Accuracy {
  match text.cut('+') {
    (share, some(volume)) => Accuracy {
      relative: units.read_share(share),
      fixed: units.read_volume(volume.trim()),
    }
    _ if text.has('%') => Accuracy { relative: units.read_share(text), fixed: 0 }
    _ => Accuracy { relative: 0, fixed: units.read_volume(text) }
  }
}

fn read_pipette(entry: Entry) -> Pipette {
  (lowest, highest) = entry.required("range", read_range)
  if lowest > highest { fail mistake("the range has to go from low to high") }

  step = if lowest == highest {
    entry.optional("step", positive_volume) else lowest
  } else {
    entry.required("step", positive_volume)
  }

  accuracy = entry.required("error", read_accuracy)
  if accuracy.error_at(lowest) >= lowest {
    fail mistake("the error has to be less than the lowest setting")
  }

  Pipette { name: entry.name, lowest, highest, step, accuracy }
}

fn read_tube(entry: Entry) -> Tube {
  capacity = entry.required("capacity", positive_volume)
  dead_volume = entry.optional("dead volume", units.read_volume) else 0
  if dead_volume >= capacity {
    fail mistake("the dead volume has to be less than the capacity")
  }

  Tube { name: entry.name, capacity, dead_volume }
}

fn read_target(entry: Entry) -> Target {
  (concentration, unit) = entry.required("concentration", units.read_concentration)
  Target {
    name: entry.name,
    concentration,
    unit,
    volume: entry.required("volume", positive_volume),
    tolerance: entry.required("tolerance", units.read_share),
  }
}

fn read_series(entry: Entry) -> List<Target> {
  first = read_target(entry)
  concentrations = points.concentrations(entry, first.concentration, first.unit.measure)
  List.filled_by(concentrations.size, at => Target {
    ..first,
    name: "{entry.name}{at + 1}",
    concentration: concentrations[at],
  })
}

fn reserve_name(edit names: Set<(entries.Kind, Text)>, kind: entries.Kind, name: Str) {
  if not names.add((kind, name)) { fail mistake("there's already a {kind.name} named {name}") }
}

// All that a file says. The stock that's on hand is kept out of the request, so that the search
// can't see it, and it can't change the steps.
pub data Input { request: Request, on_hand: Volume }

// The lines may come in any order.
pub fn Input.parse(text: Str) -> Input {
  // Concentrations are compared as bare numbers from here on, so they have to be of one kind.
  claim if succeeds {
    every target in result.request.targets {
      target.unit.measure == result.request.stock.unit.measure
    }
  }

  var stock: Stock? = none, on_hand: Volume = 0, names = Set<(entries.Kind, Text)>()
  var pipettes = List<Frozen<Pipette>>(), tubes = List<Frozen<Tube>>(), targets = List<Target>()
  var series = List<Series>(), line_of_point = Map<Text, Int>()
  for index, line in entries.lines_of(text) {
    {
      if entries.says_nothing(line) { continue }
      entry = Entry.parse(line)
      match entry.kind {
        :stock if stock is not none => fail mistake("there can only be one stock")
        :stock => {
          stock = read_stock(entry)
          on_hand = entry.optional("on hand", units.read_volume) else 0
        }
        :pipette => pipettes.push(Frozen.of(read_pipette(entry)))
        :tube => tubes.push(Frozen.of(read_tube(entry)))
        :target => targets.push(read_target(entry))
        :series => {
          start = targets.size
          for point in read_series(entry) {
            reserve_name(edit names, :target, point.name)
            line_of_point[point.name] = index + 1
            targets.push(point)
          }

          series.push(Series { start, end: targets.size })
        }
      }

      reserve_name(edit names, entry.kind, entry.name)
    } catch e {
      fail mistake("line {index + 1}: {e.message}")
    }
  }

  the_stock = stock else fail mistake("there's no stock line")
  if pipettes.is_empty() { fail mistake("there's no pipette line") }
  if tubes.is_empty() { fail mistake("there's no tube line") }
  if targets.is_empty() { fail mistake("there's no target line") }

  if targets.first_where(each => each.unit.measure != the_stock.unit.measure) is some(target) {
    place = if line_of_point.get(target.name) is some(number) {
      "line {number}"
    } else {
      "target {target.name}"
    }

    fail mistake(
      "{place}: {target.unit.symbol} can't be converted to the stock's {the_stock.unit.symbol}"
    )
  }

  Input { request: Request { stock: the_stock, pipettes, tubes, targets, series }, on_hand }
}
