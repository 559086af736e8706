// Equipment and shorthand that the tests share.

import ./mixing { Recipe }
import ./pipettes { Accuracy, Pipette, Transfer }
import ./requests { Input, Request }
import ./units { Volume }

pub fn ul(microliters: Str) -> Volume {
  units.read_volume("{microliters} uL") catch e { panic("{e.message}") }
}

// Volumes are in microliters.
pub fn pipette(name: Str, lowest: Str, highest: Str, step: Str, fixed: Str) -> Frozen<Pipette> {
  accuracy = Accuracy { relative: 10_000, fixed: ul(fixed) }
  Frozen.of(Pipette { name, lowest: ul(lowest), highest: ul(highest), step: ul(step), accuracy })
}

// Each is off by up to 1%, and the P20 by another 0.05 µL.
pub fn p20() -> Frozen<Pipette> { pipette("P20", "2", "20", "0.02", "0.05") }
pub fn p1000() -> Frozen<Pipette> { pipette("P1000", "100", "1000", "2", "0") }

pub fn once(pipette: Frozen<Pipette>, microliters: Str) -> Transfer {
  repeated(pipette, microliters, 1)
}

pub fn repeated(pipette: Frozen<Pipette>, microliters: Str, strokes: Int) -> Transfer {
  setting = ul(microliters)
  if not pipette.value.can_set(setting) { panic("the test asks for a setting that doesn't exist") }
  Transfer.of(pipette, setting, strokes) else panic("the test asks for too much")
}

pub fn request_of(text: Str) -> Request {
  input = Input.parse(text) catch e { panic("{e.message}") }
  input.request
}

// The same two pipettes, a 10 mM stock and 1.5 mL tubes.
pub const bench = """
  stock: concentration 10 mM, dead volume 5 uL, sold by 10 uL
  pipette P20: range 2 uL to 20 uL, step 0.02 uL, error 1% + 0.05 uL
  pipette P1000: range 100 uL to 1000 uL, step 2 uL, error 1%
  tube microtube: capacity 1.5 mL, dead volume 10 uL
  """

pub fn bench_with(lines: Str) -> Request { request_of("{bench}\n{lines}") }

// From a 10 mM stock, this equipment can make target A only with one stroke of each liquid. That
// draws at most 90.9 µL.
pub const equipment_90 = "pipette F: range 90 uL, error 1%\ntube T: capacity 190 uL"
pub const target_a = "target A: concentration 5 mM, volume 170 uL, tolerance 2%"
pub const bench_90 = "stock: concentration 10 mM\n{equipment_90}"

// The equipment of examples/fluorescein.txt, and then these lines.
pub fn example_with(lines: Str) -> Request {
  request_of("""
    stock: concentration 10 mM, error 0.5%, dead volume 5 uL, sold by 25 uL
    pipette P20: range 2 uL to 20 uL, step 0.02 uL, error 0.5% + 0.1 uL
    pipette P200: range 20 uL to 200 uL, step 0.2 uL, error 0.5% + 0.3 uL
    pipette P1000: range 100 uL to 1000 uL, step 2 uL, error 0.5% + 2 uL
    tube 1.5 mL: capacity 1.5 mL, dead volume 10 uL
    tube 15 mL: capacity 15 mL, dead volume 100 uL
    {lines}
    """)
}

// A coarse pipette that's larger than the example's.
pub const serological = "pipette serological: range 1 mL to 10 mL, step 0.1 mL, error 2%"

// Tubes to add to a bench. There are few sizes, so that they often tie, and a smaller tube often
// has the larger dead volume.
pub data Rack { tubes: List<(Capacity, DeadVolume)> } where tubes.size <= 3
pub type Capacity = Int where 1 <= it <= 4    // in half milliliters
pub type DeadVolume = Int where 0 <= it <= 4  // in hundreds of microliters

pub fn Rack.lines(self) -> Text {
  var lines = ""
  for index, (capacity, dead) in @tubes {
    lines.add("tube {index}: capacity {500 * capacity} uL, dead volume {100 * dead} uL\n")
  }

  lines
}

// Returns every transfer of up to ten strokes, unless fewer could be set to as much.
pub fn every_transfer(pipettes: [Frozen<Pipette>]) -> List<Transfer> {
  var transfers = List<Transfer>()
  for each in pipettes {
    top = each.highest - (each.highest - each.lowest) % each.step
    for strokes in 1..=10 {
      for setting in each.lowest..=top by each.step {
        if strokes * setting <= (strokes - 1) * top or not each.value.can_set(setting) { continue }
        if Transfer.of(each, setting, strokes) is some(transfer) { transfers.push(transfer) }
      }
    }
  }

  transfers
}

// Returns every recipe of those transfers, other than a blank's.
pub fn every_recipe(pipettes: [Frozen<Pipette>]) -> List<Recipe> {
  transfers = every_transfer(pipettes)
  transfers.flat_map(
    dye => [Recipe { dye, diluent: none }] + transfers.map(diluent => Recipe { dye, diluent })
  )
}
