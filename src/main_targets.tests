// The whole command's sheets for target lines: their steps, their ranges and why they aren't met.
import server/scenarios { CommandResult }
import ./fixtures { bench, bench_90 }
import ./main { answer_to }

with scenarios

test "a pipette's steps count from the bottom of its range" {
  input = """
    stock: concentration 10 mM
    pipette P10: range 0.5 uL to 10 uL, step 0.2 uL, error 0%
    tube T: capacity 10 uL
    target A: concentration 10 mM, volume 9.8 uL, tolerance 0%
    """

  stdout = """
    STOCK
    10 mM (taken as exact)
    Order 10 µL. The steps draw at most 9.9 µL.

    STEPS
    Add the diluent first. Mix each tube well before going on.
    1. Make standard A in a new tube (T)
       Add 9.9 µL of stock: P10 set to 9.9 µL

    TARGETS
    Target  Wanted     Nominal  Guaranteed range  Usable volume    Status
    A       10 mM ±0%  10 mM    10 mM to 10 mM    at least 9.9 µL  met

    """

  expect answer_to(input) == CommandResult { stdout }
}

test "a standard goes in the smallest tube that leaves enough to use" {
  input = """
    stock: concentration 10 mM
    pipette F: range 100 uL, error 0%
    tube large: capacity 1 mL
    tube well: capacity 200 uL, dead volume 50 uL
    tube small: capacity 250 uL
    target A: concentration 5 mM, volume 200 uL, tolerance 1%
    """

  stdout = """
    STOCK
    10 mM (taken as exact)
    Order 100 µL. The steps draw at most 100 µL.

    STEPS
    Add the diluent first. Mix each tube well before going on.
    1. Make standard A in a new tube (small)
       Add 100 µL of diluent: F set to 100 µL
       Add 100 µL of stock: F set to 100 µL

    TARGETS
    Target  Wanted    Nominal  Guaranteed range  Usable volume    Status
    A       5 mM ±1%  5 mM     5 mM to 5 mM      at least 200 µL  met

    """

  expect answer_to(input) == CommandResult { stdout }
}

test "a range gets more digits if four would seem to pass the tolerance" {
  input = """
    stock: concentration 1 mM
    pipette F: range 100 uL, error 0%
    tube T: capacity 300 uL
    target A: concentration 333.3 uM, volume 300 uL, tolerance 0.02%
    """

  stdout = """
    STOCK
    1 mM (taken as exact)
    Order 100 µL. The steps draw at most 100 µL.

    STEPS
    Add the diluent first. Mix each tube well before going on.
    1. Make standard A in a new tube (T)
       Add 200 µL of diluent: F set to 100 µL, 2 times
       Add 100 µL of stock: F set to 100 µL

    TARGETS
    Target  Wanted           Nominal   Guaranteed range        Usable volume    Status
    A       333.3 µM ±0.02%  333.3 µM  333.33 µM to 333.34 µM  at least 300 µL  met

    """

  expect answer_to(input) == CommandResult { stdout }
}

// Only that many strokes of F's diluent, and one of stock, are accurate enough for this target.
fn needing_strokes(strokes: Int) -> Text {
  """
    stock: concentration {strokes + 1} mM
    pipette F: range 1 mL, error 0.5%
    pipette serological: range 5 mL to 25 mL, step 0.5 mL, error 5%
    tube T: capacity {strokes + 2} mL
    target A: concentration 1 mM, volume {strokes} mL, tolerance 1%
    """
}

test "a smaller pipette makes up to fifty strokes to meet a target" {
  (strokes, low, usable) = each((12, "0.9908", "12.93"), (50, "0.9902", "50.74"))
  stdout = """
    STOCK
    {strokes + 1} mM (taken as exact)
    Order 1.005 mL. The steps draw at most 1.005 mL.

    STEPS
    Add the diluent first. Mix each tube well before going on.
    1. Make standard A in a new tube (T)
       Add {strokes} mL of diluent: F set to 1000 µL, {strokes} times
       Add 1000 µL of stock: F set to 1000 µL

    TARGETS
    Target  Wanted    Nominal  Guaranteed range      Usable volume      Status
    A       1 mM ±1%  1 mM     {low} mM to 1.01 mM  at least {usable} mL  met

    """

  expect answer_to(needing_strokes(strokes)) == CommandResult { stdout }
}

test "only the largest pipette makes more than fifty" {
  input = needing_strokes(51)
  expect answer_to(input).exit_code == 1
  expect answer_to(input.replace("pipette serological", "#")).exit_code == 0
}

test "a fixed pipette meets a target in two threefold steps" {
  input = """
    stock: concentration 9 mM
    pipette F: range 1 mL, error 0.3%
    tube T: capacity 5 mL, dead volume 50 uL
    target A: concentration 1 mM, volume 1 mL, tolerance 5%
    """

  stdout = """
    STOCK
    9 mM (taken as exact)
    Order 1.003 mL. The steps draw at most 1.003 mL.

    TREE
    stock
    └─ intermediate 1: 2.988 mM to 3.013 mM
       └─ standard A

    STEPS
    Add the diluent first. Mix each tube well before going on.
    1. Make intermediate 1 in a new tube (T)
       Add 2 mL of diluent: F set to 1000 µL, 2 times
       Add 1000 µL of stock: F set to 1000 µL
    2. Make standard A in a new tube (T)
       Add 2 mL of diluent: F set to 1000 µL, 2 times
       Add 1000 µL of intermediate 1: F set to 1000 µL

    TARGETS
    Target  Wanted    Nominal  Guaranteed range      Usable volume      Status
    A       1 mM ±5%  1 mM     0.992 mM to 1.009 mM  at least 2.941 mL  met

    """

  expect answer_to(input) == CommandResult { stdout }
}

test "an intermediate's last drop is used before the stock, in either order" {
  b = (
    "B",
    "concentration 3 mM, volume 2 mL",
    "1000 µL of intermediate 1: F set to 1000 µL",
    "3 mM ±1%    3 mM     3 mM to 3 mM      at least 2 mL",
  )
  c = (
    "C",
    "concentration 4.5 mM, volume 4 mL",
    "3 mL of intermediate 1: F set to 1000 µL, 3 times",
    "4.5 mM ±1%  4.5 mM   4.5 mM to 4.5 mM  at least 4 mL",
  )
  ((first, first_parts, first_dye, first_row), (second, second_parts, second_dye, second_row)) =
    each((b, c), (c, b))
  input = """
    stock: concentration 12 mM
    pipette F: range 1 mL, error 0%
    tube T: capacity 4 mL
    target {first}: {first_parts}, tolerance 1%
    target {second}: {second_parts}, tolerance 1%
    """

  stdout = """
    STOCK
    12 mM (taken as exact)
    Order 2 mL. The steps draw at most 2 mL.

    TREE
    stock
    └─ intermediate 1: 6 mM to 6 mM
       ├─ standard {first}
       └─ standard {second}

    STEPS
    Add the diluent first. Mix each tube well before going on.
    1. Make intermediate 1 in a new tube (T)
       Add 2 mL of diluent: F set to 1000 µL, 2 times
       Add 2 mL of stock: F set to 1000 µL, 2 times
    2. Make standard {first} in a new tube (T)
       Add 1000 µL of diluent: F set to 1000 µL
       Add {first_dye}
    3. Make standard {second} in a new tube (T)
       Add 1000 µL of diluent: F set to 1000 µL
       Add {second_dye}

    TARGETS
    Target  Wanted      Nominal  Guaranteed range  Usable volume  Status
    {first}       {first_row}  met
    {second}       {second_row}  met

    """

  expect answer_to(input) == CommandResult { stdout }
}

test "targets that aren't met are explained, and use no stock" {
  input = """
    {bench}
    target strong: concentration 11 mM, volume 1 mL, tolerance 3%
    target large: concentration 1 mM, volume 1.5 mL, tolerance 3%
    target tight: concentration 1 mM, volume 1 mL, tolerance 1%
    target brim: concentration 1 mM, volume 1489 uL, tolerance 3%
    """

  stdout = """
    STOCK
    10 mM (taken as exact)
    None is needed.

    TARGETS
    Target  Wanted     Nominal  Guaranteed range  Usable volume  Status
    strong  11 mM ±3%  -        -                 -              NOT MET
    large   1 mM ±3%   -        -                 -              NOT MET
    tight   1 mM ±1%   -        -                 -              NOT MET
    brim    1 mM ±3%   -        -                 -              NOT MET

    NOT MET
    These have no steps, and the order doesn't include them.
    strong: it's stronger than the stock.
    large: no tube holds 1.5 mL on top of its dead volume.
    tight: no plan was found for this tolerance, but 1.9% can be met.
    brim: no way was found to make this volume with these pipettes and tubes.

    """

  expect answer_to(input) == CommandResult { exit_code: 1, stdout }
}

test "a tolerance, a tube and a tube's brim each get their own reason" {
  input = """
    {bench_90}
    target tight: concentration 5 mM, volume 170 uL, tolerance 0.5%
    target large: concentration 5 mM, volume 191 uL, tolerance 2%
    target brim: concentration 5 mM, volume 185 uL, tolerance 2%
    """

  stdout = """
    STOCK
    10 mM (taken as exact)
    None is needed.

    TARGETS
    Target  Wanted      Nominal  Guaranteed range  Usable volume  Status
    tight   5 mM ±0.5%  -        -                 -              NOT MET
    large   5 mM ±2%    -        -                 -              NOT MET
    brim    5 mM ±2%    -        -                 -              NOT MET

    NOT MET
    These have no steps, and the order doesn't include them.
    tight: no plan was found for this tolerance, but 1% can be met.
    large: no tube holds 191 µL on top of its dead volume.
    brim: no way was found to make this volume with these pipettes and tubes.

    """

  expect answer_to(input) == CommandResult { exit_code: 1, stdout }
}

test "undiluted stock meets a stronger target only within its tolerance" {
  input = """
    stock: concentration 100x
    pipette F: range 100 uL, error 0%
    tube T: capacity 100 uL
    target A: concentration 104x, volume 100 uL, tolerance 4%
    target B: concentration 105x, volume 100 uL, tolerance 4%
    """

  stdout = """
    STOCK
    100x (taken as exact)
    Order 100 µL. The steps draw at most 100 µL.

    STEPS
    Add the diluent first. Mix each tube well before going on.
    1. Make standard A in a new tube (T)
       Add 100 µL of stock: F set to 100 µL

    TARGETS
    Target  Wanted    Nominal  Guaranteed range  Usable volume    Status
    A       104x ±4%  100x     100x to 100x      at least 100 µL  met
    B       105x ±4%  -        -                 -                NOT MET

    NOT MET
    These have no steps, and the order doesn't include them.
    B: it's stronger than the stock.

    """

  expect answer_to(input) == CommandResult { exit_code: 1, stdout }
}
