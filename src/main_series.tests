// The whole command's sheets for series.
import server/scenarios { CommandResult }
import ./fixtures { bench }
import ./main { answer_to, refused }

with scenarios

test "each standard of a series is made from the one before" {
  input = """
    stock: concentration 64 mM
    pipette F: range 100 uL, error 1%
    tube T: capacity 410 uL, dead volume 5 uL
    series S: concentration 16 mM, factor 4, points 3, volume 290 uL, tolerance 5%
    """

  stdout = """
    STOCK
    64 mM (taken as exact)
    Order 101 µL. The steps draw at most 101 µL.

    TREE
    stock
    └─ standard S1
       └─ standard S2
          └─ standard S3

    STEPS
    Add the diluent first. Mix each tube well before going on.
    1. Make standard S1 in a new tube (T)
       Add 300 µL of diluent: F set to 100 µL, 3 times
       Add 100 µL of stock: F set to 100 µL
    2. Make standard S2 in a new tube (T)
       Add 300 µL of diluent: F set to 100 µL, 3 times
       Add 100 µL of standard S1: F set to 100 µL
    3. Make standard S3 in a new tube (T)
       Add 300 µL of diluent: F set to 100 µL, 3 times
       Add 100 µL of standard S2: F set to 100 µL

    TARGETS
    Target  Wanted     Nominal  Guaranteed range       Usable volume    Status
    S1      16 mM ±5%  16 mM    15.76 mM to 16.25 mM   at least 290 µL  met
    S2      4 mM ±5%   4 mM     3.881 mM to 4.122 mM   at least 290 µL  met
    S3      1 mM ±5%   1 mM     0.9558 mM to 1.046 mM  at least 391 µL  met

    """

  expect answer_to(input) == CommandResult { stdout }
}

test "a standard that can't spare enough isn't drawn from" {
  input = """
    stock: concentration 64 mM
    pipette F: range 100 uL, error 1%
    tube T: capacity 410 uL, dead volume 5 uL
    series S: concentration 16 mM, factor 4, points 2, volume 290.1 uL, tolerance 5%
    """

  stdout = """
    STOCK
    64 mM (taken as exact)
    Order 202 µL. The steps draw at most 202 µL.

    TREE
    stock
    ├─ intermediate 1: 15.76 mM to 16.25 mM
    │  └─ standard S2
    └─ standard S1

    STEPS
    Add the diluent first. Mix each tube well before going on.
    1. Make intermediate 1 in a new tube (T)
       Add 300 µL of diluent: F set to 100 µL, 3 times
       Add 100 µL of stock: F set to 100 µL
    2. Make standard S1 in a new tube (T)
       Add 300 µL of diluent: F set to 100 µL, 3 times
       Add 100 µL of stock: F set to 100 µL
    3. Make standard S2 in a new tube (T)
       Add 300 µL of diluent: F set to 100 µL, 3 times
       Add 100 µL of intermediate 1: F set to 100 µL

    TARGETS
    Target  Wanted     Nominal  Guaranteed range      Usable volume    Status
    S1      16 mM ±5%  16 mM    15.76 mM to 16.25 mM  at least 391 µL  met
    S2      4 mM ±5%   4 mM     3.881 mM to 4.122 mM  at least 391 µL  met

    """

  expect answer_to(input) == CommandResult { stdout }
}

test "a spaced series can end in a blank" {
  input = """
    stock: concentration 8 mM
    pipette F: range 100 uL, error 0%
    tube T: capacity 200 uL
    series L: concentration 4 mM, spacing 2000 uM, points 3, volume 100 uL, tolerance 3%
    """

  stdout = """
    STOCK
    8 mM (taken as exact)
    Order 100 µL. The steps draw at most 100 µL.

    TREE
    stock
    └─ standard L1
       └─ standard L2

    STEPS
    Add the diluent first. Mix each tube well before going on.
    1. Make standard L1 in a new tube (T)
       Add 100 µL of diluent: F set to 100 µL
       Add 100 µL of stock: F set to 100 µL
    2. Make standard L2 in a new tube (T)
       Add 100 µL of diluent: F set to 100 µL
       Add 100 µL of standard L1: F set to 100 µL
    3. Make standard L3 in a new tube (T)
       Add 100 µL of diluent: F set to 100 µL

    TARGETS
    Target  Wanted    Nominal  Guaranteed range  Usable volume    Status
    L1      4 mM ±3%  4 mM     4 mM to 4 mM      at least 100 µL  met
    L2      2 mM ±3%  2 mM     2 mM to 2 mM      at least 200 µL  met
    L3      0 mM ±3%  0 mM     0 mM to 0 mM      at least 100 µL  met

    """

  expect answer_to(input) == CommandResult { stdout }
}

test "a check sample isn't made from a series' standard" {
  input = """
    stock: concentration 36 mM
    pipette F: range 100 uL, error 1%
    tube T: capacity 310 uL, dead volume 5 uL
    series L: concentration 12 mM, spacing 12 mM, points 2, volume 190 uL, tolerance 4%
    target check: concentration 4 mM, volume 200 uL, tolerance 4%
    """

  stdout = """
    STOCK
    36 mM (taken as exact)
    Order 202 µL. The steps draw at most 202 µL.

    TREE
    stock
    ├─ intermediate 1: 11.84 mM to 12.17 mM
    │  └─ standard check
    └─ standard L1

    STEPS
    Add the diluent first. Mix each tube well before going on.
    1. Make intermediate 1 in a new tube (T)
       Add 200 µL of diluent: F set to 100 µL, 2 times
       Add 100 µL of stock: F set to 100 µL
    2. Make standard L1 in a new tube (T)
       Add 200 µL of diluent: F set to 100 µL, 2 times
       Add 100 µL of stock: F set to 100 µL
    3. Make standard L2 in a new tube (T)
       Add 200 µL of diluent: F set to 100 µL, 2 times
    4. Make standard check in a new tube (T)
       Add 200 µL of diluent: F set to 100 µL, 2 times
       Add 100 µL of intermediate 1: F set to 100 µL

    TARGETS
    Target  Wanted     Nominal  Guaranteed range      Usable volume    Status
    L1      12 mM ±4%  12 mM    11.84 mM to 12.17 mM  at least 292 µL  met
    L2      0 mM ±4%   0 mM     0 mM to 0 mM          at least 193 µL  met
    check   4 mM ±4%   4 mM     3.894 mM to 4.108 mM  at least 292 µL  met

    """

  expect answer_to(input) == CommandResult { stdout }
}

test "a series' points are shown to six digits" {
  input = """
    stock: concentration 60 mM
    pipette F: range 100 uL, error 0%
    tube T: capacity 300 uL
    series S: concentration 20 mM, factor 3, points 3, volume 200 uL, tolerance 1%
    """

  stdout = """
    STOCK
    60 mM (taken as exact)
    Order 100 µL. The steps draw at most 100 µL.

    TREE
    stock
    └─ standard S1
       └─ standard S2
          └─ standard S3

    STEPS
    Add the diluent first. Mix each tube well before going on.
    1. Make standard S1 in a new tube (T)
       Add 200 µL of diluent: F set to 100 µL, 2 times
       Add 100 µL of stock: F set to 100 µL
    2. Make standard S2 in a new tube (T)
       Add 200 µL of diluent: F set to 100 µL, 2 times
       Add 100 µL of standard S1: F set to 100 µL
    3. Make standard S3 in a new tube (T)
       Add 200 µL of diluent: F set to 100 µL, 2 times
       Add 100 µL of standard S2: F set to 100 µL

    TARGETS
    Target  Wanted          Nominal   Guaranteed range      Usable volume    Status
    S1      20 mM ±1%       20 mM     20 mM to 20 mM        at least 200 µL  met
    S2      6.66667 mM ±1%  6.667 mM  6.666 mM to 6.667 mM  at least 200 µL  met
    S3      2.22222 mM ±1%  2.222 mM  2.222 mM to 2.223 mM  at least 300 µL  met

    """

  expect answer_to(input) == CommandResult { stdout }
}

test "the points after an unmet one are still made" {
  input = """
    stock: concentration 12 mM
    pipette F: range 100 uL, error 0%
    tube T: capacity 400 uL
    series S: concentration 16 mM, factor 4, points 3, volume 200 uL, tolerance 1%
    """

  stdout = """
    STOCK
    12 mM (taken as exact)
    Order 100 µL. The steps draw at most 100 µL.

    TREE
    stock
    └─ standard S2
       └─ standard S3

    STEPS
    Add the diluent first. Mix each tube well before going on.
    1. Make standard S2 in a new tube (T)
       Add 200 µL of diluent: F set to 100 µL, 2 times
       Add 100 µL of stock: F set to 100 µL
    2. Make standard S3 in a new tube (T)
       Add 300 µL of diluent: F set to 100 µL, 3 times
       Add 100 µL of standard S2: F set to 100 µL

    TARGETS
    Target  Wanted     Nominal  Guaranteed range  Usable volume    Status
    S1      16 mM ±1%  -        -                 -                NOT MET
    S2      4 mM ±1%   4 mM     4 mM to 4 mM      at least 200 µL  met
    S3      1 mM ±1%   1 mM     1 mM to 1 mM      at least 400 µL  met

    NOT MET
    These have no steps, and the order doesn't include them.
    S1: it's stronger than the stock.

    """

  expect answer_to(input) == CommandResult { exit_code: 1, stdout }
}

test "a series that can't be read gets no sheet" {
  clash = """
    series S: concentration 4 mM, factor 2, points 3, volume 90 uL, tolerance 4%
    target S2: concentration 4 mM, volume 90 uL, tolerance 4%
    """
  negative = "series L: concentration 4 mM, spacing 2 mM, points 4, volume 90 uL, tolerance 4%"
  expect answer_to("{bench}\n{clash}") == refused("line 6: there's already a target named S2")
  expect answer_to("{bench}\n{negative}") == refused("line 5: point L4 would be below zero")
}
