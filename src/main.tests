// These tests run the real main on a simulated machine.
import server/scenarios { CommandResult, run_command, start_command }

const bench = """
  stock: concentration 10 mM, dead volume 5 uL, sold by 10 uL
  pipette P20: range 2 uL to 20 uL, step 0.02 uL, error 1% + 0.05 uL
  pipette P1000: range 100 uL to 1000 uL, step 2 uL, error 1%
  tube microtube: capacity 1.5 mL, dead volume 10 uL
  """

const direct = """
  {bench}
  target A: concentration 100 uM, volume 1 mL, tolerance 3%
  target blank: concentration 0 uM, volume 500 uL, tolerance 3%
  """

fn with_tool(scene: fn()) {
  files: [(Str, [u8])] = [("direct", direct), ("latin1", [0xb5, 'L'])]
  scenarios.run(main, autostart: false, files: files, scene)
}

test "a request in a file or on standard input gets a sheet" with scenarios {
  stdout = """
    STOCK
    10 mM (taken as exact)
    Order 30 µL (3 vials of 10 µL). The steps draw at most 10.3722 µL, and 5 µL in each vial is dead volume.
    {carry_over}

    STEPS
    Add the diluent first. Mix each tube well before going on.
    1. Make standard A in a new tube (microtube)
       Add 1.012 mL of diluent: P1000 set to 506 µL, 2 times
       Add 10.22 µL of stock: P20 set to 10.22 µL
    2. Make standard blank in a new tube (microtube)
       Add 516 µL of diluent: P1000 set to 516 µL

    TARGETS
    Target  Wanted      Nominal   Guaranteed range      Usable volume      Status
    A       100 µM ±3%  99.98 µM  97.53 µM to 102.5 µM  at least 1.001 mL  met
    blank   0 µM ±3%    0 µM      0 µM to 0 µM          at least 500.8 µL  met

    """

  with_tool(() => {
    expect run_command("direct") == CommandResult { stdout }
    expect run_command("", input: direct) == CommandResult { stdout }
    expect run_command("-", input: direct) == CommandResult { stdout }
  })
}

test "targets that aren't met are explained, and use no stock" with scenarios {
  input = """
    {bench}
    target strong: concentration 11 mM, volume 1 mL, tolerance 3%
    target large: concentration 1 mM, volume 1.5 mL, tolerance 3%
    target tight: concentration 1 mM, volume 1 mL, tolerance 1%
    target brim: concentration 1 mM, volume 1489 uL, tolerance 3%
    """

  stdout = """
    STOCK
    10 mM (taken as exact)
    None is needed.

    TARGETS
    Target  Wanted     Nominal  Guaranteed range  Usable volume  Status
    strong  11 mM ±3%  -        -                 -              NOT MET
    large   1 mM ±3%   -        -                 -              NOT MET
    tight   1 mM ±1%   -        -                 -              NOT MET
    brim    1 mM ±3%   -        -                 -              NOT MET

    NOT MET
    These have no steps, and the order doesn't include them.
    strong: it's stronger than the stock.
    large: no tube holds 1.5 mL on top of its dead volume.
    tight: no plan was found for this tolerance, but 1.9% can be met.
    brim: no way was found to make this volume with these pipettes and tubes.

    """

  with_tool(() => {
    expect run_command("", input: input) == CommandResult { exit_code: 1, stdout }
  })
}

test "one unmet target among met ones is enough to exit with 1" with scenarios {
  input = "{direct}\ntarget strong: concentration 11 mM, volume 1 mL, tolerance 3%"
  with_tool(() => { expect run_command("", input: input).exit_code == 1 })
}

test "a sheet that can't be written isn't reported as done" with scenarios {
  with_tool(() => {
    process = start_command("direct", has_piped_output: true)
    process.close_output()
    expect process.wait_for_exit(5s) == 3
  })
}

fn refused(message: Str) -> CommandResult {
  CommandResult { exit_code: 2, stderr: "dilute: {message}\n" }
}

test "a request that can't be read gets no sheet" with scenarios {
  with_tool(() => {
    expect run_command("absent") == refused("\"absent\": no such file or folder")
    expect run_command("latin1") == refused("the request has to be saved as UTF-8")
    expect run_command("", input: "{bench}\ntarget A: concentration 1 mM")
      == refused("line 5: the volume is missing")
    expect run_command("direct direct").exit_code == 2
  })
}

const example: [u8] = embed "../examples/fluorescein.txt"
const example_sheet: [u8] = embed "../examples/fluorescein.sheet.txt"

test "the example gets its sheet, with a tree of intermediates" with scenarios {
  with_tool(() => {
    expect run_command("", input: example) == CommandResult { stdout: example_sheet.utf8_lossy() }
  })
}

// With one fixed pipette, this can only be made from a stroke of each liquid.
fn half_strength(stock_parts: Str, pipette: Str, capacity: Int, volume: Int) -> Text {
  """
    stock: concentration 10 mM, {stock_parts}
    pipette F: {pipette}
    tube T: capacity {capacity} uL
    target A: concentration 5 mM, volume {volume} uL, tolerance 2%
    """
}

const vials = "dead volume 5 uL, sold by 25 uL"
const carry_over = "When a vial has too little for a stroke, pipette what's left into the next."

fn order_lines(input: Str) -> Text {
  run_command("", input: input).stdout.cut_text("\n\n").0.lines()[2..].join("\n")
}

test "each vial keeps its own dead volume" with scenarios {
  input = half_strength(vials, "range 90 uL, error 1%", 190, 170)
  stdout = """
    STOCK
    10 mM (taken as exact)
    Order 125 µL (5 vials of 25 µL). The steps draw at most 90.9 µL, and 5 µL in each vial is dead volume.
    {carry_over}

    STEPS
    Add the diluent first. Mix each tube well before going on.
    1. Make standard A in a new tube (T)
       Add 90 µL of diluent: F set to 90 µL
       Add 90 µL of stock: F set to 90 µL

    TARGETS
    Target  Wanted    Nominal  Guaranteed range    Usable volume      Status
    A       5 mM ±2%  5 mM     4.95 mM to 5.05 mM  at least 178.2 µL  met

    """

  with_tool(() => {
    expect run_command("", input: input) == CommandResult { stdout }
  })
}

test "vials that give exactly enough aren't joined by another" with scenarios {
  with_tool(() => {
    expect order_lines(half_strength(vials, "range 80 uL, error 0%", 170, 150)) == """
      Order 100 µL (4 vials of 25 µL). The steps draw at most 80 µL, and 5 µL in each vial is dead volume.
      {carry_over}
      """
    expect order_lines(half_strength(vials, "range 20 uL, error 0%", 50, 35))
      == "Order 25 µL. The steps draw at most 20 µL, and 5 µL is dead volume."
  })
}

test "the order mentions a dead volume or vials only if the stock has them" with scenarios {
  with_tool(() => {
    expect order_lines(half_strength("sold by 25 uL", "range 90 uL, error 1%", 190, 170))
      == "Order 100 µL (4 vials of 25 µL). The steps draw at most 90.9 µL.\n{carry_over}"
    expect order_lines(half_strength("dead volume 5 uL", "range 90 uL, error 1%", 190, 170))
      == "Order 96 µL. The steps draw at most 90.9 µL, and 5 µL is dead volume."
  })
}

test "a stock whose vials give nothing is refused" with scenarios {
  stock_parts = "dead volume {each(25, 26)} uL, sold by 25 uL"
  with_tool(() => {
    expect run_command("", input: half_strength(stock_parts, "range 90 uL, error 1%", 190, 170))
      == refused("line 1: the dead volume has to be less than the vial that it's sold by")
  })
}

// The steps draw at most 90.9 µL.
fn with_stock(parts: Str) -> Text { half_strength(parts, "range 90 uL, error 1%", 190, 170) }

test "the order counts only what's bought" with scenarios {
  (sold_by, on_hand, order) =
    each((25, "50", "50 µL (2 vials of 25 µL)"), (80, "10.9", "80 µL"), (100, "90.8", "100 µL"))
  input = with_stock("sold by {sold_by} uL, on hand {on_hand} uL")
  stdout = """
    STOCK
    10 mM (taken as exact)
    On hand: {on_hand} µL. Use it first.
    Order {order}. The steps draw at most 90.9 µL.
    {carry_over}

    STEPS
    Add the diluent first. Mix each tube well before going on.
    1. Make standard A in a new tube (T)
       Add 90 µL of diluent: F set to 90 µL
       Add 90 µL of stock: F set to 90 µL

    TARGETS
    Target  Wanted    Nominal  Guaranteed range    Usable volume      Status
    A       5 mM ±2%  5 mM     4.95 mM to 5.05 mM  at least 178.2 µL  met

    """

  with_tool(() => {
    expect run_command("", input: input) == CommandResult { stdout }
  })
}

test "nothing is ordered if there's just enough on hand" with scenarios {
  with_tool(() => {
    expect order_lines(with_stock("sold by 25 uL, on hand 90.9 uL")) == """
      On hand: 90.9 µL. Use it first.
      Order nothing. The steps draw at most 90.9 µL.
      """
  })
}

test "what's on hand changes only STOCK, even with a target that isn't met" with scenarios {
  unmet = "\ntarget B: concentration 20 mM, volume 170 uL, tolerance 2%"
  new_lines = """
    On hand: 40 µL. Use it first.
    Order 51 µL. The steps draw at most 90.9 µL.
    {carry_over}
    """

  with_tool(() => {
    without = run_command("", input: with_stock("error 0%") + unmet)
    (before, some(after)) = without.stdout.cut_text("Order 91 µL. The steps draw at most 90.9 µL.")
      else panic("the order is missing")
    expect run_command("", input: with_stock("on hand 0.04 mL") + unmet)
      == CommandResult { exit_code: 1, stdout: "{before}{new_lines}{after}" }
  })
}

test "an open vial that's all dead volume isn't counted as used" with scenarios {
  draw = "The steps draw at most 90.9 µL"
  (sold_by, on_hand, order) = each(
    (100, 5, "Order 100 µL. {draw}, and 5 µL is dead volume."),
    (
      50,
      3,
      "Order 150 µL (3 vials of 50 µL). {draw}, and 5 µL in each vial is dead volume.\n{carry_over}",
    ),
  )
  with_tool(() => {
    expect order_lines(with_stock("dead volume 5 uL, sold by {sold_by} uL, on hand {on_hand} uL"))
      == "On hand: {on_hand} µL. That's all dead volume.\n{order}"
  })
}

test "0 on hand is the same as leaving the part out" with scenarios {
  parts = each("sold by 25 uL", vials, "dead volume 5 uL")
  with_tool(() => {
    expect run_command("", input: with_stock("{parts}, on hand 0 uL"))
      == run_command("", input: with_stock(parts))
  })
}

test "what's on hand isn't mentioned if no stock is needed" with scenarios {
  blank = with_stock("sold by 25 uL, on hand 20 uL").replace("5 mM", "0 mM")
  with_tool(() => { expect order_lines(blank) == "None is needed." })
}

test "a bad amount on hand gets no sheet" with scenarios {
  input = """
    pipette F: range 90 uL, error 1%
    tube T: capacity 190 uL
    stock: concentration 10 mM, on hand 2 vials
    target A: concentration 5 mM, volume 170 uL, tolerance 2%
    """
  message = "line 3: on hand \"2 vials\": expected a volume such as 20 uL, in L, mL, uL or nL"
  with_tool(() => { expect run_command("", input: input) == refused(message) })
}

// Only that many strokes of F's diluent, and one of stock, are accurate enough for this target.
fn needing_strokes(strokes: Int) -> Text {
  """
    stock: concentration {strokes + 1} mM
    pipette F: range 1 mL, error 0.5%
    pipette serological: range 5 mL to 25 mL, step 0.5 mL, error 5%
    tube T: capacity {strokes + 2} mL
    target A: concentration 1 mM, volume {strokes} mL, tolerance 1%
    """
}

test "a smaller pipette makes up to fifty strokes to meet a target" with scenarios {
  (strokes, low, usable) = each((12, "0.9908", "12.93"), (50, "0.9902", "50.74"))
  stdout = """
    STOCK
    {strokes + 1} mM (taken as exact)
    Order 1.005 mL. The steps draw at most 1.005 mL.

    STEPS
    Add the diluent first. Mix each tube well before going on.
    1. Make standard A in a new tube (T)
       Add {strokes} mL of diluent: F set to 1000 µL, {strokes} times
       Add 1000 µL of stock: F set to 1000 µL

    TARGETS
    Target  Wanted    Nominal  Guaranteed range      Usable volume      Status
    A       1 mM ±1%  1 mM     {low} mM to 1.01 mM  at least {usable} mL  met

    """

  with_tool(() => {
    expect run_command("", input: needing_strokes(strokes)) == CommandResult { stdout }
  })
}

test "only the largest pipette makes more than fifty" with scenarios {
  input = needing_strokes(51)
  with_tool(() => {
    expect run_command("", input: input).exit_code == 1
    expect run_command("", input: input.replace("pipette serological", "#")).exit_code == 0
  })
}

test "each standard of a series is made from the one before" with scenarios {
  input = """
    stock: concentration 64 mM
    pipette F: range 100 uL, error 1%
    tube T: capacity 410 uL, dead volume 5 uL
    series S: concentration 16 mM, factor 4, points 3, volume 290 uL, tolerance 5%
    """

  stdout = """
    STOCK
    64 mM (taken as exact)
    Order 101 µL. The steps draw at most 101 µL.

    TREE
    stock
    └─ standard S1
       └─ standard S2
          └─ standard S3

    STEPS
    Add the diluent first. Mix each tube well before going on.
    1. Make standard S1 in a new tube (T)
       Add 300 µL of diluent: F set to 100 µL, 3 times
       Add 100 µL of stock: F set to 100 µL
    2. Make standard S2 in a new tube (T)
       Add 300 µL of diluent: F set to 100 µL, 3 times
       Add 100 µL of standard S1: F set to 100 µL
    3. Make standard S3 in a new tube (T)
       Add 300 µL of diluent: F set to 100 µL, 3 times
       Add 100 µL of standard S2: F set to 100 µL

    TARGETS
    Target  Wanted     Nominal  Guaranteed range       Usable volume    Status
    S1      16 mM ±5%  16 mM    15.76 mM to 16.25 mM   at least 290 µL  met
    S2      4 mM ±5%   4 mM     3.881 mM to 4.122 mM   at least 290 µL  met
    S3      1 mM ±5%   1 mM     0.9558 mM to 1.046 mM  at least 391 µL  met

    """

  with_tool(() => {
    expect run_command("", input: input) == CommandResult { stdout }
  })
}

test "a standard that can't spare enough isn't drawn from" with scenarios {
  input = """
    stock: concentration 64 mM
    pipette F: range 100 uL, error 1%
    tube T: capacity 410 uL, dead volume 5 uL
    series S: concentration 16 mM, factor 4, points 2, volume 290.1 uL, tolerance 5%
    """

  stdout = """
    STOCK
    64 mM (taken as exact)
    Order 202 µL. The steps draw at most 202 µL.

    TREE
    stock
    ├─ intermediate 1: 15.76 mM to 16.25 mM
    │  └─ standard S2
    └─ standard S1

    STEPS
    Add the diluent first. Mix each tube well before going on.
    1. Make intermediate 1 in a new tube (T)
       Add 300 µL of diluent: F set to 100 µL, 3 times
       Add 100 µL of stock: F set to 100 µL
    2. Make standard S1 in a new tube (T)
       Add 300 µL of diluent: F set to 100 µL, 3 times
       Add 100 µL of stock: F set to 100 µL
    3. Make standard S2 in a new tube (T)
       Add 300 µL of diluent: F set to 100 µL, 3 times
       Add 100 µL of intermediate 1: F set to 100 µL

    TARGETS
    Target  Wanted     Nominal  Guaranteed range      Usable volume    Status
    S1      16 mM ±5%  16 mM    15.76 mM to 16.25 mM  at least 391 µL  met
    S2      4 mM ±5%   4 mM     3.881 mM to 4.122 mM  at least 391 µL  met

    """

  with_tool(() => {
    expect run_command("", input: input) == CommandResult { stdout }
  })
}

test "a spaced series can end in a blank" with scenarios {
  input = """
    stock: concentration 8 mM
    pipette F: range 100 uL, error 0%
    tube T: capacity 200 uL
    series L: concentration 4 mM, spacing 2000 uM, points 3, volume 100 uL, tolerance 3%
    """

  stdout = """
    STOCK
    8 mM (taken as exact)
    Order 100 µL. The steps draw at most 100 µL.

    TREE
    stock
    └─ standard L1
       └─ standard L2

    STEPS
    Add the diluent first. Mix each tube well before going on.
    1. Make standard L1 in a new tube (T)
       Add 100 µL of diluent: F set to 100 µL
       Add 100 µL of stock: F set to 100 µL
    2. Make standard L2 in a new tube (T)
       Add 100 µL of diluent: F set to 100 µL
       Add 100 µL of standard L1: F set to 100 µL
    3. Make standard L3 in a new tube (T)
       Add 100 µL of diluent: F set to 100 µL

    TARGETS
    Target  Wanted    Nominal  Guaranteed range  Usable volume    Status
    L1      4 mM ±3%  4 mM     4 mM to 4 mM      at least 100 µL  met
    L2      2 mM ±3%  2 mM     2 mM to 2 mM      at least 200 µL  met
    L3      0 mM ±3%  0 mM     0 mM to 0 mM      at least 100 µL  met

    """

  with_tool(() => {
    expect run_command("", input: input) == CommandResult { stdout }
  })
}

test "a check sample isn't made from a series' standard" with scenarios {
  input = """
    stock: concentration 36 mM
    pipette F: range 100 uL, error 1%
    tube T: capacity 310 uL, dead volume 5 uL
    series L: concentration 12 mM, spacing 12 mM, points 2, volume 190 uL, tolerance 4%
    target check: concentration 4 mM, volume 200 uL, tolerance 4%
    """

  stdout = """
    STOCK
    36 mM (taken as exact)
    Order 202 µL. The steps draw at most 202 µL.

    TREE
    stock
    ├─ intermediate 1: 11.84 mM to 12.17 mM
    │  └─ standard check
    └─ standard L1

    STEPS
    Add the diluent first. Mix each tube well before going on.
    1. Make intermediate 1 in a new tube (T)
       Add 200 µL of diluent: F set to 100 µL, 2 times
       Add 100 µL of stock: F set to 100 µL
    2. Make standard L1 in a new tube (T)
       Add 200 µL of diluent: F set to 100 µL, 2 times
       Add 100 µL of stock: F set to 100 µL
    3. Make standard L2 in a new tube (T)
       Add 200 µL of diluent: F set to 100 µL, 2 times
    4. Make standard check in a new tube (T)
       Add 200 µL of diluent: F set to 100 µL, 2 times
       Add 100 µL of intermediate 1: F set to 100 µL

    TARGETS
    Target  Wanted     Nominal  Guaranteed range      Usable volume    Status
    L1      12 mM ±4%  12 mM    11.84 mM to 12.17 mM  at least 292 µL  met
    L2      0 mM ±4%   0 mM     0 mM to 0 mM          at least 193 µL  met
    check   4 mM ±4%   4 mM     3.894 mM to 4.108 mM  at least 292 µL  met

    """

  with_tool(() => {
    expect run_command("", input: input) == CommandResult { stdout }
  })
}

test "a series' points are shown to six digits" with scenarios {
  input = """
    stock: concentration 60 mM
    pipette F: range 100 uL, error 0%
    tube T: capacity 300 uL
    series S: concentration 20 mM, factor 3, points 3, volume 200 uL, tolerance 1%
    """

  stdout = """
    STOCK
    60 mM (taken as exact)
    Order 100 µL. The steps draw at most 100 µL.

    TREE
    stock
    └─ standard S1
       └─ standard S2
          └─ standard S3

    STEPS
    Add the diluent first. Mix each tube well before going on.
    1. Make standard S1 in a new tube (T)
       Add 200 µL of diluent: F set to 100 µL, 2 times
       Add 100 µL of stock: F set to 100 µL
    2. Make standard S2 in a new tube (T)
       Add 200 µL of diluent: F set to 100 µL, 2 times
       Add 100 µL of standard S1: F set to 100 µL
    3. Make standard S3 in a new tube (T)
       Add 200 µL of diluent: F set to 100 µL, 2 times
       Add 100 µL of standard S2: F set to 100 µL

    TARGETS
    Target  Wanted          Nominal   Guaranteed range      Usable volume    Status
    S1      20 mM ±1%       20 mM     20 mM to 20 mM        at least 200 µL  met
    S2      6.66667 mM ±1%  6.667 mM  6.666 mM to 6.667 mM  at least 200 µL  met
    S3      2.22222 mM ±1%  2.222 mM  2.222 mM to 2.223 mM  at least 300 µL  met

    """

  with_tool(() => {
    expect run_command("", input: input) == CommandResult { stdout }
  })
}

test "the points after an unmet one are still made" with scenarios {
  input = """
    stock: concentration 12 mM
    pipette F: range 100 uL, error 0%
    tube T: capacity 400 uL
    series S: concentration 16 mM, factor 4, points 3, volume 200 uL, tolerance 1%
    """

  stdout = """
    STOCK
    12 mM (taken as exact)
    Order 100 µL. The steps draw at most 100 µL.

    TREE
    stock
    └─ standard S2
       └─ standard S3

    STEPS
    Add the diluent first. Mix each tube well before going on.
    1. Make standard S2 in a new tube (T)
       Add 200 µL of diluent: F set to 100 µL, 2 times
       Add 100 µL of stock: F set to 100 µL
    2. Make standard S3 in a new tube (T)
       Add 300 µL of diluent: F set to 100 µL, 3 times
       Add 100 µL of standard S2: F set to 100 µL

    TARGETS
    Target  Wanted     Nominal  Guaranteed range  Usable volume    Status
    S1      16 mM ±1%  -        -                 -                NOT MET
    S2      4 mM ±1%   4 mM     4 mM to 4 mM      at least 200 µL  met
    S3      1 mM ±1%   1 mM     1 mM to 1 mM      at least 400 µL  met

    NOT MET
    These have no steps, and the order doesn't include them.
    S1: it's stronger than the stock.

    """

  with_tool(() => {
    expect run_command("", input: input) == CommandResult { exit_code: 1, stdout }
  })
}

test "a series that can't be read gets no sheet" with scenarios {
  clash = """
    series S: concentration 4 mM, factor 2, points 3, volume 90 uL, tolerance 4%
    target S2: concentration 4 mM, volume 90 uL, tolerance 4%
    """
  negative = "series L: concentration 4 mM, spacing 2 mM, points 4, volume 90 uL, tolerance 4%"
  with_tool(() => {
    expect run_command("", input: "{bench}\n{clash}")
      == refused("line 6: there's already a target named S2")
    expect run_command("", input: "{bench}\n{negative}")
      == refused("line 5: point L4 would be below zero")
  })
}

const with_blank = """
  stock: concentration 10 mM
  pipette F: range 90 uL, error 1%
  tube T: capacity 190 uL
  target blank: concentration 0 mM, volume 170 uL, tolerance 2%
  """

const target_a = "target A: concentration 5 mM, volume 170 uL, tolerance 2%"

test "a comment that ends in a lone carriage return doesn't hide the next line" with scenarios {
  stdout = """
    STOCK
    10 mM (taken as exact)
    Order 91 µL. The steps draw at most 90.9 µL.

    STEPS
    Add the diluent first. Mix each tube well before going on.
    1. Make standard blank in a new tube (T)
       Add 180 µL of diluent: F set to 90 µL, 2 times
    2. Make standard A in a new tube (T)
       Add 90 µL of diluent: F set to 90 µL
       Add 90 µL of stock: F set to 90 µL

    TARGETS
    Target  Wanted    Nominal  Guaranteed range    Usable volume      Status
    blank   0 mM ±2%  0 mM     0 mM to 0 mM        at least 178.2 µL  met
    A       5 mM ±2%  5 mM     4.95 mM to 5.05 mM  at least 178.2 µL  met

    """

  with_tool(() => {
    expect run_command("", input: "{with_blank}\n# standards\r{target_a}")
      == CommandResult { stdout }
  })
}

test "each kind of line ending counts as one in a line's number" with scenarios {
  start = "stock: concentration 10 mM\r\npipette F: range 90 uL, error 1%\ntube T: capacity 190 uL"
  input = "{start}\n{target_a}\n# more\rtarget B: concentration 5 mM\n"
  with_tool(() => {
    expect run_command("", input: input) == refused("line 6: the volume is missing")
  })
}

test "a comment that holds another kind of line break is refused" with scenarios {
  code = each(0x0b, 0x0c, 0x85, 0x2028, 0x2029)
  line_break = Char.of(u32(code)) else panic("these are all characters")
  input = "{with_blank}\n# standards{line_break}{each(target_a, "")}\n"
  message = "line 5: a comment can't hold the line break U+{code.hex(4).upper_ascii()}"
  with_tool(() => { expect run_command("", input: input) == refused(message) })
}

test "a fixed pipette meets a target in two threefold steps" with scenarios {
  input = """
    stock: concentration 9 mM
    pipette F: range 1 mL, error 0.3%
    tube T: capacity 5 mL, dead volume 50 uL
    target A: concentration 1 mM, volume 1 mL, tolerance 5%
    """

  stdout = """
    STOCK
    9 mM (taken as exact)
    Order 1.003 mL. The steps draw at most 1.003 mL.

    TREE
    stock
    └─ intermediate 1: 2.988 mM to 3.013 mM
       └─ standard A

    STEPS
    Add the diluent first. Mix each tube well before going on.
    1. Make intermediate 1 in a new tube (T)
       Add 2 mL of diluent: F set to 1000 µL, 2 times
       Add 1000 µL of stock: F set to 1000 µL
    2. Make standard A in a new tube (T)
       Add 2 mL of diluent: F set to 1000 µL, 2 times
       Add 1000 µL of intermediate 1: F set to 1000 µL

    TARGETS
    Target  Wanted    Nominal  Guaranteed range      Usable volume      Status
    A       1 mM ±5%  1 mM     0.992 mM to 1.009 mM  at least 2.941 mL  met

    """

  with_tool(() => {
    expect run_command("", input: input) == CommandResult { stdout }
  })
}

test "an intermediate's last drop is used before the stock, in either order" with scenarios {
  b = (
    "B",
    "concentration 3 mM, volume 2 mL",
    "1000 µL of intermediate 1: F set to 1000 µL",
    "3 mM ±1%    3 mM     3 mM to 3 mM      at least 2 mL",
  )
  c = (
    "C",
    "concentration 4.5 mM, volume 4 mL",
    "3 mL of intermediate 1: F set to 1000 µL, 3 times",
    "4.5 mM ±1%  4.5 mM   4.5 mM to 4.5 mM  at least 4 mL",
  )
  ((first, first_parts, first_dye, first_row), (second, second_parts, second_dye, second_row)) =
    each((b, c), (c, b))
  input = """
    stock: concentration 12 mM
    pipette F: range 1 mL, error 0%
    tube T: capacity 4 mL
    target {first}: {first_parts}, tolerance 1%
    target {second}: {second_parts}, tolerance 1%
    """

  stdout = """
    STOCK
    12 mM (taken as exact)
    Order 2 mL. The steps draw at most 2 mL.

    TREE
    stock
    └─ intermediate 1: 6 mM to 6 mM
       ├─ standard {first}
       └─ standard {second}

    STEPS
    Add the diluent first. Mix each tube well before going on.
    1. Make intermediate 1 in a new tube (T)
       Add 2 mL of diluent: F set to 1000 µL, 2 times
       Add 2 mL of stock: F set to 1000 µL, 2 times
    2. Make standard {first} in a new tube (T)
       Add 1000 µL of diluent: F set to 1000 µL
       Add {first_dye}
    3. Make standard {second} in a new tube (T)
       Add 1000 µL of diluent: F set to 1000 µL
       Add {second_dye}

    TARGETS
    Target  Wanted      Nominal  Guaranteed range  Usable volume  Status
    {first}       {first_row}  met
    {second}       {second_row}  met

    """

  with_tool(() => {
    expect run_command("", input: input) == CommandResult { stdout }
  })
}

test "a named stock by mass gets a sheet, read from a file" with scenarios {
  input = """
    stock Nile red: concentration 1 mg/mL, error 1%
    pipette F: range 100 uL, error 0%
    tube T: capacity 400 uL
    target A: concentration 250 ug/mL, volume 400 uL, tolerance 1%
    """

  stdout = """
    STOCK
    Nile red, 1 mg/mL (±1%)
    Order 100 µL. The steps draw at most 100 µL.

    STEPS
    Add the diluent first. Mix each tube well before going on.
    1. Make standard A in a new tube (T)
       Add 300 µL of diluent: F set to 100 µL, 3 times
       Add 100 µL of stock: F set to 100 µL

    TARGETS
    Target  Wanted         Nominal    Guaranteed range            Usable volume    Status
    A       250 µg/mL ±1%  250 µg/mL  247.5 µg/mL to 252.5 µg/mL  at least 400 µL  met

    """

  with_tool(() => {
    scenarios.write_file("lab.txt", input)
    expect run_command("lab.txt") == CommandResult { stdout }
  })
}

test "a tolerance, a tube and a tube's brim each get their own reason" with scenarios {
  input = """
    stock: concentration 10 mM
    pipette F: range 90 uL, error 1%
    tube T: capacity 190 uL
    target tight: concentration 5 mM, volume 170 uL, tolerance 0.5%
    target large: concentration 5 mM, volume 191 uL, tolerance 2%
    target brim: concentration 5 mM, volume 185 uL, tolerance 2%
    """

  stdout = """
    STOCK
    10 mM (taken as exact)
    None is needed.

    TARGETS
    Target  Wanted      Nominal  Guaranteed range  Usable volume  Status
    tight   5 mM ±0.5%  -        -                 -              NOT MET
    large   5 mM ±2%    -        -                 -              NOT MET
    brim    5 mM ±2%    -        -                 -              NOT MET

    NOT MET
    These have no steps, and the order doesn't include them.
    tight: no plan was found for this tolerance, but 1% can be met.
    large: no tube holds 191 µL on top of its dead volume.
    brim: no way was found to make this volume with these pipettes and tubes.

    """

  with_tool(() => {
    expect run_command("", input: input) == CommandResult { exit_code: 1, stdout }
  })
}

test "undiluted stock meets a stronger target only within its tolerance" with scenarios {
  input = """
    stock: concentration 100x
    pipette F: range 100 uL, error 0%
    tube T: capacity 100 uL
    target A: concentration 104x, volume 100 uL, tolerance 4%
    target B: concentration 105x, volume 100 uL, tolerance 4%
    """

  stdout = """
    STOCK
    100x (taken as exact)
    Order 100 µL. The steps draw at most 100 µL.

    STEPS
    Add the diluent first. Mix each tube well before going on.
    1. Make standard A in a new tube (T)
       Add 100 µL of stock: F set to 100 µL

    TARGETS
    Target  Wanted    Nominal  Guaranteed range  Usable volume    Status
    A       104x ±4%  100x     100x to 100x      at least 100 µL  met
    B       105x ±4%  -        -                 -                NOT MET

    NOT MET
    These have no steps, and the order doesn't include them.
    B: it's stronger than the stock.

    """

  with_tool(() => {
    expect run_command("", input: input) == CommandResult { exit_code: 1, stdout }
  })
}

test "a pipette's steps count from the bottom of its range" with scenarios {
  input = """
    stock: concentration 10 mM
    pipette P10: range 0.5 uL to 10 uL, step 0.2 uL, error 0%
    tube T: capacity 10 uL
    target A: concentration 10 mM, volume 9.8 uL, tolerance 0%
    """

  stdout = """
    STOCK
    10 mM (taken as exact)
    Order 10 µL. The steps draw at most 9.9 µL.

    STEPS
    Add the diluent first. Mix each tube well before going on.
    1. Make standard A in a new tube (T)
       Add 9.9 µL of stock: P10 set to 9.9 µL

    TARGETS
    Target  Wanted     Nominal  Guaranteed range  Usable volume    Status
    A       10 mM ±0%  10 mM    10 mM to 10 mM    at least 9.9 µL  met

    """

  with_tool(() => {
    expect run_command("", input: input) == CommandResult { stdout }
  })
}

test "a standard goes in the smallest tube that leaves enough to use" with scenarios {
  input = """
    stock: concentration 10 mM
    pipette F: range 100 uL, error 0%
    tube large: capacity 1 mL
    tube well: capacity 200 uL, dead volume 50 uL
    tube small: capacity 250 uL
    target A: concentration 5 mM, volume 200 uL, tolerance 1%
    """

  stdout = """
    STOCK
    10 mM (taken as exact)
    Order 100 µL. The steps draw at most 100 µL.

    STEPS
    Add the diluent first. Mix each tube well before going on.
    1. Make standard A in a new tube (small)
       Add 100 µL of diluent: F set to 100 µL
       Add 100 µL of stock: F set to 100 µL

    TARGETS
    Target  Wanted    Nominal  Guaranteed range  Usable volume    Status
    A       5 mM ±1%  5 mM     5 mM to 5 mM      at least 200 µL  met

    """

  with_tool(() => {
    expect run_command("", input: input) == CommandResult { stdout }
  })
}

test "a range gets more digits if four would seem to pass the tolerance" with scenarios {
  input = """
    stock: concentration 1 mM
    pipette F: range 100 uL, error 0%
    tube T: capacity 300 uL
    target A: concentration 333.3 uM, volume 300 uL, tolerance 0.02%
    """

  stdout = """
    STOCK
    1 mM (taken as exact)
    Order 100 µL. The steps draw at most 100 µL.

    STEPS
    Add the diluent first. Mix each tube well before going on.
    1. Make standard A in a new tube (T)
       Add 200 µL of diluent: F set to 100 µL, 2 times
       Add 100 µL of stock: F set to 100 µL

    TARGETS
    Target  Wanted           Nominal   Guaranteed range        Usable volume    Status
    A       333.3 µM ±0.02%  333.3 µM  333.33 µM to 333.34 µM  at least 300 µL  met

    """

  with_tool(() => {
    expect run_command("", input: input) == CommandResult { stdout }
  })
}

test "the open vial and each new one keep a dead volume" with scenarios {
  input = """
    stock: concentration 10 mM, dead volume 5 uL, sold by 25 uL, on hand 55 uL
    pipette F: range 90 uL, error 1%
    tube T: capacity 190 uL
    target A: concentration 5 mM, volume 170 uL, tolerance 2%
    """

  stdout = """
    STOCK
    10 mM (taken as exact)
    On hand: 55 µL. Use it first.
    Order 75 µL (3 vials of 25 µL). The steps draw at most 90.9 µL, and 5 µL in each vial is dead volume.
    {carry_over}

    STEPS
    Add the diluent first. Mix each tube well before going on.
    1. Make standard A in a new tube (T)
       Add 90 µL of diluent: F set to 90 µL
       Add 90 µL of stock: F set to 90 µL

    TARGETS
    Target  Wanted    Nominal  Guaranteed range    Usable volume      Status
    A       5 mM ±2%  5 mM     4.95 mM to 5.05 mM  at least 178.2 µL  met

    """

  with_tool(() => {
    expect run_command("", input: input) == CommandResult { stdout }
  })
}

test "a target in another kind of unit gets no sheet" with scenarios {
  input = """
    stock: concentration 10 mM
    pipette F: range 90 uL, error 1%
    tube T: capacity 190 uL
    target A: concentration 5 mg/mL, volume 170 uL, tolerance 2%
    """

  with_tool(() => {
    expect run_command("", input: input)
      == refused("target A: mg/mL can't be converted to the stock's mM")
  })
}
