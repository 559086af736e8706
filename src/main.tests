// These tests run the real main on a simulated machine.
import server/scenarios { CommandResult, run_command, start_command }

const bench = """
  stock: concentration 10 mM, dead volume 5 uL, sold by 10 uL
  pipette P20: range 2 uL to 20 uL, step 0.02 uL, error 1% + 0.05 uL
  pipette P1000: range 100 uL to 1000 uL, step 2 uL, error 1%
  tube microtube: capacity 1.5 mL, dead volume 10 uL
  """

const direct = """
  {bench}
  target A: concentration 100 uM, volume 1 mL, tolerance 3%
  target blank: concentration 0 uM, volume 500 uL, tolerance 3%
  """

fn with_tool(scene: fn()) {
  files: [(Str, [u8])] = [("direct", direct), ("latin1", [0xb5, 'L'])]
  scenarios.run(main, autostart: false, files: files, scene)
}

test "a request in a file or on standard input gets a sheet" with scenarios {
  stdout = """
    STOCK
    10 mM (taken as exact)
    Order 30 µL (3 vials of 10 µL). The steps draw at most 10.3722 µL, and 5 µL in each vial is dead volume.
    {carry_over}

    STEPS
    Add the diluent first. Mix each tube well before going on.
    1. Make standard A in a new tube (microtube)
       Add 1.012 mL of diluent: P1000 set to 506 µL, 2 times
       Add 10.22 µL of stock: P20 set to 10.22 µL
    2. Make standard blank in a new tube (microtube)
       Add 516 µL of diluent: P1000 set to 516 µL

    TARGETS
    Target  Wanted      Nominal   Guaranteed range      Usable volume      Status
    A       100 µM ±3%  99.98 µM  97.53 µM to 102.5 µM  at least 1.001 mL  met
    blank   0 µM ±3%    0 µM      0 µM to 0 µM          at least 500.8 µL  met

    """

  with_tool(() => {
    expect run_command("direct") == CommandResult { stdout }
    expect run_command("", input: direct) == CommandResult { stdout }
    expect run_command("-", input: direct) == CommandResult { stdout }
  })
}

test "targets that aren't met are explained, and use no stock" with scenarios {
  input = """
    {bench}
    target strong: concentration 11 mM, volume 1 mL, tolerance 3%
    target large: concentration 1 mM, volume 1.5 mL, tolerance 3%
    target tight: concentration 1 mM, volume 1 mL, tolerance 1%
    target brim: concentration 1 mM, volume 1489 uL, tolerance 3%
    """

  stdout = """
    STOCK
    10 mM (taken as exact)
    None is needed.

    TARGETS
    Target  Wanted     Nominal  Guaranteed range  Usable volume  Status
    strong  11 mM ±3%  -        -                 -              NOT MET
    large   1 mM ±3%   -        -                 -              NOT MET
    tight   1 mM ±1%   -        -                 -              NOT MET
    brim    1 mM ±3%   -        -                 -              NOT MET

    NOT MET
    These have no steps, and the order doesn't include them.
    strong: it's stronger than the stock.
    large: no tube holds 1.5 mL on top of its dead volume.
    tight: no plan was found for this tolerance, but 1.9% can be met.
    brim: no way was found to make this volume with these pipettes and tubes.

    """

  with_tool(() => {
    expect run_command("", input: input) == CommandResult { exit_code: 1, stdout }
  })
}

test "one unmet target among met ones is enough to exit with 1" with scenarios {
  input = "{direct}\ntarget strong: concentration 11 mM, volume 1 mL, tolerance 3%"
  with_tool(() => { expect run_command("", input: input).exit_code == 1 })
}

test "a sheet that can't be written isn't reported as done" with scenarios {
  with_tool(() => {
    process = start_command("direct", has_piped_output: true)
    process.close_output()
    expect process.wait_for_exit(5s) == 3
  })
}

fn refused(message: Str) -> CommandResult {
  CommandResult { exit_code: 2, stderr: "dilute: {message}\n" }
}

test "a request that can't be read gets no sheet" with scenarios {
  with_tool(() => {
    expect run_command("absent") == refused("\"absent\": no such file or folder")
    expect run_command("latin1") == refused("the request has to be saved as UTF-8")
    expect run_command("", input: "{bench}\ntarget A: concentration 1 mM")
      == refused("line 5: the volume is missing")
    expect run_command("direct direct").exit_code == 2
  })
}

const example: [u8] = embed "../examples/fluorescein.txt"
const example_sheet: [u8] = embed "../examples/fluorescein.sheet.txt"

test "the example gets its sheet, with a tree of intermediates" with scenarios {
  with_tool(() => {
    expect run_command("", input: example) == CommandResult { stdout: example_sheet.utf8_lossy() }
  })
}

// With one fixed pipette, this can only be made from a stroke of each liquid.
fn half_strength(stock_parts: Str, pipette: Str, capacity: Int, volume: Int) -> Text {
  """
    stock: concentration 10 mM, {stock_parts}
    pipette F: {pipette}
    tube T: capacity {capacity} uL
    target A: concentration 5 mM, volume {volume} uL, tolerance 2%
    """
}

const vials = "dead volume 5 uL, sold by 25 uL"
const carry_over = "When a vial has too little for a stroke, pipette what's left into the next."

fn order_lines(input: Str) -> Text {
  run_command("", input: input).stdout.cut_text("\n\n").0.lines()[2..].join("\n")
}

test "each vial keeps its own dead volume" with scenarios {
  input = half_strength(vials, "range 90 uL, error 1%", 190, 170)
  stdout = """
    STOCK
    10 mM (taken as exact)
    Order 125 µL (5 vials of 25 µL). The steps draw at most 90.9 µL, and 5 µL in each vial is dead volume.
    {carry_over}

    STEPS
    Add the diluent first. Mix each tube well before going on.
    1. Make standard A in a new tube (T)
       Add 90 µL of diluent: F set to 90 µL
       Add 90 µL of stock: F set to 90 µL

    TARGETS
    Target  Wanted    Nominal  Guaranteed range    Usable volume      Status
    A       5 mM ±2%  5 mM     4.95 mM to 5.05 mM  at least 178.2 µL  met

    """

  with_tool(() => {
    expect run_command("", input: input) == CommandResult { stdout }
  })
}

test "vials that give exactly enough aren't joined by another" with scenarios {
  with_tool(() => {
    expect order_lines(half_strength(vials, "range 80 uL, error 0%", 170, 150)) == """
      Order 100 µL (4 vials of 25 µL). The steps draw at most 80 µL, and 5 µL in each vial is dead volume.
      {carry_over}
      """
    expect order_lines(half_strength(vials, "range 20 uL, error 0%", 50, 35))
      == "Order 25 µL. The steps draw at most 20 µL, and 5 µL is dead volume."
  })
}

test "the order mentions a dead volume or vials only if the stock has them" with scenarios {
  with_tool(() => {
    expect order_lines(half_strength("sold by 25 uL", "range 90 uL, error 1%", 190, 170))
      == "Order 100 µL (4 vials of 25 µL). The steps draw at most 90.9 µL.\n{carry_over}"
    expect order_lines(half_strength("dead volume 5 uL", "range 90 uL, error 1%", 190, 170))
      == "Order 96 µL. The steps draw at most 90.9 µL, and 5 µL is dead volume."
  })
}

test "a stock whose vials give nothing is refused" with scenarios {
  stock_parts = "dead volume {each(25, 26)} uL, sold by 25 uL"
  with_tool(() => {
    expect run_command("", input: half_strength(stock_parts, "range 90 uL, error 1%", 190, 170))
      == refused("line 1: the dead volume has to be less than the vial that it's sold by")
  })
}

// Only that many strokes of F's diluent, and one of stock, are accurate enough for this target.
fn needing_strokes(strokes: Int) -> Text {
  """
    stock: concentration {strokes + 1} mM
    pipette F: range 1 mL, error 0.5%
    pipette serological: range 5 mL to 25 mL, step 0.5 mL, error 5%
    tube T: capacity {strokes + 2} mL
    target A: concentration 1 mM, volume {strokes} mL, tolerance 1%
    """
}

test "a smaller pipette makes up to fifty strokes to meet a target" with scenarios {
  (strokes, low, usable) = each((12, "0.9908", "12.93"), (50, "0.9902", "50.74"))
  stdout = """
    STOCK
    {strokes + 1} mM (taken as exact)
    Order 1.005 mL. The steps draw at most 1.005 mL.

    STEPS
    Add the diluent first. Mix each tube well before going on.
    1. Make standard A in a new tube (T)
       Add {strokes} mL of diluent: F set to 1000 µL, {strokes} times
       Add 1000 µL of stock: F set to 1000 µL

    TARGETS
    Target  Wanted    Nominal  Guaranteed range      Usable volume      Status
    A       1 mM ±1%  1 mM     {low} mM to 1.01 mM  at least {usable} mL  met

    """

  with_tool(() => {
    expect run_command("", input: needing_strokes(strokes)) == CommandResult { stdout }
  })
}

test "only the largest pipette makes more than fifty" with scenarios {
  input = needing_strokes(51)
  with_tool(() => {
    expect run_command("", input: input).exit_code == 1
    expect run_command("", input: input.replace("pipette serological", "#")).exit_code == 0
  })
}
