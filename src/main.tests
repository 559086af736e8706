// These tests run the real main on a simulated machine, for its input, output and exit codes. The
// other main_*.tests files use the same helpers for what the sheet says.
import server/scenarios { CommandResult, run_command, start_command }
import ./fixtures { bench, bench_90, equipment_90, target_a }

with scenarios

const direct = """
  {bench}
  target A: concentration 100 uM, volume 1 mL, tolerance 3%
  target blank: concentration 0 uM, volume 500 uL, tolerance 3%
  """

fn with_tool(scene: fn()) {
  files: [(Str, [u8])] = [("direct", direct), ("latin1", [0xb5, 'L'])]
  scenarios.run(main, autostart: false, files: files, scene)
}

// Runs the command with this request on standard input.
pub fn answer_to(request: [u8]) -> CommandResult {
  var answer = CommandResult {}
  with_tool(() => { answer = run_command("", input: request) })
  answer
}

pub fn refused(message: Str) -> CommandResult {
  CommandResult { exit_code: 2, stderr: "dilute: {message}\n" }
}

pub const carry_over = "When a vial has too little for a stroke, pipette what's left into the next."

test "a request in a file or on standard input gets a sheet" {
  stdout = """
    STOCK
    10 mM (taken as exact)
    Order 30 µL (3 vials of 10 µL). The steps draw at most 10.3722 µL, and 5 µL in each vial is dead volume.
    {carry_over}

    STEPS
    Add the diluent first. Mix each tube well before going on.
    1. Make standard A in a new tube (microtube)
       Add 1.012 mL of diluent: P1000 set to 506 µL, 2 times
       Add 10.22 µL of stock: P20 set to 10.22 µL
    2. Make standard blank in a new tube (microtube)
       Add 516 µL of diluent: P1000 set to 516 µL

    TARGETS
    Target  Wanted      Nominal   Guaranteed range      Usable volume      Status
    A       100 µM ±3%  99.98 µM  97.53 µM to 102.5 µM  at least 1.001 mL  met
    blank   0 µM ±3%    0 µM      0 µM to 0 µM          at least 500.8 µL  met

    """

  with_tool(() => {
    expect run_command("direct") == CommandResult { stdout }
    expect run_command("", input: direct) == CommandResult { stdout }
    expect run_command("-", input: direct) == CommandResult { stdout }
  })
}

test "a named stock by mass gets a sheet, read from a file" {
  input = """
    stock Nile red: concentration 1 mg/mL, error 1%
    pipette F: range 100 uL, error 0%
    tube T: capacity 400 uL
    target A: concentration 250 ug/mL, volume 400 uL, tolerance 1%
    """

  stdout = """
    STOCK
    Nile red, 1 mg/mL (±1%)
    Order 100 µL. The steps draw at most 100 µL.

    STEPS
    Add the diluent first. Mix each tube well before going on.
    1. Make standard A in a new tube (T)
       Add 300 µL of diluent: F set to 100 µL, 3 times
       Add 100 µL of stock: F set to 100 µL

    TARGETS
    Target  Wanted         Nominal    Guaranteed range            Usable volume    Status
    A       250 µg/mL ±1%  250 µg/mL  247.5 µg/mL to 252.5 µg/mL  at least 400 µL  met

    """

  with_tool(() => {
    scenarios.write_file("lab.txt", input)
    expect run_command("lab.txt") == CommandResult { stdout }
  })
}

const readme: [u8] = embed "../README.md"

test "the request in README.md gets the sheet that's shown there" {
  [_, request, _, stdout, _] = readme.utf8_lossy().split_text("```\n").map(part => copy part)
    else panic("there should be two fenced blocks")
  expect answer_to(request) == CommandResult { stdout }
}

const example: [u8] = embed "../examples/fluorescein.txt"
const example_sheet: [u8] = embed "../examples/fluorescein.sheet.txt"

test "the example gets its sheet, with a tree of intermediates" {
  expect answer_to(example) == CommandResult { stdout: example_sheet.utf8_lossy() }
}

test "one unmet target among met ones is enough to exit with 1" {
  input = "{direct}\ntarget strong: concentration 11 mM, volume 1 mL, tolerance 3%"
  expect answer_to(input).exit_code == 1
}

test "a sheet that can't be written isn't reported as done" {
  with_tool(() => {
    process = start_command("direct", has_piped_output: true)
    process.close_output()
    expect process.wait_for_exit(5s) == 3
  })
}

test "a request that can't be read gets no sheet" {
  with_tool(() => {
    expect run_command("absent") == refused("\"absent\": no such file or folder")
    expect run_command("latin1") == refused("the request has to be saved as UTF-8")
    expect run_command("", input: "{bench}\ntarget A: concentration 1 mM")
      == refused("line 5: the volume is missing")
    expect run_command("direct direct").exit_code == 2
  })
}

test "a target in another kind of unit gets no sheet" {
  expect answer_to("{bench_90}\n{target_a.replace("mM", "mg/mL")}")
    == refused("target A: mg/mL can't be converted to the stock's mM")
}

const with_blank = "{bench_90}\ntarget blank: concentration 0 mM, volume 170 uL, tolerance 2%"

test "a comment that ends in a lone carriage return doesn't hide the next line" {
  stdout = """
    STOCK
    10 mM (taken as exact)
    Order 91 µL. The steps draw at most 90.9 µL.

    STEPS
    Add the diluent first. Mix each tube well before going on.
    1. Make standard blank in a new tube (T)
       Add 180 µL of diluent: F set to 90 µL, 2 times
    2. Make standard A in a new tube (T)
       Add 90 µL of diluent: F set to 90 µL
       Add 90 µL of stock: F set to 90 µL

    TARGETS
    Target  Wanted    Nominal  Guaranteed range    Usable volume      Status
    blank   0 mM ±2%  0 mM     0 mM to 0 mM        at least 178.2 µL  met
    A       5 mM ±2%  5 mM     4.95 mM to 5.05 mM  at least 178.2 µL  met

    """

  expect answer_to("{with_blank}\n# standards\r{target_a}") == CommandResult { stdout }
}

test "each kind of line ending counts as one in a line's number" {
  start = "stock: concentration 10 mM\r\n{equipment_90}"
  input = "{start}\n{target_a}\n# more\rtarget B: concentration 5 mM\n"
  expect answer_to(input) == refused("line 6: the volume is missing")
}

test "a comment that holds another kind of line break is refused" {
  code = each(0x0b, 0x0c, 0x85, 0x2028, 0x2029)
  line_break = Char.of(u32(code)) else panic("these are all characters")
  input = "{with_blank}\n# standards{line_break}{each(target_a, "")}\n"
  message = "line 5: a comment can't hold the line break U+{code.hex(4).upper_ascii()}"
  expect answer_to(input) == refused(message)
}
