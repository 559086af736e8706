import cli
import io
import system
import ./planner
import ./requests { Input }
import ./sheet

// Plans dilutions from one stock, and prints bench steps, guaranteed ranges and the stock to order.
//
// FILE, or else standard input, has lines like these, with one for each pipette, tube and target:
//   stock: concentration 10 mM, error 0.5%, dead volume 5 uL, sold by 25 uL
//   pipette P20: range 2 uL to 20 uL, step 0.02 uL, error 1% + 0.05 uL
//   tube microtube: capacity 1.5 mL, dead volume 10 uL
//   target A: concentration 2 mM, volume 50 uL, tolerance 5%
//
// If you have an open vial, say how much is in it, and the order is only for what you lack:
//   stock: concentration 10 mM, sold by 25 uL, on hand 50 uL
//
// A series stands for the targets S1, S2 and so on, which may be made from one another:
//   series S: concentration 1 mM, factor 2, points 8, volume 50 uL, tolerance 10%
//   series L: concentration 4 mM, spacing 1 mM, points 5, volume 50 uL, tolerance 5%
//
// Exits with 0 if every target is met, 1 if one isn't, and 2 if the request can't be read.
data Options { file: cli.FileOrDash? }

Options is cli.Cli { file as "FILE" }

fn main() -> u8 {
  options = cli.read<Options>("dilute") catch e { return cli.report(e) }
  bytes = io.reader_or_stdin(options.file?.path()).read_all() catch e {
    return io.report(2, "dilute: {e}")
  }

  text = bytes.utf8() else return io.report(2, "dilute: the request has to be saved as UTF-8")
  Input { request, on_hand } = Input.parse(text) catch e {
    return io.report(2, "dilute: {system.unquoted_line(e.message)}")
  }

  plan = planner.plan(request)
  io.write_stdout(sheet.write(plan, on_hand)) catch e {
    return io.report(3, "dilute: the sheet is incomplete: {e}")
  }

  if request.targets.size.all_below(index => plan.standard_for(index) is not none) { 0 } else { 1 }
}
