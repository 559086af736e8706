// The whole command's STOCK section: vials, dead volumes and stock on hand.
import server/scenarios { CommandResult }
import ./fixtures { equipment_90, target_a }
import ./main { answer_to, carry_over, refused }

with scenarios

const vials = "dead volume 5 uL, sold by 25 uL"

fn with_stock(parts: Str) -> Text {
  "stock: concentration 10 mM, {parts}\n{equipment_90}\n{target_a}"
}

// Returns the whole answer to `with_stock`, given the lines of its order.
fn sheet_for_a(order: Str) -> CommandResult {
  stdout = """
    STOCK
    10 mM (taken as exact)
    {order}

    STEPS
    Add the diluent first. Mix each tube well before going on.
    1. Make standard A in a new tube (T)
       Add 90 µL of diluent: F set to 90 µL
       Add 90 µL of stock: F set to 90 µL

    TARGETS
    Target  Wanted    Nominal  Guaranteed range    Usable volume      Status
    A       5 mM ±2%  5 mM     4.95 mM to 5.05 mM  at least 178.2 µL  met

    """

  CommandResult { stdout }
}

fn order_lines(input: Str) -> Text {
  answer_to(input).stdout.cut_text("\n\n").0.lines()[2..].join("\n")
}

test "each vial keeps its own dead volume" {
  expect answer_to(with_stock(vials)) == sheet_for_a("""
    Order 125 µL (5 vials of 25 µL). The steps draw at most 90.9 µL, and 5 µL in each vial is dead volume.
    {carry_over}
    """)
}

// This can only be made from one stroke of each liquid.
fn with_exact_stroke(stroke: Int, capacity: Int, volume: Int) -> Text {
  """
    stock: concentration 10 mM, {vials}
    pipette F: range {stroke} uL, error 0%
    tube T: capacity {capacity} uL
    target A: concentration 5 mM, volume {volume} uL, tolerance 2%
    """
}

test "vials that give exactly enough aren't joined by another" {
  expect order_lines(with_exact_stroke(80, 170, 150)) == """
    Order 100 µL (4 vials of 25 µL). The steps draw at most 80 µL, and 5 µL in each vial is dead volume.
    {carry_over}
    """
  expect order_lines(with_exact_stroke(20, 50, 35))
    == "Order 25 µL. The steps draw at most 20 µL, and 5 µL is dead volume."
}

test "the order mentions a dead volume or vials only if the stock has them" {
  expect order_lines(with_stock("sold by 25 uL"))
    == "Order 100 µL (4 vials of 25 µL). The steps draw at most 90.9 µL.\n{carry_over}"
  expect order_lines(with_stock("dead volume 5 uL"))
    == "Order 96 µL. The steps draw at most 90.9 µL, and 5 µL is dead volume."
}

test "a stock whose vials give nothing is refused" {
  stock_parts = "dead volume {each(25, 26)} uL, sold by 25 uL"
  expect answer_to(with_stock(stock_parts))
    == refused("line 1: the dead volume has to be less than the vial that it's sold by")
}

test "the order counts only what's bought" {
  (sold_by, on_hand, order) =
    each((25, "50", "50 µL (2 vials of 25 µL)"), (80, "10.9", "80 µL"), (100, "90.8", "100 µL"))
  expect answer_to(with_stock("sold by {sold_by} uL, on hand {on_hand} uL")) == sheet_for_a("""
    On hand: {on_hand} µL. Use it first.
    Order {order}. The steps draw at most 90.9 µL.
    {carry_over}
    """)
}

test "the open vial and each new one keep a dead volume" {
  expect answer_to(with_stock("{vials}, on hand 55 uL")) == sheet_for_a("""
    On hand: 55 µL. Use it first.
    Order 75 µL (3 vials of 25 µL). The steps draw at most 90.9 µL, and 5 µL in each vial is dead volume.
    {carry_over}
    """)
}

test "nothing is ordered if there's just enough on hand" {
  expect order_lines(with_stock("sold by 25 uL, on hand 90.9 uL")) == """
    On hand: 90.9 µL. Use it first.
    Order nothing. The steps draw at most 90.9 µL.
    """
}

test "what's on hand changes only STOCK, even with a target that isn't met" {
  unmet = "\ntarget B: concentration 20 mM, volume 170 uL, tolerance 2%"
  new_lines = """
    On hand: 40 µL. Use it first.
    Order 51 µL. The steps draw at most 90.9 µL.
    {carry_over}
    """

  without = answer_to(with_stock("error 0%") + unmet)
  (before, some(after)) = without.stdout.cut_text("Order 91 µL. The steps draw at most 90.9 µL.")
    else panic("the order is missing")
  expect answer_to(with_stock("on hand 0.04 mL") + unmet)
    == CommandResult { exit_code: 1, stdout: "{before}{new_lines}{after}" }
}

test "an open vial that's all dead volume isn't counted as used" {
  draw = "The steps draw at most 90.9 µL"
  (sold_by, on_hand, order) = each(
    (100, 5, "Order 100 µL. {draw}, and 5 µL is dead volume."),
    (
      50,
      3,
      "Order 150 µL (3 vials of 50 µL). {draw}, and 5 µL in each vial is dead volume.\n{carry_over}",
    ),
  )
  expect order_lines(with_stock("dead volume 5 uL, sold by {sold_by} uL, on hand {on_hand} uL"))
    == "On hand: {on_hand} µL. That's all dead volume.\n{order}"
}

test "0 on hand is the same as leaving the part out" {
  parts = each("sold by 25 uL", vials, "dead volume 5 uL")
  expect answer_to(with_stock("{parts}, on hand 0 uL")) == answer_to(with_stock(parts))
}

test "what's on hand isn't mentioned if no stock is needed" {
  blank = with_stock("sold by 25 uL, on hand 20 uL").replace("5 mM", "0 mM")
  expect order_lines(blank) == "None is needed."
}

test "a bad amount on hand gets no sheet" {
  input = "{equipment_90}\nstock: concentration 10 mM, on hand 2 vials\n{target_a}"
  message = "line 3: on hand \"2 vials\": expected a volume such as 20 uL, in L, mL, uL or nL"
  expect answer_to(input) == refused(message)
}
