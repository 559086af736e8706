import ./fixtures { p20, request_of, ul }

const small = """
  # A comment.
  stock: concentration 10 mM
  pipette P20: range 2 uL to 20 uL, step 0.02 uL, error 1% + 0.05 uL

  tube 1.5 mL: capacity 1.5 mL
  target low 1: tolerance 2%, concentration 5 uM, volume 100 uL
  """

fn complaint(text: Str) -> Text {
  _ = Input.parse(text) catch e { return e.message }
  "accepted"
}

fn complaint_about(line: Str) -> Text { complaint("{small}\n{line}").trim_prefix("line 7: ") }

test "a request is read, with defaults for what's left out" {
  request = request_of(each(small, "\u{feff}{small.replace("\n", "\r\n")}"))
  expect request.pipettes == [p20()]
  expect request.tubes[0].value == Tube { name: "1.5 mL", capacity: ul("1500"), dead_volume: 0 }
  expect (request.stock.error, request.stock.dead_volume, request.stock.sold_by) == (0, 0, none)
  expect request.targets == [
    Target {
      name: "low 1",
      concentration: 5_000_000_000_000,
      unit: :micromolar,
      volume: ul("100"),
      tolerance: 20_000,
    },
  ]
}

test "a stock's optional parts are read" {
  line = "stock Nile red: concentration 1 mM, error 0.5%, dead volume 5 uL, sold by 50 uL"
  stock = read_stock(Entry.parse(line))
  expect (stock.name, stock.error) == ("Nile red", 5_000)
  expect (stock.dead_volume, stock.sold_by) == (ul("5"), ul("50"))
}

fn with_on_hand(amount: Str) -> Text { small.replace("10 mM", "10 mM, on hand {amount}") }

test "the stock on hand is read, and leaves the request as it was" {
  request = request_of(small)
  expect Input.parse(each(small, with_on_hand("0 uL"))) == Input { request, on_hand: 0 }
  expect Input.parse(with_on_hand(each("40 uL", "0.04 mL", "40000nl")))
    == Input { request, on_hand: ul("40") }
}

test "a bad amount on hand is refused by its line" {
  amount = each("2 vials", "-5 uL", "50", "5 mM", "")
  expect complaint(with_on_hand(amount))
    == "line 2: on hand \"{amount}\": expected a volume such as 20 uL, in L, mL, uL or nL"
  expect complaint(with_on_hand("1001 L")) == "line 2: on hand \"1001 L\": the number is too large"
  expect complaint(with_on_hand("0.0001 nL"))
    == "line 2: on hand \"0.0001 nL\": the number has too many decimal places"
  expect complaint(with_on_hand("1 uL, on hand 2 uL")) == "line 2: the on hand is given twice"
}

test "a pipette may be fixed, and its error may have one part" {
  fixed = read_pipette(Entry.parse("pipette F: range 100 uL, error 0.8 uL"))
  expect (fixed.lowest, fixed.highest) == (ul("100"), ul("100"))
  expect fixed.accuracy == Accuracy { relative: 0, fixed: ul("0.8") }
  expect read_accuracy("2%") == Accuracy { relative: 20_000, fixed: 0 }
}

test "a mistake on a line is named" {
  expect complaint("{small}\ntube") == "line 7: expected a colon, as in \"tube small: …\""
  expect complaint_about(each("flask a: capacity 1 L", ":"))
    == "a line has to begin with stock, pipette, tube, target or series"
  expect complaint_about("tube: capacity 1 L") == "the tube needs a name"
  expect complaint_about("tube \u{1b}[2J: capacity 1 L") == "a name can't have control characters"
  expect complaint_about("tube a: capacity 1,5 mL")
    == "can't read \"5 mL\". The parts of a tube are: capacity, dead volume"
  expect complaint_about("tube a: capacity 1 L, capacity 2 L") == "the capacity is given twice"
  expect complaint_about("tube a: dead volume 1 L") == "the capacity is missing"
  expect complaint_about("tube a: capacity 0 L") == "capacity \"0 L\": it has to be more than zero"
  expect complaint_about("tube a: capacity 1 L, dead volume 1 L")
    == "the dead volume has to be less than the capacity"
  expect complaint_about("tube 1.5 mL: capacity 1 L") == "there's already a tube named 1.5 mL"
  expect complaint_about("stock: concentration 1 M") == "there can only be one stock"
  expect complaint_about("pipette a: range 2 uL to 1 uL, step 1 uL, error 1%")
    == "the range has to go from low to high"
  expect complaint_about("pipette a: range 1 uL to 2 uL, error 1%") == "the step is missing"
  expect complaint_about("pipette a: range 1 uL, error 50% + 0.5 uL")
    == "the error has to be less than the lowest setting"
  expect complaint(small.replace("10 mM", "0 mM"))
    == "line 2: the stock's concentration can't be zero"
}

test "a request needs every kind of line but a series" {
  kind = each(entries.Kind.all.filter(other => other is not :series))
  expect complaint(small.replace("\n{kind.name}", "\n#")) == "there's no {kind.name} line"
}

expect complaint(small.replace("5 uM", "5 ug/mL"))
  == "target low 1: µg/mL can't be converted to the stock's mM"

test "any target has to be in the same kind of unit as the stock" {
  (stock, target) = (each(Unit.all), each(Unit.all))
  text = small.replace("10 mM", "10 {stock.symbol}").replace("5 uM", "5 {stock.symbol}")
  expect complaint("{text}\ntarget b: concentration 1 {target.symbol}, volume 1 mL, tolerance 5%")
    == if target.measure == stock.measure {
      "accepted"
    } else {
      "target b: {target.symbol} can't be converted to the stock's {stock.symbol}"
    }
}

// The sheet has only a name to say which pipette to set, or which standard is which.
test "a name can be used only once for each kind of line" {
  expect complaint_about("pipette  P20 : range 1 mL, error 1%")
    == "there's already a pipette named P20"
  expect complaint_about("target low  1: concentration 1 uM, volume 1 mL, tolerance 5%")
    == "there's already a target named low 1"
  expect complaint_about("tube P20: capacity 1 L") == "accepted"
}

test "nothing that a guarantee rests on is guessed" {
  (part, label) = each(
    ("range 2 uL to 20 uL, ", "range"),
    (", error 1% + 0.05 uL", "error"),
    ("tolerance 2%, ", "tolerance"),
    ("concentration 5 uM, ", "concentration"),
    (", volume 100 uL", "volume"),
  )
  expect complaint(small.replace(part, "")).ends_with(": the {label} is missing")
}

test "a line is a comment only if it begins with #" {
  line = "target #2: concentration 1 uM, volume 1 mL, tolerance 5%"
  expect request_of("{small}\n{line}").targets.size == 2
  expect request_of("{small}\n  # {line}").targets.size == 1
}

test "damage anywhere is refused or read, and never crashes" (at: u8, length: u8, inserted: Text) {
  _ = complaint("{small.first_bytes(at)}{inserted}{small.last_bytes(length)}")
}

fn series_line(name: Str, points: Int = 2) -> Text {
  "series {name}: concentration 4 mM, factor 2, points {points}, volume 90 uL, tolerance 4%"
}

test "a series stands for its points, at its place among the targets" {
  last = "target last: concentration 1 uM, volume 1 mL, tolerance 5%"
  request = request_of("{small}\n{series_line("S")}\n{last}")
  expect request.series == [Series { start: 1, end: 3 }]
  expect Request { ..request, series: [] } == request_of("""
    {small}
    target S1: concentration 4 mM, volume 90 uL, tolerance 4%
    target S2: concentration 2 mM, volume 90 uL, tolerance 4%
    {last}
    """)
}

test "a request with a series needs no target line" {
  expect complaint(small.replace("target low", "{series_line("S")}\n#")) == "accepted"
}

test "a point can't be named like another point or a target" {
  other = each(series_line("S1"), "target S11: concentration 1 uM, volume 1 mL, tolerance 5%")
  lines = each("{other}\n{series_line("S", 11)}", "{series_line("S", 11)}\n{other}")
  expect complaint("{small}\n{lines}") == "line 8: there's already a target named S11"
}

test "a series in the wrong kind of unit is refused by its line, even above the stock's" {
  expect complaint("{series_line("S").replace("mM", "g/L")}\n{small}")
    == "line 1: g/L can't be converted to the stock's mM"
}

test "a series needs a target's parts too" {
  (part, label) = each(
    ("concentration 4 mM, ", "concentration"),
    (", volume 90 uL", "volume"),
    (", tolerance 4%", "tolerance"),
  )
  expect complaint_about(series_line("S").replace(part, "")) == "the {label} is missing"
}

// Unicode has an editor start a new line at each of these.
const line_endings: List<Text> = ["\n", "\r", "\r\n"]
const line_breaks: List<Text> = line_endings + ["\u{b}", "\u{c}", "\u{85}", "\u{2028}", "\u{2029}"]

// Returns each kind of line, with the names of the targets that it lists.
fn lines_named(name: Str) -> List<(Text, List<Text>)> {
  [
    ("target {name}: concentration 1 uM, volume 1 mL, tolerance 5%", [name]),
    (series_line(name), ["{name}1", "{name}2"]),
    ("tube {name}: capacity 1 mL", []),
    ("  # {name}: low, high", []),
    ("#", []),
    ("", []),
  ]
}

test "every target that's listed is read, or the request is refused" {
  ((first, first_names), (second, second_names)) = (each(lines_named("a")), each(lines_named("b")))
  breaks: List<Text> = [each(line_breaks), each(line_breaks)]
  input = Input.parse("{small}{breaks[0]}{first}{breaks[1]}{second}") catch _ {
    expect breaks.any(other => not line_endings.has(other))
    return
  }

  expect input.request.targets.map(target => target.name) == ["low 1"] + first_names + second_names
}

test "a target's allowed range is just what the plan accepts" (target: Target) {
  (low, high) = target.allowed_range()
  for (end, is_allowed) in [(low - 1, false), (low, true), (high, true), (high + 1, false)] {
    if not (0 <= end <= 2 * units.max_concentration) { continue }
    exact = Strength { low: end, nominal: end, high: end }
    expect exact.is_within(target.tolerance, target.concentration) == is_allowed
  }
}
