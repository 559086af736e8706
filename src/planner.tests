import ./fixtures { Rack, bench_with, example_with, request_of, serological, ul }
import ./recipes
import ./routes { Bench }
import ./units { hundred_percent }

fn intermediate_count(made: Plan) -> Int { made.steps.count(step => step.target is none) }

fn is_all_met(made: Plan) -> Bool {
  made.request.targets.size.all_below(index => made.standard_for(index) is not none)
}

// Plans 500 µL of each concentration.
fn plan_for(concentrations: [Str], tolerance: Str, more_lines: Str = "") -> Plan {
  var lines = "{more_lines}\n"
  for index, each in concentrations {
    lines.add("target {index}: concentration {each}, volume 500 uL, tolerance {tolerance}\n")
  }

  made = plan(bench_with(lines))
  if not is_all_met(made) { panic("a target wasn't met") }
  made
}

test "an intermediate is added only when a direct transfer can't be measured well" {
  expect intermediate_count(plan_for(["100 uM"], "5%")) == 0
  expect intermediate_count(plan_for(["1 uM"], "10%")) == 1
  expect intermediate_count(plan_for(["1 nM"], "20%")) == 2

  // 2.6 µL can be set, but its error is too large for the tighter tolerance.
  expect intermediate_count(plan_for(["25 uM"], "5%")) == 0
  expect intermediate_count(plan_for(["10 uM"], "5%")) == 1
}

test "an intermediate is preferred to making far too much, if it takes no more stock" {
  made = plan_for(["1 uM"], "10%", "tube flask: capacity 50 mL")
  expect intermediate_count(made) == 1
  expect made.steps.all(step => step.recipe.volume() <= ul("1500"))
}

test "far too much is made if nothing else meets the tolerance" {
  // A round concentration could instead be a portion of a large intermediate.
  made = plan_for(["13 uM"], "2.6%", "tube flask: capacity 50 mL")
  expect intermediate_count(made) == 0 and made.steps[0].tube.name == "flask"
}

test "a large intermediate isn't made just to keep a standard small" {
  made = plan(request_of("""
    stock: concentration 10 mM, error 1%
    pipette P20: range 2 uL to 20 uL, step 0.02 uL, error 0.5% + 0.1 uL
    pipette P1000: range 100 uL to 1000 uL, step 2 uL, error 0.5% + 2 uL
    tube vial: capacity 5 mL, dead volume 50 uL
    target a: concentration 1.05 mM, volume 20 uL, tolerance 3%
    """))
  expect is_all_met(made)
  expect made.stock_drawn < ul("21") and intermediate_count(made) == 0
}

test "targets share an intermediate, and take no more stock" {
  together = plan_for(["2 uM", "0.5 uM", "1 uM"], "10%")
  expect intermediate_count(together) == 1
  expect together.stock_drawn == plan_for(["0.5 uM"], "10%").stock_drawn
}

test "an intermediate with enough to spare is used, even where the stock would do" {
  expect intermediate_count(plan_for(["25 uM"], "10%")) == 0
  together = plan_for(["25 uM", "1 uM"], "10%")
  expect together.stock_drawn == plan_for(["1 uM"], "10%").stock_drawn
}

test "undiluted stock meets a stronger target only if it's within tolerance" {
  made = plan_for(["10.5 mM"], "4.8%")
  expect made.steps.size == 1 and made.steps[0].recipe.diluent is none

  request = bench_with("target a: concentration 10.5 mM, volume 500 uL, tolerance 4.7%")
  expect plan(request).steps.is_empty()
  expect obstacle(request, request.targets[0]) == :stronger_than_stock
}

test "an exact pipette can fill a tube to its capacity" {
  request = bench_with("""
    pipette exact: range 1.5 mL, error 0%
    target a: concentration 10 mM, volume 1490 uL, tolerance 0%
    """)
  expect is_all_met(plan(request))
}

// The bench's microtube has the same capacity, and a dead volume of 10 µL.
const vial = "tube vial: capacity 1.5 mL, dead volume 200 uL"

test "a tube that's listed first doesn't hide one with less dead volume" {
  var request = bench_with("{vial}\ntarget a: concentration 1 mM, volume 1.3 mL, tolerance 5%")
  request.tubes.reverse()
  expect is_all_met(plan(request))
}

test "no stock is spent on the dead volume of a tube that needn't be used" {
  var request = bench_with("""
    {each(vial, "tube well: capacity 300 uL, dead volume 100 uL")}
    target a: concentration 5 mM, volume 20 uL, tolerance 5%
    """)
  request.tubes.reverse()
  made = plan(request)
  expect is_all_met(made) and made.stock_drawn < ul("16")
}

test "a far larger tube isn't used just to save a little dead volume" {
  expect plan_for(["1 mM"], "5%", "tube flask: capacity 50 mL").steps[0].tube.name == "microtube"
}

test "an intermediate goes in a larger tube if the smallest would keep too much of it" {
  line = "target a: concentration 10 uM, volume 1.3 mL, tolerance 6%"
  with_cuvette = bench_with("{line}\ntube cuvette: capacity 1 mL, dead volume 300 uL")
  expect plan(with_cuvette).stock_drawn == plan(bench_with(line)).stock_drawn
}

test "another intermediate is made when one runs out" {
  expect intermediate_count(plan_for(List.filled(40, "2 uM"), "10%")) > 1
}

test "the chain is as long as it has to be" {
  expect intermediate_count(plan_for(["1 fM"], "30%")) == 4
}

data Wish { digits: Digits, decade: Decade, microliters: Microliters, percent: Percent }
type Digits = Int where 0 <= it <= 999
type Decade = Int where 0 <= it <= 8
type Microliters = Int where 1 <= it <= 1600
type Percent = Int where 0 <= it <= 100
type Wishes = List<Wish> where 1 <= it.size <= 5

fn Wish.line(self, name: Int) -> Text {
  picomolar = @digits * 10.pow(@decade)
  "target {name}: concentration {picomolar} pM, volume {@microliters} uL, tolerance {@percent}%\n"
}

test "a target that's met by itself is met among others" (wishes: Wishes) {
  var lines = ""
  for index, wish in wishes { lines.add(wish.line(index)) }
  together = plan(bench_with(lines))
  for index, wish in wishes {
    if is_all_met(plan(bench_with(wish.line(0)))) {
      expect together.standard_for(index) is not none
    }
  }

  // No intermediate is made for nothing.
  for at, step in together.steps {
    expect step.target is not none or together.steps.any(later => later.source == :step(at))
  }
}

// Small, strong and tight standards, where the pipettes force a choice between surplus and a chain.
data Portion { micromolar: Micromolar, microliters: FewMicroliters, percent: TightPercent }
type Micromolar = Int where 20 <= it <= 5000
type FewMicroliters = Int where 5 <= it <= 100
type TightPercent = Int where 2 <= it <= 6
type Portions = List<Portion> where 1 <= it.size <= 3

test "no plan takes more stock than making each standard straight from it" (portions: Portions) {
  var lines = "tube large: capacity 15 mL, dead volume 100 uL\n"
  for index, Portion { micromolar, microliters, percent } in portions {
    lines.add("target {index}: concentration {micromolar} uM, volume {microliters} uL, ")
    lines.add("tolerance {percent}%\n")
  }

  request = bench_with(lines)
  (kit, supply) = (Kit { pipettes: request.pipettes }, choices.from_stock(request).supply)
  var straight = 0
  for target in request.targets {
    standard =
      recipes.quick_standard(kit, request.tubes, supply, target, :any_that_fits) else return
    straight += standard.fill.recipe.dye_span().most
  }

  made = plan(request)
  expect is_all_met(made) and made.stock_drawn <= straight
}

test "the order of the tubes doesn't change what's made" (rack: Rack, wish: Wish) {
  request = bench_with("{rack.lines()}{wish.line(0)}")
  reversed = Request { ..request, tubes: request.tubes.reversed() }
  expect plan(request).steps.map(step => (step.recipe, step.tube.capacity, step.tube.dead_volume))
    == plan(reversed).steps.map(step => (step.recipe, step.tube.capacity, step.tube.dead_volume))
}

// Here a chain from the weaker target's intermediate looks like the stock's chain that the stronger
// one needs. Both `ChainClass.is_from_stock` and the last try in `choices.route_on` keep it from
// being lost.
test "one target's intermediate doesn't hide another's only route" {
  request = request_of("""
    stock: concentration 10 mM, error 2%
    pipette large: range 1000 uL, error 3%
    pipette small: range 50 uL, error 0.3% + 0.1 uL
    tube a: capacity 1500 uL, dead volume 10 uL
    tube b: capacity 200 uL, dead volume 60 uL
    tube c: capacity 2000 uL
    target weaker: concentration 1423.65198623 uM, volume 1 mL, tolerance 5.5%
    target stronger: concentration 1498.99578445 uM, volume 1 mL, tolerance 8.4%
    """)
  expect is_all_met(plan(Request { ..request, targets: [request.targets[1]] }))
  expect is_all_met(plan(request))
}

test "a suggested tolerance is looser, and is met" (wish: Wish) {
  var request = bench_with(wish.line(0))
  target = request.targets[0]
  if is_all_met(plan(request)) { return }
  :needs_tolerance(suggested) = obstacle(request, target) else return
  expect suggested > target.tolerance
  request.targets[0].tolerance = suggested
  expect is_all_met(plan(request))
}

test "equipment that spans every volume is planned for in good time" {
  request = request_of("""
    stock: concentration 3.3 mM
    pipette coarse: range 0.001 nL to 1000 L, step 1 L, error 0%
    pipette fine: range 1 nL to 1000 L, step 0.001 nL, error 5%
    tube vat: capacity 1000 L
    target a: concentration 0.001 fM, volume 1 mL, tolerance 0.0001%
    """)
  expect not is_all_met(plan(request))
}

// Returns the most strokes for any one liquid.
fn most_strokes(made: Plan) -> Int {
  made.steps
      .map(step => max(step.recipe.dye?.strokes else 0, step.recipe.diluent?.strokes else 0))
      .max()
    else 0
}

test "a larger pipette doesn't lose a standard that takes twelve strokes of a smaller one" {
  made = plan(
    example_with("{serological}\ntarget a: concentration 200 uM, volume 12 mL, tolerance 2.5%")
  )
  expect is_all_met(made) and most_strokes(made) == 12
}

test "a larger pipette doesn't displace the intermediate that a standard needs" {
  made =
    plan(example_with("{serological}\ntarget a: concentration 50 nM, volume 1 mL, tolerance 4%"))
  expect is_all_met(made) and most_strokes(made) <= 10
}

test "a larger pipette doesn't take four times the stock" {
  made =
    plan(example_with("{serological}\ntarget a: concentration 1 uM, volume 12 mL, tolerance 5%"))
  expect is_all_met(made) and made.stock_drawn <= ul("10.1")
}

// A pipette that's larger than the example's, and where it's listed among them.
data Larger { milliliters: LargerTop, percent: TightPercent, position: Position }
type LargerTop = Int where 2 <= it <= 25
type Position = Int where 0 <= it <= 3

// Large or tight standards, which a coarse pipette often can't make.
data Batch {
  digits: Digits,
  decade: BatchDecade,
  quarter_milliliters: Quarters,
  percent: TightPercent,
}

type BatchDecade = Int where 0 <= it <= 3
type Quarters = Int where 1 <= it <= 56

fn Batch.line(self) -> Text {
  (nanomolar, microliters) = (@digits * 10.pow(@decade), 250 * @quarter_milliliters)
  "target a: concentration {nanomolar} nM, volume {microliters} uL, tolerance {@percent}%"
}

fn example_with_larger(larger: Larger, batch: Batch) -> Request {
  var request = example_with("""
    pipette larger: range 1 mL to {larger.milliliters} mL, step 0.1 mL, error {larger.percent}%
    {batch.line()}
    """)
  request.pipettes.insert(larger.position, request.pipettes.remove(3))
  request
}

test "a larger pipette never loses a target, or doubles its stock" (larger: Larger, batch: Batch) {
  before = plan(example_with(batch.line()))
  if not is_all_met(before) { return }
  after = plan(example_with_larger(larger, batch))
  expect is_all_met(after)
  expect after.stock_drawn == 0 or after.stock_drawn < 2 * before.stock_drawn
}

test "the usual plan is given up only to halve the stock" (larger: Larger, batch: Batch) {
  request = example_with_larger(larger, batch)
  bench = Bench(Kit { pipettes: request.pipettes, limit: :usual }, request.tubes)
  usual = choices.route_alone(request, [bench], request.targets[0]) else return
  made = plan(request)
  expect 2 * made.stock_drawn <= usual.stock_drawn()
    or made.steps.map(step => step.recipe)
      == (usual.chain.intermediates + [usual.standard]).map(fill => fill.recipe)
}

// A portion of undiluted stock, from one stroke of the large pipette or twelve of the small one.
test "a long run has to save at least half of the stock" {
  (large, strokes) = each(("24", 12), ("23.999", 1))
  made = plan(request_of("""
    stock: concentration 10 mM
    pipette small: range 1 uL, error 0%
    pipette large: range {large} uL, error 0%
    tube well: capacity 30 uL
    target a: concentration 10 mM, volume 12 uL, tolerance 0%
    """))
  expect is_all_met(made) and most_strokes(made) == strokes
}

test "a long run can be used along with the largest pipette" {
  made = plan(request_of("""
    stock: concentration 10.3 mM
    pipette small: range 1 uL, error 0%
    pipette large: range 1 mL, error 0%
    tube vial: capacity 1.1 mL
    target a: concentration 300 uM, volume 1 mL, tolerance 1%
    """))
  expect is_all_met(made) and most_strokes(made) == 30
}

test "a long run from an intermediate can save all of a target's stock" {
  made = plan(request_of("""
    stock: concentration 1 M
    pipette small: range 1 uL, error 0%
    pipette large: range 1 mL, error 0%
    tube vial: capacity 1.1 mL
    tube flask: capacity 40 mL
    target a: concentration 1 uM, volume 1 mL, tolerance 1%
    target b: concentration 29 uM, volume 1 mL, tolerance 2%
    """))
  expect is_all_met(made) and made.stock_drawn == ul("1")
}

const small_and_tight = "target B: concentration 200 uM, volume 50 uL, tolerance 2%"

test "two targets of one concentration share an intermediate, whichever is listed first" {
  large = "target C: concentration 200 uM, volume 1000 uL, tolerance 2%"
  lines = each("{small_and_tight}\n{large}", "{large}\n{small_and_tight}")
  made = plan(example_with("pipette F50: range 50 uL, error 0.5%\n{lines}"))
  expect is_all_met(made) and made.stock_order(0)?.vials == 3
}

test "a weaker target is made from the intermediate that a stronger one needs" {
  weaker = "target C: concentration 100 uM, volume 5 mL, tolerance 10%"
  made = plan(example_with("{small_and_tight}\n{weaker}"))
  expect is_all_met(made) and made.stock_order(0)?.vials == 6
}

// Two steps with fixed pipettes, and how far from their result the target is, in percent.
data TwoSteps {
  pipettes: [Fixed; 3],
  count: Count,
  pours: [Pour; 4],
  stock_error: Slight,
  offset: Offset,
}

data Fixed { size: FixedSize, percent: Slight, microliters: Slight }
data Pour { pipette: Slight, strokes: Strokes }
type FixedSize = Int where 1 <= it <= 20  // in units of 5 µL
type Count = Int where 1 <= it <= 3
type Slight = Int where 0 <= it <= 2
type Strokes = Int where 1 <= it <= 10
type Offset = Int where -2 <= it <= 2

// The target is built from the steps, with just the tolerance and the tubes that they need.
test "fixed pipettes meet any target that one intermediate can" (steps: TwoSteps, rack: Rack) {
  set_time_limit(120s)
  var text = """
    stock: concentration 10 mM, error {steps.stock_error}%
    tube tiny: capacity 1 uL
    target a: concentration 1 mM, volume 1 uL, tolerance 1%
    {rack.lines()}
    """
  for name, Fixed { size, percent, microliters } in steps.pipettes[..steps.count] {
    text.add("pipette {name}: range {5 * size} uL, error {percent}% + 0.{microliters} uL\n")
  }

  var request = request_of(text)
  transfers = steps.pours.map(pour => {
    pipette = request.pipettes[pour.pipette % steps.count]
    fixtures.repeated(pipette, "{pipette.lowest / ul("1")}", pour.strokes)
  })

  first = Recipe { dye: transfers[0], diluent: transfers[1] }
  second = Recipe { dye: transfers[2], diluent: transfers[3] }
  dead_volume = first.least() - second.dye_span().most
  if dead_volume < 0 { return }

  strength = second.dilute(first.dilute(request.stock.strength()))
  concentration = strength.nominal * (100 + steps.offset) / 100
  tolerance = Int(strength.worst_miss(concentration) * hundred_percent / concentration) + 1
  request.targets[0] = Target {
    ..request.targets[0],
    concentration,
    volume: second.least(),
    tolerance,
  }

  request.tubes.push(Frozen.of(requests.Tube {
    name: "first",
    capacity: first.most(),
    dead_volume,
  }))

  request.tubes.push(Frozen.of(requests.Tube {
    name: "second",
    capacity: second.most(),
    dead_volume: 0,
  }))

  expect is_all_met(plan(request))
}
