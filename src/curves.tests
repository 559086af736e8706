import ./fixtures { Rack, bench_with, example_with, request_of, ul }
import ./planner { plan }

fn met(made: Plan) -> Set<Size> { Set.of(made.steps.filter_map(step => step.target)) }

test "ordinary curves take little stock, and no intermediates" {
  (parts, most) = each(
    ("100 uM, factor 2, points 8, volume 200 uL, tolerance 5%", "8"),
    ("50 uM, factor 3, points 6, volume 200 uL, tolerance 6%", "5"),
    ("20 uM, factor 10, points 4, volume 900 uL, tolerance 8%", "3"),
  )
  made = plan(example_with("series S: concentration {parts}"))
  expect met(made).size == made.request.targets.size
  expect made.stock_drawn <= ul(most) and made.steps.size == made.request.targets.size
}

const curve = "series S: concentration 100 uM, factor 2, points 8, volume 200 uL, tolerance 5%"

test "a check sample doesn't keep the large intermediate that the points would have needed" {
  check = "target check: concentration 3 uM, volume 200 uL, tolerance 8%"
  made = plan(example_with("{curve}\n{check}"))
  expect met(made).size == 9
  expect made.stock_drawn
    <= plan(example_with(curve)).stock_drawn + plan(example_with(check)).stock_drawn
}

test "a series shares an intermediate whose dye hasn't been in a standard" {
  check = "target check: concentration 50 nM, volume 200 uL, tolerance 6%"
  weak = "series S: concentration 1 uM, factor 2, points 4, volume 200 uL, tolerance 8%"
  made = plan(example_with("{weak}\n{check}"))
  expect met(made).size == 5 and made.stock_drawn <= plan(example_with(check)).stock_drawn
}

test "a series saves stock even beside a target that takes far more" {
  large = "target large: concentration 5 mM, volume 10 mL, tolerance 5%"
  expect plan(example_with("{curve}\n{large}")).stock_drawn
    <= plan(example_with(large)).stock_drawn + ul("8")
}

test "a blank doesn't keep an intermediate that's no longer needed" {
  blank = "target blank: concentration 0 uM, volume 200 uL, tolerance 0%"
  spaced = "series L: concentration 80 uM, spacing 20 uM, points 5, volume 200 uL, tolerance 5%"
  made = plan(example_with("{spaced}\n{curve}\n{blank}"))
  expect met(made).size == 14 and has_no_idle_tube(made)
}

fn has_no_idle_tube(made: Plan) -> Bool {
  sources = made.steps.filter(step => step.recipe.dye is not none).map(step => step.source)
  made.steps.size.all_below(at => made.steps[at].target is not none or sources.has(:step(at)))
}

// A line with one point is a target line.
data Line {
  digits: Digits,
  decade: Decade,
  factor: Factor,
  points: Points,
  microliters: Microliters,
  percent: Percent,
}

type Digits = Int where 1 <= it <= 120
type Decade = Int where 1 <= it <= 5
type Factor = Int where 2 <= it <= 12
type Points = Int where 1 <= it <= 4
type Microliters = Int where 1 <= it <= 1600
type Percent = Int where 0 <= it <= 30
type Lines = List<Line> where 1 <= it.size <= 3

fn Line.text(self, name: Int) -> Text {
  parts =
    "concentration {@digits * 10.pow(@decade)} nM, volume {@microliters} uL, tolerance {@percent}%"
  if @points == 1 { return "target {name}: {parts}\n" }
  "series {name}-: {parts}, factor {@factor}, points {@points}\n"
}

test "series never cost a target or any stock, and make no tube for nothing" (
  rack: Rack,
  lines: Lines,
) {
  set_time_limit(120s)
  var text = rack.lines()
  for name, line in lines { text.add(line.text(name)) }
  request = bench_with(text)
  (made, typed) = (plan(request), plan(request.as_target_lines()))
  expect met(made).has_all(met(typed))
  expect met(made) != met(typed) or made.stock_drawn <= typed.stock_drawn
  expect has_no_idle_tube(made)
}

// There are few values, so that target lines often tie with each other or with a point.
data TyingLine { halvings: Halvings, strokes: Strokes }
type Halvings = Int where 1 <= it <= 4
type Strokes = Int where 1 <= it <= 4
type Between = List<(TyingLine, Points)> where it.size <= 2

fn TyingLine.text(self, name: Int, points: Points = 1) -> Text {
  digits = 96 / 2.pow(@halvings)
  Line { digits, decade: 5, factor: 2, points, microliters: 400 * @strokes, percent: 1 }.text(name)
}

test "swapping two target lines never changes the stock that's drawn" (
  one: TyingLine,
  other: TyingLine,
  between: Between,
) {
  var rest = """
    stock: concentration 9.6 mM
    pipette F: range 400 uL, error 0%
    tube T: capacity 1600 uL

    """
  for at, (line, points) in between { rest.add(line.text(at + 2, points)) }
  expect plan(request_of("{one.text(0)}{rest}{other.text(1)}")).stock_drawn
    == plan(request_of("{other.text(1)}{rest}{one.text(0)}")).stock_drawn
}
