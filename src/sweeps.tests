import ./fixtures { Rack, bench_with, every_recipe, request_of, ul }
import ./plans { Plan, Step }

// Searches for the first target, with the stock standing for a source that has `spare` to give.
fn swept(request: requests.Request, spare: Int?) -> Fill? {
  (kit, target) = (Kit { pipettes: request.pipettes, limit: :strict }, request.targets[0])
  supply = Supply { strength: request.stock.strength(), spare }
  swept_standard(kit, request.tubes, supply, target, Goal.of(target))?.fill
}

test "a standard is made on the weak side only if there's too little dye for the middle" {
  request = bench_with("target a: concentration 100 uM, volume 500 uL, tolerance 10%")
  (spare, dye) = each(("1000", "5.18"), ("4.9", "4.8"))
  expect swept(request, ul(spare))?.recipe.dye_volume() == ul(dye)
  expect swept(request, ul("4.8")) is none
}

test "more than twice what's needed isn't made just to save strokes" {
  request = request_of("""
    stock: concentration 1 mM
    pipette small: range 40 uL, error 0%
    pipette large: range 210 uL, error 0%
    tube T: capacity 200 uL, dead volume 100 uL
    tube narrow: capacity 110 uL
    tube U: capacity 210 uL, dead volume 100 uL
    target a: concentration 1 mM, volume 100 uL, tolerance 1%
    """)
  expect swept(request, none)?.recipe.volume() == ul("200")
}

test "a pipette with countless settings is swept in good time" {
  request = request_of("""
    stock: concentration 3.3 mM
    pipette fine: range 1 nL to 1000 L, step 0.001 nL, error 1%
    tube vat: capacity 1000 L
    target a: concentration 1 mM, volume 500 L, tolerance 1%
    """)
  expect swept(request, none) is none
}

// A pipette with few settings. Its volumes are in tens of microliters.
data CoarsePipette { lowest: Tens, step: Tens, clicks: Few, percent: Few, microliters: Few }
type Tens = Int where 1 <= it <= 30
type Few = Int where 0 <= it <= 3
type CoarseKit = List<CoarsePipette> where 1 <= it.size <= 2

fn CoarsePipette.line(self, name: Int) -> Text {
  range = "{10 * @lowest} uL to {10 * (@lowest + @clicks * @step) + 5} uL, step {10 * @step} uL"
  "pipette {name}: range {range}, error {@percent}% + {@microliters} uL\n"
}

// A target, and the source that it's to be made from.
data Task { millimolar: Tens, volume: Tens, tolerance: Few, stock_error: Few, spare: Tens }

test "a recipe is found whenever the plan would accept any" (
  kit: CoarseKit,
  rack: Rack,
  task: Task,
) {
  var text = """
    stock: concentration 30 mM, error {task.stock_error}%
    tube T: capacity 1 mL, dead volume 50 uL
    target a: concentration {task.millimolar} mM, volume {30 * task.volume} uL, tolerance {5 * task.tolerance}%
    {rack.lines()}
    """
  for name, pipette in kit { text.add(pipette.line(name)) }
  request = request_of(text)
  (plan, spare) = (Plan(request), task.spare * ul("50"))
  accepted = every_recipe(request.pipettes)
    .filter(recipe => recipe.dye_span().most <= spare)
    .flat_map(recipe => request.tubes.map(tube => Fill { recipe, tube }))
    .filter(
      fill => plan.refusal(Step { source: :stock, recipe: fill.recipe, tube: fill.tube, target: 0 })
        is none
    )

  match swept(request, spare) {
    some(fill) => expect accepted.has(fill)
    none => expect accepted == []
  }
}
