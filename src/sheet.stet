// Writes a plan as a sheet to take to the bench.

import unicode
import ./mixing { Strength }
import ./obstacles
import ./pipettes { Transfer }
import ./plans { Order, Plan, Source }
import ./requests { Target }
import ./units { Volume, hundred_percent, rounded, share_text, volume_text }

pub fn write(plan: Plan, on_hand: Volume) -> Text {
  [
    stock_section(plan, on_hand),
    tree_section(plan),
    steps_section(plan),
    targets_section(plan),
    unmet_section(plan),
  ]
    .filter(section => not section.is_empty())
    .join("\n")
}

fn stock_section(plan: Plan, on_hand: Volume) -> Text {
  stock = plan.request.stock
  name = if stock.name.is_empty() { "" } else { "{stock.name}, " }
  error = if stock.error == 0 { "taken as exact" } else { "±{share_text(stock.error)}" }
  heading = "STOCK\n{name}{stock.unit.show(stock.concentration)} ({error})\n"
  "{heading}{order_lines(plan, on_hand)}"
}

fn order_lines(plan: Plan, on_hand: Volume) -> Text {
  if plan.stock_drawn == 0 { return "None is needed.\n" }
  order = plan.stock_order(on_hand)
  var lines = "", vials_used = order?.vials else 0
  dead_volume = plan.request.stock.dead_volume
  if on_hand > dead_volume {
    lines.add("On hand: {volume_text(on_hand)}. Use it first.\n")
    vials_used += 1
  } else if on_hand > 0 {
    lines.add("On hand: {volume_text(on_hand)}. That's all dead volume.\n")
  }

  var draw = "The steps draw at most {volume_text(plan.stock_drawn)}"
  if dead_volume > 0 {
    place = if vials_used == 1 { "" } else { " in each vial" }
    draw.add(", and {volume_text(dead_volume)}{place} is dead volume")
  }

  lines.add("Order {order_text(order)}. {draw}.\n")
  if vials_used > 1 {
    lines.add("When a vial has too little for a stroke, pipette what's left into the next.\n")
  }

  lines
}

fn order_text(order: Order?) -> Text {
  Order { vials, vial_size } = order else return "nothing"
  total = volume_text(vials * vial_size)
  if vials == 1 { total } else { "{total} ({vials} vials of {volume_text(vial_size)})" }
}

// Returns each step's label, as in "intermediate 2" or "standard A".
fn tube_labels(plan: Plan) -> List<Text> {
  var labels: List<Text> = List.filled(plan.steps.size, ""), intermediate_count = 0
  for at in bench_order(plan) {
    if plan.steps[at].target is some(index) {
      labels[at] = "standard {plan.request.targets[index].name}"
    } else {
      intermediate_count += 1
      labels[at] = "intermediate {intermediate_count}"
    }
  }

  labels
}

// Returns the first target whose standard needs each step's tube, or is that tube.
fn first_needs(plan: Plan) -> List<Int> {
  claim result.size == plan.steps.size and every need in result { need >= 0 }
  claim every at, step in plan.steps {
    if step.source is :step(from) { result[from] <= result[at] }
  }

  var needs: List<Int> = plan.steps.map(step => step.target else plan.request.targets.size)
  for at, step in reverse plan.steps {
    if step.source is :step(from) { needs[from] = min(needs[from], needs[at]) }
  }

  needs
}

// Returns the steps' positions, with the intermediates first and then the standards in the
// request's order. An intermediate whose dye has been in a standard waits until it's needed.
fn bench_order(plan: Plan) -> List<Int> {
  claim is_permutation(result, range_list(0, plan.steps.size))
  claim every position, at in result {
    every other, from in result {
      if plan.steps[at].source is :step(source) and source == from { other < position }
    }
  }

  needs = first_needs(plan)
  List
    .filled_by(plan.steps.size, at => at)
    .sorted_by(at => if plan.last_standards[at] is none { -1 } else { needs[at] })
}

// Shows where each tube's dye comes from, unless it all comes straight from the stock.
fn tree_section(plan: Plan) -> Text {
  if plan.steps.all(step => step.source is :stock) { return "" }
  var children = Map<Source, List<Int>>()
  for at in bench_order(plan) {
    step = plan.steps[at]
    if step.recipe.dye is not none { children.get_or_insert(step.source, []).push(at) }
  }

  var captions = tube_labels(plan)
  for at, step in plan.steps {
    if step.target is not none { continue }
    unit = plan.request.stock.unit.measure.unit_for(plan.strengths[at].nominal)
    (low, high) = widened(plan.strengths[at], shown_digits)
    captions[at].add(": {unit.show(low)} to {unit.show(high)}")
  }

  "TREE\nstock\n{subtree_text(children, captions, :stock, "")}"
}

// A series is short, and so is a chain of intermediates, so the recursion is shallow.
fn subtree_text(
  children: Map<Source, List<Int>>,
  captions: [Text],
  parent: Source,
  indent: Str,
) -> Text {
  siblings = children.get(parent) else return ""
  var text = ""
  for position, at in siblings {
    (fork, rail) = if position == siblings.size - 1 { ("└─ ", "   ") } else { ("├─ ", "│  ") }
    text.add("{indent}{fork}{captions[at]}\n")
    text.add(subtree_text(children, captions, :step(at), "{indent}{rail}"))
  }

  text
}

fn steps_section(plan: Plan) -> Text {
  if plan.steps.is_empty() { return "" }
  labels = tube_labels(plan)
  var text = "STEPS\nAdd the diluent first. Mix each tube well before going on.\n"
  for number, at in bench_order(plan) {
    step = plan.steps[at]
    source = if step.source is :step(from) { labels[from][..] } else { "stock" }
    text.add("{number + 1}. Make {labels[at]} in a new tube ({step.tube.name})\n")
    if step.recipe.diluent is some(diluent) { text.add(transfer_line(diluent, "diluent")) }
    if step.recipe.dye is some(dye) { text.add(transfer_line(dye, source)) }
  }

  text
}

fn transfer_line(transfer: Transfer, liquid: Str) -> Text {
  repeats = if transfer.strokes == 1 { "" } else { ", {transfer.strokes} times" }
  setting = "{transfer.pipette.name} set to {volume_text(transfer.setting)}{repeats}"
  "   Add {volume_text(transfer.volume())} of {liquid}: {setting}\n"
}

const shown_digits = 4

// Rounds outward, so that the range is still guaranteed.
fn widened(strength: Strength, digits: Int) -> (i128, i128) {
  claim result.0 <= strength.low and result.1 >= strength.high

  (rounded(strength.low, digits, :down), rounded(strength.high, digits, :up))
}

// Uses more digits if rounding would make a met target's range seem to be out of tolerance.
fn shown_range(strength: Strength, target: Target) -> (i128, i128) {
  claim result.0 <= strength.low and result.1 >= strength.high
  claim result.0 * hundred_percent >= target.concentration * (hundred_percent - target.tolerance)
  claim result.1 * hundred_percent <= target.concentration * (hundred_percent + target.tolerance)

  (weakest, strongest) = target.allowed_range()
  var digits = shown_digits
  loop {
    (low, high) = widened(strength, digits)
    if weakest <= low and high <= strongest { return (low, high) }
    digits += 1
  }
}

fn standard_range_text(strength: Strength, target: Target) -> Text {
  (low, high) = shown_range(strength, target)
  "{target.unit.show(low)} to {target.unit.show(high)}"
}

// Rounds a standard's usable volume down, but never so that it seems less than was asked for.
fn shown_volume(plan: Plan, at: Size, target: Target) -> i128 {
  spec step = plan.steps[at]
  proved require at < plan.steps.size
    and step.target is some(index)
    and plan.request.targets[index] == target
  spec drawn = plans.most_drawn(plan.steps, :step(at))
  claim target.volume <= result <= step.recipe.least() - step.tube.dead_volume - drawn

  max(rounded(plan.usable(at), shown_digits, :down), target.volume)
}

fn targets_section(plan: Plan) -> Text {
  var rows: List<List<Text>> = [
    ["Target", "Wanted", "Nominal", "Guaranteed range", "Usable volume", "Status"],
  ]
  for index, target in plan.request.targets {
    wanted = "{target.unit.show(target.concentration)} ±{share_text(target.tolerance)}"
    rows.push(
      if plan.standard_for(index) is some(at) {
        strength = plan.strengths[at]
        nominal = target.unit.show(rounded(strength.nominal, shown_digits, :half_up))
        volume = "at least {volume_text(shown_volume(plan, at, target))}"
        [target.name, wanted, nominal, standard_range_text(strength, target), volume, "met"]
      } else {
        [target.name, wanted, "-", "-", "-", "NOT MET"]
      }
    )
  }

  "TARGETS\n{unicode.format_table(rows, [])}"
}

fn unmet_section(plan: Plan) -> Text {
  var lines = ""
  for index, target in plan.request.targets {
    if plan.standard_for(index) is not none { continue }
    reason = match obstacles.obstacle(plan.request, target) {
      :stronger_than_stock => "it's stronger than the stock"
      :no_tube_holds_it => "no tube holds {volume_text(target.volume)} on top of its dead volume"
      :needs_tolerance(share) =>
        "no plan was found for this tolerance, but {share_text(share)} can be met"
      :no_recipe_found => "no way was found to make this volume with these pipettes and tubes"
    }

    lines.add("{target.name}: {reason}.\n")
  }

  if lines.is_empty() { return "" }
  "NOT MET\nThese have no steps, and the order doesn't include them.\n{lines}"
}
