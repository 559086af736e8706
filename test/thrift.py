#!/usr/bin/env python3
"""Looks for stock that made-up labs' sheets needn't have drawn, by trying every other step."""
import random
import sys
from bisect import bisect_left
from dataclasses import replace
from fractions import Fraction as F
from math import ceil

sys.dont_write_bytecode = True
from labs import Target, example_lab, ordinary_targets, random_lab, serological_lab
from program import ask, time_limit
from sheets import follow_steps

# This search is in floats, so a step counts only if it works with this much to spare.
MARGIN = 1 + 1e-6


def skip_ahead(rng):
    """Passes over the random numbers that a set of ordinary targets takes.

    That keeps this script's labs the ones that its thresholds were set for, and that have shown bugs.
    """
    ordinary_targets(rng)


def crowded_lab(rng):
    """Its targets are close together and often tie, so that one's intermediate may suit another."""
    if rng.choice(["random", "serological"]) == "random":
        lab = random_lab(rng).with_target_lines({})
    else:
        skip_ahead(rng)
        lab = serological_lab()

    strongest = lab.stock.concentration / rng.choice([2, 10, 50, 50, 500])
    divisors, tolerances = rng.sample([1, 2, 4, 5, 10, 40], 3), rng.sample(["2", "3", "5", "10"], 2)
    for name in rng.sample("ABCDEFG", rng.randint(2, 7)):
        target = Target(strongest / rng.choice(divisors), volume=rng.choice(["20", "50", "130", "1000", "5000"]),
                        tolerance=rng.choice(tolerances))
        if rng.random() < 0.2:
            lab.add_series(name, target, count=rng.randint(2, 6), factor=rng.choice(["2", "10"]))
        else:
            lab.targets[name] = rng.choice([target] * 20 + list(lab.targets.values()))
    return lab


def lab_with_check_sample(rng):
    """Its large points need intermediates as target lines, which their series may do without."""
    skip_ahead(rng)
    lab, pick = serological_lab(), rng.choice
    strongest = F(pick([50, 100, 200]))
    weak, count = strongest / pick([20, 100]), rng.randint(2, 4)
    lab.add_series("S", Target(weak, volume="1000", tolerance=pick("45")), count, factor="2")
    lab.add_series("T", Target(strongest, volume="5000", tolerance="8"), count=rng.randint(6, 8), factor=pick("345"))
    lab.targets["Q"] = Target(strongest * pick([5, 30, 50, 75, 90]) / 100, volume=pick(["20", "50", "130"]),
                              tolerance=pick("58"))
    return lab


def near_misses(rng):
    """Hundreds of its standards can almost be made from each of dozens of intermediates."""
    skip_ahead(rng)
    targets = {f"B{n}": Target(200, volume="1000", tolerance="2") for n in range(300)}
    targets |= {f"C{n}": Target(rng.randint(60, 150), volume="50", tolerance=rng.choice(["2.3", "2.4", "10"]))
                for n in range(300)}
    return example_lab().with_target_lines(targets)


def bench_of(answer, lab):
    assert answer.exit_code in (0, 1), (lab, answer.errors)
    return follow_steps(answer.sheet, lab)


def bench_for(lab):
    return bench_of(ask(lab), lab)


def ordinary_transfers(lab):
    """Returns the least and the most of every transfer within the usual limit of strokes, in order."""
    room = max(tube.capacity for tube in lab.tubes.values())
    spans = [(0, 0)]
    for pipette in lab.pipettes.values():
        lowest, step, top = pipette.lowest, pipette.step, pipette.top_setting
        for strokes in range(1, 1 + (ceil(room / top) if lab.is_largest(pipette) else 10)):
            # Any lower setting would take fewer strokes.
            first = max(((strokes - 1) * top / strokes - lowest) // step + 1, 0)
            for clicks in range(first, (top - lowest) // step + 1):
                setting = float(lowest) + clicks * float(step)
                off = setting * float(pipette.relative_error) / 100 + float(pipette.fixed_error)
                spans.append((strokes * (setting - off), strokes * (setting + off)))
    return sorted(spans)


def can_make(source, need, transfers, tubes):
    """Whether one step from what's left of the source gives that much, within that range."""
    low, high, volume = map(float, need)
    weakest, strongest, left = float(source.low) / MARGIN, float(source.high) * MARGIN, float(source.left) / MARGIN
    if weakest < low:
        return False
    for tube in tubes.values():
        needed, room = (volume + float(tube.dead_volume)) * MARGIN, float(tube.capacity) / MARGIN
        for least, most in transfers[1:bisect_left(transfers, (min(left, room),))]:
            least_diluent = max(needed - least, most * (strongest / high - 1))
            most_diluent = min(room - most, least * (weakest / low - 1))
            if most <= left and least_diluent <= most_diluent:
                near = transfers[bisect_left(transfers, (least_diluent,)):bisect_left(transfers, (most_diluent,))]
                if any(most_added <= most_diluent for _, most_added in near):
                    return True
    return False


def made_from(bench, name):
    return [other for other, contents in bench.items() if contents.source == name]


def need_of(bench, name, targets):
    """Returns the range and the volume that a tube needs, for its own target and all that's made from it."""
    low, high, volume = 0, float("inf"), 0
    if name.startswith("standard"):
        target = targets[name.removeprefix("standard ")]
        margin = target.concentration * target.tolerance / 100
        low, high, volume = target.concentration - margin, target.concentration + margin, target.volume
    for child in made_from(bench, name):
        child_low, child_high, _ = need_of(bench, child, targets)
        low = max(low, child_low * bench[name].low / bench[child].low)
        high = min(high, child_high * bench[name].high / bench[child].high)
        volume += bench[child].taken
    return low, high, volume


def own_tubes(bench, target):
    """Returns a target's standard, and then each intermediate before it that leads to nothing else."""
    own = [f"standard {target}"]
    if own[0] not in bench:
        return []
    while (source := bench[own[-1]].source or "").startswith("intermediate") and len(made_from(bench, source)) == 1:
        own.append(source)
    return own


def own_stock(bench, target):
    """Returns the stock that's drawn for just this target's standard."""
    return sum(bench[name].taken for name in own_tubes(bench, target) if bench[name].source == "stock")


def may_give(bench, name, target, lab):
    while name.startswith("intermediate"):
        name = bench[name].source
    series = lab.series_of(target)
    return name == "stock" or series and name.removeprefix("standard ") in series.points_before(target)


def check_spares(bench, lab):
    """Returns how many pairs of a standard and an intermediate it tried."""
    intermediates = [name for name in bench if name.startswith("intermediate")]
    pairs = [(target, name) for target in lab.targets if own_stock(bench, target)
             for name in intermediates if name not in own_tubes(bench, target) and may_give(bench, name, target, lab)]
    transfers = pairs and ordinary_transfers(lab)
    for target, name in pairs:
        need = need_of(bench, f"standard {target}", lab.targets)
        assert not can_make(bench[name], need, transfers, lab.tubes), f"{target} could be made from {name}"
    return len(pairs)


def target_lines(lab):
    return [name for name in lab.targets if not lab.series_of(name)]


def check_order_of_lines(rng, bench, lab):
    lines = target_lines(lab)
    moved = dict(zip(lines, rng.sample(lines, len(lines))))
    order = [moved.get(name, name) for name in lab.targets]
    if order == list(lab.targets):
        return
    shuffled = bench_for(replace(lab, targets={name: lab.targets[name] for name in order}))
    assert shuffled["stock"].left == bench["stock"].left, f"the stock changes in the order {order}"


def check_alone(bench, lab):
    """Returns how many target lines it compared with their plans by themselves."""
    takers = [name for name in target_lines(lab) if own_stock(bench, name)]
    for name in takers:
        by_itself = bench_for(lab.with_target_lines({name: lab.targets[name]}))
        drawn, alone = own_stock(bench, name), own_stock(by_itself, name)
        is_met_alone = f"standard {name}" in by_itself
        assert drawn <= alone or not is_met_alone, f"{name} takes {float(drawn)} µL, and by itself {float(alone)} µL"
    return len(takers)


def check(rng, lab):
    answer = ask(lab)
    with answer.shown_on_failure():
        bench = bench_of(answer, lab)
        check_order_of_lines(rng, bench, lab)
        return check_spares(bench, lab), check_alone(bench, lab)


if __name__ == "__main__":
    rng = random.Random(1)
    counts = [check(rng, crowded_lab(rng)) for _ in range(160)]
    samples = random.Random(2)
    counts += [check(rng, lab_with_check_sample(samples)) for _ in range(30)]
    pairs, takers = map(sum, zip(*counts))
    print(f"190 labs: {takers} target lines took stock, and {pairs} times a standard did so beside an intermediate")
    # Labs with no intermediates would keep every rule.
    assert pairs >= 100 and takers >= 100

    # The limit allows for a slow machine.
    with time_limit(15, "looking for spare liquid"):
        bench_for(near_misses(rng))
