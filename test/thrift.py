#!/usr/bin/env python3
"""Looks for stock that made-up labs' sheets needn't have drawn, by trying every other step."""
import random
import sys
from bisect import bisect_left
from fractions import Fraction as F
from math import ceil

sys.dont_write_bytecode = True
from labs import add_series, make_lab, ordinary_lab, series_of
from program import ask, time_limit
from sheets import follow_steps

# This search is in floats, so a step counts only if it works with this much to spare.
MARGIN = 1 + 1e-6


def crowded_lab(rng):
    """Its targets are close together and often tie, so that one's intermediate may suit another."""
    stock, pipettes, tubes, _ = rng.choice([make_lab, ordinary_lab])(rng)
    strongest = F(stock[0]) / rng.choice([2, 10, 50, 50, 500])
    divisors, tolerances = rng.sample([1, 2, 4, 5, 10, 40], 3), rng.sample(["2", "3", "5", "10"], 2)
    targets, series = {}, []
    for name in rng.sample("ABCDEFG", rng.randint(2, 7)):
        concentration = strongest / rng.choice(divisors)
        volume, tolerance = rng.choice(["20", "50", "130", "1000", "5000"]), rng.choice(tolerances)
        if rng.random() < 0.2:
            series.append(add_series(targets, name, concentration, rng.randint(2, 6), volume, tolerance, rng.choice(["2", "10"])))
        else:
            targets[name] = rng.choice([(concentration, volume, tolerance)] * 20 + list(targets.values()))
    return (stock, pipettes, tubes, targets), series


def lab_with_check_sample(rng):
    """Its large points need intermediates as target lines, which their series may do without."""
    stock, pipettes, tubes, _ = ordinary_lab(rng)
    pick, targets = rng.choice, {}
    strongest = F(pick([50, 100, 200]))
    series = [add_series(targets, "S", strongest / pick([20, 100]), rng.randint(2, 4), "1000", pick("45"), "2"),
              add_series(targets, "T", strongest, rng.randint(6, 8), "5000", "8", pick("345"))]
    targets["Q"] = (strongest * pick([5, 30, 50, 75, 90]) / 100, pick(["20", "50", "130"]), pick("58"))
    return (stock, pipettes, tubes, targets), series


def bench_for(lab, series=()):
    done = ask(*lab, series)[2]
    assert done.returncode in (0, 1), (lab, series, done.stderr)
    return follow_steps(done.stdout, *lab[:3])


def ordinary_transfers(pipettes, tubes):
    """Returns the least and the most of every transfer within the usual limit of strokes, in order."""
    largest = max(F(pipette[1]) for pipette in pipettes.values())
    room = max(F(capacity) for capacity, _ in tubes.values())
    spans = [(0, 0)]
    for pipette in pipettes.values():
        lowest, highest, step, percent, fixed = map(F, pipette)
        top = highest - (highest - lowest) % step
        for strokes in range(1, 1 + (ceil(room / top) if highest == largest else 10)):
            # Any lower setting would take fewer strokes.
            first = max(((strokes - 1) * top / strokes - lowest) // step + 1, 0)
            for clicks in range(first, (top - lowest) // step + 1):
                setting = float(lowest) + clicks * float(step)
                off = setting * float(percent) / 100 + float(fixed)
                spans.append((strokes * (setting - off), strokes * (setting + off)))
    return sorted(spans)


def can_make(source, need, transfers, tubes):
    """Whether one step from what's left of the source gives that much, within that range."""
    low, high, volume = map(float, need)
    weakest, strongest, left = float(source.low) / MARGIN, float(source.high) * MARGIN, float(source.left) / MARGIN
    if weakest < low:
        return False
    for capacity, dead in tubes.values():
        needed, room = (volume + float(dead)) * MARGIN, float(capacity) / MARGIN
        for least, most in transfers[1:bisect_left(transfers, (min(left, room),))]:
            least_diluent = max(needed - least, most * (strongest / high - 1))
            most_diluent = min(room - most, least * (weakest / low - 1))
            if most <= left and least_diluent <= most_diluent:
                near = transfers[bisect_left(transfers, (least_diluent,)):bisect_left(transfers, (most_diluent,))]
                if any(diluent[1] <= most_diluent for diluent in near):
                    return True
    return False


def made_from(bench, name):
    return [other for other, contents in bench.items() if contents.source == name]


def need_of(bench, name, targets):
    """Returns the range and the volume that a tube needs, for its own target and all that's made from it."""
    low, high, volume = 0, float("inf"), 0
    if name.startswith("standard"):
        wanted, volume, tolerance = map(F, targets[name.removeprefix("standard ")])
        low, high = wanted * (1 - tolerance / 100), wanted * (1 + tolerance / 100)
    for child in made_from(bench, name):
        child_low, child_high, _ = need_of(bench, child, targets)
        low = max(low, child_low * bench[name].low / bench[child].low)
        high = min(high, child_high * bench[name].high / bench[child].high)
        volume += bench[child].taken
    return low, high, volume


def own_stock(bench, target):
    """Returns the stock that's drawn for just this target's standard, and the tubes that it goes through."""
    own = [f"standard {target}"]
    if own[0] not in bench:
        return 0, []
    while (source := bench[own[-1]].source or "").startswith("intermediate") and len(made_from(bench, source)) == 1:
        own.append(source)
    return bench[own[-1]].taken if source == "stock" else 0, own


def may_give(bench, name, target, series):
    while name.startswith("intermediate"):
        name = bench[name].source
    curve = series_of(target, series)
    return name == "stock" or curve and name.removeprefix("standard ") in curve.points[:curve.points.index(target)]


def check_spares(bench, lab, series):
    """Returns how many pairs of a standard and an intermediate it tried."""
    _, pipettes, tubes, targets = lab
    pairs = [(target, name) for target in targets for drawn, own in [own_stock(bench, target)] if drawn
             for name in bench if name.startswith("intermediate") and name not in own and may_give(bench, name, target, series)]
    transfers = pairs and ordinary_transfers(pipettes, tubes)
    for target, name in pairs:
        need = need_of(bench, f"standard {target}", targets)
        assert not can_make(bench[name], need, transfers, tubes), f"{target} could be made from {name}"
    return len(pairs)


def check_order_of_lines(rng, bench, lab, series):
    *equipment, targets = lab
    lines = [name for name in targets if not series_of(name, series)]
    moved = dict(zip(lines, rng.sample(lines, len(lines))))
    order = [moved.get(name, name) for name in targets]
    if order == list(targets):
        return
    shuffled = bench_for((*equipment, {name: targets[name] for name in order}), series)
    assert shuffled["stock"].left == bench["stock"].left, f"the stock changes in the order {order}"


def check_alone(bench, lab, series):
    """Returns how many target lines it compared with their plans by themselves."""
    *equipment, targets = lab
    takers = {name: drawn for name in targets if not series_of(name, series) and (drawn := own_stock(bench, name)[0])}
    for name, drawn in takers.items():
        alone, own = own_stock(bench_for((*equipment, {name: targets[name]})), name)
        assert drawn <= alone or not own, f"{name} takes {float(drawn)} µL, and by itself {float(alone)} µL"
    return len(takers)


def check(rng, lab, series):
    bench = bench_for(lab, series)
    try:
        check_order_of_lines(rng, bench, lab, series)
        return check_spares(bench, lab, series), check_alone(bench, lab, series)
    except Exception:
        _, request, done = ask(*lab, series)
        print(request, done.stdout, sep="\n\n")
        raise


def near_misses(rng):
    """Hundreds of its standards can almost be made from each of dozens of intermediates."""
    stock, pipettes, tubes, _ = ordinary_lab(rng)
    del pipettes["serological"]
    targets = {f"B{n}": (200, "1000", "2") for n in range(300)}
    targets |= {f"C{n}": (rng.randint(60, 150), "50", rng.choice(["2.3", "2.4", "10"])) for n in range(300)}
    return stock, pipettes, tubes, targets


if __name__ == "__main__":
    rng = random.Random(1)
    counts = [check(rng, *crowded_lab(rng)) for _ in range(160)]
    samples = random.Random(2)
    counts += [check(rng, *lab_with_check_sample(samples)) for _ in range(30)]
    pairs, takers = map(sum, zip(*counts))
    print(f"190 labs: {takers} target lines took stock, and {pairs} times a standard did so beside an intermediate")
    # Labs with no intermediates would keep every rule.
    assert pairs >= 100 and takers >= 100

    # The limit allows for a slow machine.
    with time_limit(15, "looking for spare liquid"):
        bench_for(near_misses(rng))
