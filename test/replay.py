#!/usr/bin/env python3
"""Follows the built program's printed sheets in exact fractions, for many made-up labs.

It shares nothing with the program, so it also covers reading the request and writing the sheet.
"""
import os
import random
import re
import subprocess
from dataclasses import make_dataclass
from decimal import Decimal
from fractions import Fraction as F
from itertools import product

# A lab's volumes are in µL, and its concentrations in µM, mg/L or 0.001x. Its request says the same
# in any units of the same kind.
PREFIXES = {prefix: F(1, 1000**n) for n, prefix in enumerate(["", "m", "µ", "n", "p", "f"])}
VOLUMES = {f"{prefix}L": PREFIXES[prefix] * 10**6 for prefix in ["", "m", "µ", "n"]}
MOLAR = {f"{prefix}M": size * 10**6 for prefix, size in PREFIXES.items()}
MASS = {f"{grams}g/{liters}L": PREFIXES[grams] / PREFIXES[liters] * 1000
        for liters, choices in [("", ["", "m", "µ", "n"]), ("m", "mµnp"), ("µ", "µn")] for grams in choices}
FOLD = {"x": F(1000)}
PERCENT = {"%": 1}

# Lowest, highest and step. Some are coarse, fixed, or have steps that don't divide the range.
PIPETTES = [("0.2", "2", "0.002"), ("0.5", "10", "0.2"), ("2", "20", "0.02"), ("20", "200", "1"),
            ("50", "50", "50"), ("100", "1000", "2"), ("1000", "1000", "1"), ("500", "5000", "70")]


def quantity(text, units=VOLUMES):
    number, unit = re.fullmatch(r"([\d.]+) ?(\D+)", text).groups()
    return F(number) * units[unit]


def spell(rng, amount, units):
    unit = rng.choice(list(units))
    number = F(amount) / units[unit]
    typed = rng.choice([unit, unit.replace("µ", "u"), unit.replace("L", "l")])
    return f"{Decimal(number.numerator) / number.denominator:f}{rng.choice(['', ' '])}{typed}"


def make_lab(rng):
    pick = rng.choice
    stock = (pick(["10000", "2500", "73.3"]), pick(["0", "0.5", "2"]), pick(["0", "5"]), pick(["1", "25"]))
    if F(stock[2]) >= F(stock[3]):  # Such a vial would be refused, so this stock isn't sold by the vial.
        stock = (*stock[:3], None)
    pipettes = {f"P{n}": (*settings, pick(["0", "0.3", "1", "3"]), pick(["0", "0.01", "0.1"]))
                for n, settings in enumerate(rng.sample(PIPETTES, rng.randint(1, 4)))}
    tubes = {f"T{size}": (size, pick(["0", "10", "60"]))
             for size in rng.sample(["200", "1500", "2000", "15000"], rng.randint(1, 3))}
    decades = pick([1, 3, 7])
    targets = {f"S{n}": (pick(["0", stock[0]] + [f"{float(stock[0]) / 10**rng.uniform(0, decades):.8f}"] * 12),
                         pick(["20", "130", "500", "1000", "1450"]), pick(["1", "3", "5", "10", "25"]))
               for n in range(rng.randint(1, 12))}
    return stock, pipettes, tubes, targets


# `points` are the names of the targets that the line stands for.
Series = make_dataclass("Series", ["name", "points", "factor", "spacing"])


def series_of(target, series):
    return next((curve for curve in series if target in curve.points), None)


def request_text(rng, measure, stock, pipettes, tubes, targets, series):
    lines = []
    for form, entries in [
        ("stock {}: concentration {C}, error {P}, dead volume {V}" + (", sold by {V}" if stock[3] else ""), {"dye": stock}),
        ("pipette {}: range {V} to {V}, step {V}, error {P} + {V}", pipettes),
        ("tube {}: capacity {V}, dead volume {V}", tubes),
        ("target {}: concentration {C}, volume {V}, tolerance {P}", targets),
    ]:
        kinds = [{"C": measure, "V": VOLUMES, "P": PERCENT}[kind] for kind in re.findall(r"{(\w)}", form)]
        for name, values in entries.items():
            spelled = [spell(rng, value, units) for value, units in zip(values, kinds)]
            line = re.sub(r"{\w}", "{}", form).format(name, *spelled)
            if not (curve := series_of(name, series)):
                lines.append(line)
            elif name == curve.points[0]:
                step = f"factor {curve.factor}" if curve.factor else f"spacing {spell(rng, curve.spacing, measure)}"
                lines.append(f"series {curve.name}:{line.split(':')[1]}, {step}, points {len(curve.points)}")
    return "\n".join(lines)


# `left` is the least that can still be pipetted out. The stock's starts at 0, and goes below it.
# `taken` is the most that the tube took from its source.
Contents = make_dataclass("Contents", ["source", "low", "nominal", "high", "left", "taken"])


def follow_transfer(line, pipettes):
    """Returns the liquid, and the least, the nominal and the most that's delivered."""
    total, liquid, pipette, setting, strokes = re.fullmatch(
        r"   Add (.+) of (.+): (.+) set to (\S+ \w+)(?:, (\d+) times)?", line).groups()
    lowest, highest, step, percent, fixed = map(F, pipettes[pipette])
    setting, strokes = quantity(setting), int(strokes or 1)
    assert lowest <= setting <= highest and (setting - lowest) % step == 0, line
    assert quantity(total) == setting * strokes, line
    assert (strokes - 1) * (highest - (highest - lowest) % step) < strokes * setting, f"too many strokes: {line}"
    assert strokes <= 50 or highest == max(F(other[1]) for other in pipettes.values()), line
    off = setting * percent / 100 + fixed
    return liquid, ((setting - off) * strokes, setting * strokes, (setting + off) * strokes)


def follow_steps(sheet, stock, pipettes, tubes):
    """Returns what the stock and each new tube hold at the end."""
    label, error = map(F, stock[:2])
    bench = {"stock": Contents(None, label * (1 - error / 100), label, label * (1 + error / 100), 0, 0)}
    for number, name, tube, adds in re.findall(r"^(\d+)\. Make (.+) in a new tube \((.+)\)\n((?:   .*\n)+)", sheet, re.M):
        assert int(number) == len(bench) and name not in bench, f"{name} is misnumbered or made twice"
        transfers = [follow_transfer(line, pipettes) for line in adds.splitlines()]
        diluent = transfers.pop(0)[1] if transfers[0][0] == "diluent" else (0, 0, 0)
        [(source_name, dye)] = transfers or [(None, (0, 0, 0))]

        capacity, dead = map(F, tubes[tube])
        assert dye[2] + diluent[2] <= capacity, f"{name} overflows"
        source = bench[source_name or "stock"]
        source.left -= dye[2]
        assert source is bench["stock"] or source.left >= 0, f"{source_name} runs dry"
        corners = [c * v / (v + d) for c, v, d in product([source.low, source.high], dye[::2], diluent[::2])]
        nominal = source.nominal * dye[1] / (dye[1] + diluent[1])
        bench[name] = Contents(source_name, min(corners), nominal, max(corners), dye[0] + diluent[0] - dead, dye[2])
    return bench


def check_sources(bench, targets, series):
    """Checks where each standard's dye has been, and the order and the numbers of the steps."""
    def history(name):
        return [*history(bench[name].source), name] if name else []

    def standards(names):
        return [name.removeprefix("standard ") for name in names if name.startswith("standard")]

    order = [name for name in bench if not standards(history(name))]
    for target in targets:
        if f"standard {target}" in bench:
            tubes = history(f"standard {target}")
            curve = series_of(target, series)
            earlier = curve.points[:curve.points.index(target)] if curve else []
            assert set(standards(tubes[:-1])) <= set(earlier), f"{target} is drawn from the wrong standard"
            order += [name for name in tubes if name not in order]
    assert order == list(bench), "the steps are out of order"
    intermediates = [name for name in bench if name.startswith("intermediate")]
    assert intermediates == [f"intermediate {n + 1}" for n in range(len(intermediates))]


def check_range(text, name, bench, measure):
    low, high = (quantity(end, measure) for end in text.split(" to "))
    real = bench[name]
    assert low <= real.low and real.high <= high, f"{name} can leave its range"
    assert low >= real.low * F("0.998") and high <= real.high * F("1.002"), f"{name}'s range is loose"
    return low, high


def check_tree(sheet, bench, measure):
    """Returns how many intermediates there are."""
    path, drawn_sources, intermediates = ["stock"], {}, []
    for indent, name, printed_range in re.findall(r"^([│ ]*)[├└]─ ([^:\n]+)(?:: (.+))?$", sheet, re.M):
        path[len(indent) // 3 + 1:] = [name]
        drawn_sources[name] = path[-2]
        if name.startswith("intermediate"):
            check_range(printed_range, name, bench, measure)
            intermediates.append(name)

    sources = {name: contents.source for name, contents in bench.items() if contents.source}
    assert drawn_sources == (sources if set(sources.values()) - {"stock"} else {}), "the tree doesn't match the steps"
    assert set(intermediates) <= set(sources.values()), "an intermediate is made for nothing"
    return len(intermediates)


def check_targets(sheet, bench, measure, stock, tubes, targets):
    """Returns the names of the targets that are met."""
    met = set()
    for name, values in targets.items():
        wanted, volume, tolerance = map(F, values)
        _, asked, nominal, printed_range, usable, status = re.split(r"  +", re.search(rf"^{name}  .*", sheet, re.M)[0])
        concentration, share = asked.split(" ±")
        assert (quantity(concentration, measure), quantity(share, PERCENT)) == (wanted, tolerance), asked
        if status == "met":
            met.add(name)
            real = bench[f"standard {name}"]
            for end in check_range(printed_range, f"standard {name}", bench, measure):
                assert abs(end - wanted) <= wanted * tolerance / 100, f"{name} isn't met"
            assert abs(quantity(nominal, measure) - real.nominal) <= real.nominal * F("0.0005"), nominal
            assert max(volume, real.left * F("0.998")) <= quantity(usable.removeprefix("at least ")) <= real.left
        else:
            reason = re.search(rf"^{name}: (.*)", sheet, re.M)[1]
            assert status == "NOT MET" and ("stronger than" in reason) == (wanted > F(stock[0]))
            is_too_large = all(volume + F(dead) > F(size) for size, dead in tubes.values())
            assert ("no tube holds" in reason) == (is_too_large and wanted <= F(stock[0]))
    return met


def check_order(sheet, bench, measure, stock, on_hand=0):
    """Returns the volume that's ordered."""
    label, error, dead, sold_by = (F(value or 0) for value in stock)
    printed_label, printed_error = re.match(r"STOCK\ndye, (.+) \((?:taken as exact|±(.+)%)\)\n", sheet).groups("0")
    assert (quantity(printed_label, measure), F(printed_error)) == (label, error)

    drawn = -bench["stock"].left
    lines = sheet.split("\n\n")[0].split("\n", 2)[2]
    if not drawn:
        assert lines == "None is needed."
        return 0

    printed_on_hand, advice, order, count, size, printed_draw, printed_dead, in_each, carry_over = re.fullmatch(
        r"(?:On hand: (\S+ \w+)\. (.+)\.\n)?"
        r"Order (?:nothing|(\S+ \w+)(?: \((\d+) vials of (.+)\))?)\. The steps draw at most (\S+ \w+)"
        r"(?:, and (\S+ \w+)( in each vial)? is dead volume)?\.(\nWhen a vial .*)?", lines).groups()
    assert (printed_on_hand and quantity(printed_on_hand)) == (on_hand or None)
    assert not on_hand or advice == ("Use it first" if on_hand > dead else "That's all dead volume")
    ordered, printed_draw, printed_dead = map(quantity, [order or "0 L", printed_draw, printed_dead or "0 L"])
    assert 0 <= printed_draw - drawn < F("0.001") and printed_dead == dead
    lacking = printed_draw - max(on_hand - dead, 0)
    if lacking <= 0:
        vials = 0
        assert not order
    elif sold_by:
        vials = ordered / sold_by
        assert vials % 1 == 0 and (vials - 1) * (sold_by - dead) < lacking <= vials * (sold_by - dead)
    else:
        vials = 1
        assert ordered % 1 == 0 and 0 <= ordered - lacking - dead < 1

    if vials > 1:
        assert (int(count), quantity(size)) == (vials, sold_by)
    else:
        assert not count
    uses_several = vials + (on_hand > dead) > 1
    assert (bool(in_each), bool(carry_over)) == (uses_several and dead > 0, uses_several)
    return ordered


def ask(stock, pipettes, tubes, targets, series, on_hand=None):
    """Returns the request's units of concentration, its text, and how the program answered."""
    rng = random.Random(str((stock, pipettes, tubes)))
    measure = rng.choice([MOLAR, MOLAR, MASS, MASS, FOLD])
    request = request_text(rng, measure, stock, pipettes, tubes, targets, series)
    if on_hand is not None:  # The stock's line is the first.
        request = request.replace("\n", f", on hand {spell(rng, on_hand, VOLUMES)}\n", 1)
    return measure, request, subprocess.run([os.environ["PROGRAM"]], input=request, capture_output=True, encoding="utf-8")


def run(stock, pipettes, tubes, targets, series=()):
    """Returns the names of the targets that were met, and the intermediates and stock that they took."""
    measure, request, done = ask(stock, pipettes, tubes, targets, series)
    sheet = done.stdout
    try:
        bench = follow_steps(sheet, stock, pipettes, tubes)
        check_sources(bench, targets, series)
        intermediates = check_tree(sheet, bench, measure)
        met = check_targets(sheet, bench, measure, stock, tubes, targets)
        check_order(sheet, bench, measure, stock)
        assert len(bench) == 1 + len(met) + intermediates
        assert (done.returncode, done.stderr) == (0 if len(met) == len(targets) else 1, "")
    except Exception:
        print(request, sheet, done.stderr, sep="\n\n")
        raise

    # A suggested tolerance is at the edge of what's possible, which is where a slip would show.
    if suggested := dict(re.findall(r"^(\S+): .* but (.+)% can be met", sheet, re.M)):
        loosened = {name: (*values[:2], suggested.get(name, values[2])) for name, values in targets.items()}
        assert run(stock, pipettes, tubes, loosened)[0] >= set(suggested), request
    return met, intermediates, -bench["stock"].left


def largest_lab(rng):
    pipettes = {f"P{n}": (*settings, "0.5", "0.02") for n, settings in enumerate(PIPETTES)}
    tubes = {f"T{size}": (size, "10") for size in ["200", "1500", "15000", "50000"]}
    targets = {f"S{n}": (f"{10**rng.uniform(-5, 3):.9f}", rng.choice(["50", "1000", "5000"]), "10")
               for n in range(2000)}
    return ("10000", "0.5", "5", "25"), pipettes, tubes, targets


def ordinary_lab(rng):
    """Many of these targets can't be met, and those take the most searching."""
    pipettes = {"P20": ("2", "20", "0.02", "0.5", "0.1"), "P200": ("20", "200", "0.2", "0.5", "0.3"),
                "P1000": ("100", "1000", "2", "0.5", "2"), "serological": ("1000", "10000", "100", "2", "0")}
    tubes = {"small": ("1500", "10"), "large": ("15000", "100")}
    targets = {f"S{n}": (f"{10**rng.uniform(-3, 3):.6f}", rng.choice(["50", "1000", "12000"]), rng.choice("2345"))
               for n in range(96)}
    return ("10000", "0.5", "5", "25"), pipettes, tubes, targets


if __name__ == "__main__":
    rng = random.Random(1)
    results = [run(*make_lab(rng)) for _ in range(400)]
    met, intermediates = sum(len(names) for names, _, _ in results), sum(count for _, count, _ in results)
    print(f"400 labs: {met} targets met, with {intermediates} intermediates")
    # A planner that gave up on everything would keep every rule.
    assert met >= 1300 and intermediates >= 300
    assert len(run(*largest_lab(rng))[0]) == 2000

    # This is two runs, since the suggested tolerances are tried. The limit allows for a slow machine.
    started = os.times().children_user
    run(*ordinary_lab(rng))
    assert os.times().children_user - started < 15, "an ordinary request should take a few seconds"
