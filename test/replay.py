#!/usr/bin/env python3
"""Follows the built program's printed sheets in exact fractions, for many made-up labs.

It shares nothing with the program, so it also covers reading the request and writing the sheet.
"""
import os
import random
import re
import subprocess
from decimal import Decimal
from fractions import Fraction as F
from itertools import product

# A lab's volumes are in µL, and its concentrations in µM, mg/L or 0.001x. Its request says the same
# in any units of the same kind.
PREFIXES = {prefix: F(1, 1000**n) for n, prefix in enumerate(["", "m", "µ", "n", "p", "f"])}
VOLUMES = {f"{prefix}L": PREFIXES[prefix] * 10**6 for prefix in ["", "m", "µ", "n"]}
MOLAR = {f"{prefix}M": size * 10**6 for prefix, size in PREFIXES.items()}
MASS = {f"{grams}g/{liters}L": PREFIXES[grams] / PREFIXES[liters] * 1000
        for liters, choices in [("", ["", "m", "µ", "n"]), ("m", "mµnp"), ("µ", "µn")] for grams in choices}
FOLD = {"x": F(1000)}

# Lowest, highest and step. Some are coarse, fixed, or have steps that don't divide the range.
PIPETTES = [("0.2", "2", "0.002"), ("0.5", "10", "0.2"), ("2", "20", "0.02"), ("20", "200", "1"),
            ("50", "50", "50"), ("100", "1000", "2"), ("1000", "1000", "1"), ("500", "5000", "70")]


def quantity(text, units=VOLUMES):
    number, unit = re.fullmatch(r"([\d.]+) ?(\D+)", text).groups()
    return F(number) * units[unit]


def spell(rng, amount, units):
    unit = rng.choice(list(units))
    number = F(amount) / units[unit]
    typed = rng.choice([unit, unit.replace("µ", "u"), unit.replace("L", "l")])
    return f"{Decimal(number.numerator) / number.denominator:f}{rng.choice(['', ' '])}{typed}"


def make_lab(rng):
    pick = rng.choice
    stock = (pick(["10000", "2500", "73.3"]), pick(["0", "0.5", "2"]), pick(["0", "5"]), pick(["1", "25"]))
    pipettes = {f"P{n}": (*settings, pick(["0", "0.3", "1", "3"]), pick(["0", "0.01", "0.1"]))
                for n, settings in enumerate(rng.sample(PIPETTES, rng.randint(1, 4)))}
    tubes = {f"T{size}": (size, pick(["0", "10", "60"]))
             for size in rng.sample(["200", "1500", "2000", "15000"], rng.randint(1, 3))}
    decades = pick([1, 3, 7])
    targets = {f"S{n}": (pick(["0", stock[0]] + [f"{float(stock[0]) / 10**rng.uniform(0, decades):.8f}"] * 12),
                         pick(["20", "130", "500", "1000", "1450"]), pick(["1", "3", "5", "10", "25"]))
               for n in range(rng.randint(1, 12))}
    return stock, pipettes, tubes, targets


def request_text(rng, measure, stock, pipettes, tubes, targets):
    lines = []
    for form, entries in [
        ("stock {}: concentration {C}, error {P}, dead volume {V}, sold by {V}", {"dye": stock}),
        ("pipette {}: range {V} to {V}, step {V}, error {P} + {V}", pipettes),
        ("tube {}: capacity {V}, dead volume {V}", tubes),
        ("target {}: concentration {C}, volume {V}, tolerance {P}", targets),
    ]:
        kinds = [{"C": measure, "V": VOLUMES, "P": {"%": 1}}[kind] for kind in re.findall(r"{(\w)}", form)]
        for name, values in entries.items():
            spelled = [spell(rng, value, units) for value, units in zip(values, kinds)]
            lines.append(re.sub(r"{\w}", "{}", form).format(name, *spelled))
    return "\n".join(lines)


def check(sheet, measure, stock, pipettes, tubes, targets):
    """Returns how many targets were met, and how many intermediates that took."""
    label, error, stock_dead, sold_by = map(F, stock)
    strengths = {"stock": (label * (1 - error / 100), label * (1 + error / 100))}
    left = {"stock": 0}
    for name, tube, adds in re.findall(r"^\d+\. Make (.+) in a new tube \((.+)\)\n((?:   .*\n)+)", sheet, re.M):
        dye, diluent, source = (0, 0), (0, 0), "stock"
        for line in adds.splitlines():
            total, liquid, pipette, setting, strokes = re.fullmatch(
                r"   Add (.+) of (.+): (.+) set to (\S+ \w+)(?:, (\d+) times)?", line).groups()
            lowest, highest, step, percent, fixed = map(F, pipettes[pipette])
            setting, strokes = quantity(setting), int(strokes or 1)
            assert lowest <= setting <= highest and (setting - lowest) % step == 0, line
            assert quantity(total) == setting * strokes, line
            off = setting * percent / 100 + fixed
            span = ((setting - off) * strokes, (setting + off) * strokes)
            if liquid == "diluent":
                diluent = span
            else:
                dye, source = span, liquid

        capacity, dead = map(F, tubes[tube])
        assert dye[1] + diluent[1] <= capacity, f"{name} overflows"
        assert name not in left, f"{name} is made twice"
        left[name] = dye[0] + diluent[0] - dead
        left[source] -= dye[1]
        assert source == "stock" or left[source] >= 0, f"{source} runs dry"
        corners = [c * v / (v + d) for c, v, d in product(strengths[source], dye, diluent)]
        strengths[name] = (min(corners), max(corners))

    def printed_range(name, low, high):
        low, high = quantity(low, measure), quantity(high, measure)
        real_low, real_high = strengths[name]
        assert low <= real_low and real_high <= high, f"{name} can leave its range"
        assert low >= real_low * F("0.998") and high <= real_high * F("1.002"), f"{name}'s range is loose"
        return low, high

    intermediates = re.findall(r"─ (intermediate \d+): (.+) to (.+)", sheet)
    for intermediate in intermediates:
        printed_range(*intermediate)

    met = 0
    for name, values in targets.items():
        wanted, volume, tolerance = map(F, values)
        row = re.split(r"  +", re.search(rf"^{name}  .*", sheet, re.M)[0])
        if row[-1] == "met":
            met += 1
            for end in printed_range(f"standard {name}", *row[3].split(" to ")):
                assert abs(end - wanted) <= wanted * tolerance / 100, f"{name} isn't met"
            assert volume <= quantity(row[4].removeprefix("at least ")) <= left[f"standard {name}"]
        else:
            assert row[-1] == "NOT MET" and f"\n{name}: " in sheet
    assert len(strengths) == 1 + met + len(intermediates)

    if left["stock"]:
        order = quantity(re.search(r"Order (\S+ \w+)\.", sheet)[1])
        assert order % sold_by == 0 and 0 <= order + left["stock"] - stock_dead < sold_by + F("0.001")
    else:
        assert "None is needed" in sheet
    return met, len(intermediates)


def run(lab):
    rng = random.Random(str(lab))
    measure = rng.choice([MOLAR, MOLAR, MASS, MASS, FOLD])
    request = request_text(rng, measure, *lab)
    done = subprocess.run([os.environ["PROGRAM"]], input=request, capture_output=True, encoding="utf-8")
    try:
        met, intermediates = check(done.stdout, measure, *lab)
        assert (done.returncode, done.stderr) == (0 if met == len(lab[3]) else 1, "")
    except Exception:
        print(request, done.stdout, done.stderr, sep="\n\n")
        raise
    return met, intermediates


def largest_lab(rng):
    pipettes = {f"P{n}": (*settings, "0.5", "0.02") for n, settings in enumerate(PIPETTES)}
    tubes = {f"T{size}": (size, "10") for size in ["200", "1500", "15000", "50000"]}
    targets = {f"S{n}": (f"{10**rng.uniform(-5, 3):.9f}", rng.choice(["50", "1000", "5000"]), "10")
               for n in range(2000)}
    return ("10000", "0.5", "5", "25"), pipettes, tubes, targets


if __name__ == "__main__":
    rng = random.Random(1)
    met, intermediates = map(sum, zip(*(run(make_lab(rng)) for _ in range(400))))
    print(f"400 labs: {met} targets met, with {intermediates} intermediates")
    # A planner that gave up on everything would keep every rule.
    assert met >= 1300 and intermediates >= 300
    assert run(largest_lab(rng))[0] == 2000
