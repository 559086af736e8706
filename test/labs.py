"""Made-up labs for the scripts. This is a helper, and not a test."""
import random
from dataclasses import make_dataclass
from decimal import ROUND_HALF_UP, Context
from fractions import Fraction as F

# Lowest, highest and step. Some are coarse, fixed, or have steps that don't divide the range.
PIPETTES = [("0.2", "2", "0.002"), ("0.5", "10", "0.2"), ("2", "20", "0.02"), ("20", "200", "1"),
            ("50", "50", "50"), ("100", "1000", "2"), ("1000", "1000", "1"), ("500", "5000", "70")]


def make_lab(rng):
    pick = rng.choice
    stock = (pick(["10000", "2500", "73.3"]), pick(["0", "0.5", "2"]), pick(["0", "5"]), pick(["1", "25"]))
    if F(stock[2]) >= F(stock[3]):  # Such a vial would be refused, so this stock isn't sold by the vial.
        stock = (*stock[:3], None)
    pipettes = {f"P{n}": (*settings, pick(["0", "0.3", "1", "3"]), pick(["0", "0.01", "0.1"]))
                for n, settings in enumerate(rng.sample(PIPETTES, rng.randint(1, 4)))}
    tubes = {f"T{size}": (size, pick(["0", "10", "60"]))
             for size in rng.sample(["200", "1500", "2000", "15000"], rng.randint(1, 3))}
    decades = pick([1, 3, 7])
    targets = {f"S{n}": (pick(["0", stock[0]] + [f"{float(stock[0]) / 10**rng.uniform(0, decades):.8f}"] * 12),
                         pick(["20", "130", "500", "1000", "1450"]), pick(["1", "3", "5", "10", "25"]))
               for n in range(rng.randint(1, 12))}
    return stock, pipettes, tubes, targets


# `points` are the names of the targets that the line stands for.
Series = make_dataclass("Series", ["name", "points", "factor", "spacing"])


def series_of(target, series):
    return next((curve for curve in series if target in curve.points), None)


def ordinary_lab(rng):
    """Many of these targets can't be met, and those take the most searching."""
    pipettes = {"P20": ("2", "20", "0.02", "0.5", "0.1"), "P200": ("20", "200", "0.2", "0.5", "0.3"),
                "P1000": ("100", "1000", "2", "0.5", "2"), "serological": ("1000", "10000", "100", "2", "0")}
    tubes = {"small": ("1500", "10"), "large": ("15000", "100")}
    targets = {f"S{n}": (f"{10**rng.uniform(-3, 3):.6f}", rng.choice(["50", "1000", "12000"]), rng.choice("2345"))
               for n in range(96)}
    return ("10000", "0.5", "5", "25"), pipettes, tubes, targets


def add_series(targets, name, first, count, volume, tolerance, factor=None, spacing=None):
    """Adds the points to `targets`, as README.md defines them, and stops before any that's too fine."""
    points = []
    for n in range(count):
        value = first / F(factor)**n if factor else first - n * spacing
        if factor and n > 0:
            value = F(Context(6, ROUND_HALF_UP).divide(value.numerator, value.denominator))
        if value * 10**12 % 1:
            break
        points.append(f"{name}{n + 1}")
        targets[points[-1]] = (value, volume, tolerance)
    return Series(name, points, factor, spacing)


def lab_with_series(rng):
    stock, pipettes, tubes, others = make_lab(rng)
    targets, series = {}, []
    for name in "ABC"[:rng.randint(1, 3)]:
        if others and rng.random() < 0.5:
            targets.update([others.popitem()])
        first = F(f"{float(stock[0]) / 10**rng.uniform(-0.3, 3):.7f}")
        count = rng.choice([2, 3, 4, 5, 6, 8, 12])
        spacing = round(first / count, 7)
        step = rng.choice([{"spacing": spacing}] * 3 + [
            {"factor": factor} for factor in ["1.01", "1.5", "2", "2", "3.162278", "10", "75", "1000"]])
        if "spacing" in step and rng.random() < 0.5:
            first = spacing * (count - 1)  # It ends in a blank.
        volume, tolerance = rng.choice(["20", "130", "500", "1450"]), rng.choice(["3", "5", "10", "25"])
        series.append(add_series(targets, name, first, count, volume, tolerance, **step))
    return (stock, pipettes, tubes, targets), series


def curves_on_the_example(names, count, factors):
    stock, pipettes, tubes, _ = ordinary_lab(random.Random(1))
    del pipettes["serological"]
    targets = {}
    series = [add_series(targets, name, F(240 - 24 * n), count, "200", "8", factor, F(240 - 24 * n, count))
              for n, (name, factor) in enumerate(zip(names, factors))]
    return (stock, pipettes, tubes, targets), series
