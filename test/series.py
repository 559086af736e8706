#!/usr/bin/env python3
"""Replays made-up labs that have series, and compares each with its points typed as target lines."""
import os
import random
import sys
from decimal import ROUND_HALF_UP, Context
from fractions import Fraction as F

sys.dont_write_bytecode = True
from replay import Series, make_lab, ordinary_lab, run


def add_series(targets, name, first, count, volume, tolerance, factor=None, spacing=None):
    """Adds the points to `targets`, as the ticket words it, and stops before any that's too fine."""
    points = []
    for n in range(count):
        value = first / F(factor)**n if factor else first - n * spacing
        if factor and n > 0:
            value = F(Context(6, ROUND_HALF_UP).divide(value.numerator, value.denominator))
        if value * 10**12 % 1:
            break
        points.append(f"{name}{n + 1}")
        targets[points[-1]] = (value, volume, tolerance)
    return Series(name, points, factor, spacing)


def lab_with_series(rng):
    stock, pipettes, tubes, others = make_lab(rng)
    targets, series = {}, []
    for name in "ABC"[:rng.randint(1, 3)]:
        if others and rng.random() < 0.5:
            targets.update([others.popitem()])
        first = F(f"{float(stock[0]) / 10**rng.uniform(-0.3, 3):.7f}")
        count = rng.choice([2, 3, 4, 5, 6, 8, 12])
        spacing = round(first / count, 7)
        step = rng.choice([{"spacing": spacing}] * 3 + [
            {"factor": factor} for factor in ["1.01", "1.5", "2", "2", "3.162278", "10", "75", "1000"]])
        if "spacing" in step and rng.random() < 0.5:
            first = spacing * (count - 1)  # It ends in a blank.
        volume, tolerance = rng.choice(["20", "130", "500", "1450"]), rng.choice(["3", "5", "10", "25"])
        series.append(add_series(targets, name, first, count, volume, tolerance, **step))
    return (stock, pipettes, tubes, targets), series


def compare(lab, series):
    """Returns whether the series met more targets or took less stock."""
    met, intermediates, drawn = run(*lab, series)
    typed_met, typed_intermediates, typed_drawn = run(*lab)
    assert met >= typed_met, f"a target is lost: {lab}"
    assert met > typed_met or (drawn, intermediates) <= (typed_drawn, typed_intermediates), lab
    return met > typed_met or drawn < typed_drawn


def curves_on_the_example(names, count, factors):
    stock, pipettes, tubes, _ = ordinary_lab(random.Random(1))
    del pipettes["serological"]
    targets = {}
    series = [add_series(targets, name, F(240 - 24 * n), count, "200", "8", factor, F(240 - 24 * n, count))
              for n, (name, factor) in enumerate(zip(names, factors))]
    return (stock, pipettes, tubes, targets), series


if __name__ == "__main__":
    rng = random.Random(1)
    improved = sum(compare(*lab_with_series(rng)) for _ in range(150))
    print(f"150 labs: {improved} did better with series")
    # A planner that ignored series would keep every rule.
    assert improved >= 60
    assert compare(*curves_on_the_example("AB", 24, ["1.5", None]))

    # The limit allows for a slow machine.
    lab, series = curves_on_the_example("ABCDEFGH", 12, ["2", "2.5", "1.5", None] * 2)
    started = os.times().children_user
    assert len(run(*lab, series)[0]) == 96
    assert os.times().children_user - started < 15, "eight series should take a few seconds"
