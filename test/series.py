#!/usr/bin/env python3
"""Replays made-up labs that have series, and compares each with its points typed as target lines."""
import random
import sys

sys.dont_write_bytecode = True
from labs import Target, example_lab, random_lab_with_series
from program import time_limit
from sheets import replay


def compare(lab):
    """Returns whether the series met more targets or took less stock."""
    planned, typed = replay(lab), replay(lab.with_target_lines(lab.targets))
    assert planned.met >= typed.met, f"a target is lost: {lab}"
    meets_more = planned.met > typed.met
    assert meets_more or (planned.stock_drawn, planned.intermediates) <= (typed.stock_drawn, typed.intermediates), lab
    return meets_more or planned.stock_drawn < typed.stock_drawn


def curves_on_the_example(count, factors):
    """Has a series of `count` points for each factor. One with no factor is evenly spaced."""
    lab = example_lab()
    for n, factor in enumerate(factors):
        first = Target(240 - 24 * n, volume="200", tolerance="8")
        step = {"factor": factor} if factor else {"spacing": first.concentration / count}
        lab.add_series("ABCDEFGH"[n], first, count, **step)
    return lab


if __name__ == "__main__":
    rng = random.Random(1)
    improved = sum(compare(random_lab_with_series(rng)) for _ in range(150))
    print(f"150 labs: {improved} did better with series")
    # A planner that ignored series would keep every rule.
    assert improved >= 60
    assert compare(curves_on_the_example(24, ["1.5", None]))

    # The limit allows for a slow machine.
    with time_limit(15, "eight series"):
        assert len(replay(curves_on_the_example(12, ["2", "2.5", "1.5", None] * 2)).met) == 96
