#!/usr/bin/env python3
"""Replays made-up labs that have series, and compares each with its points typed as target lines."""
import random
import sys

sys.dont_write_bytecode = True
from labs import curves_on_the_example, lab_with_series
from program import time_limit
from sheets import run


def compare(lab, series):
    """Returns whether the series met more targets or took less stock."""
    met, intermediates, drawn = run(*lab, series)
    typed_met, typed_intermediates, typed_drawn = run(*lab)
    assert met >= typed_met, f"a target is lost: {lab}"
    assert met > typed_met or (drawn, intermediates) <= (typed_drawn, typed_intermediates), lab
    return met > typed_met or drawn < typed_drawn


if __name__ == "__main__":
    rng = random.Random(1)
    improved = sum(compare(*lab_with_series(rng)) for _ in range(150))
    print(f"150 labs: {improved} did better with series")
    # A planner that ignored series would keep every rule.
    assert improved >= 60
    assert compare(*curves_on_the_example("AB", 24, ["1.5", None]))

    # The limit allows for a slow machine.
    lab, series = curves_on_the_example("ABCDEFGH", 12, ["2", "2.5", "1.5", None] * 2)
    with time_limit(15, "eight series"):
        assert len(run(*lab, series)[0]) == 96
