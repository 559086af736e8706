#!/usr/bin/env python3
"""Follows the built program's printed sheets, for many made-up labs with target lines."""
import random
import sys

sys.dont_write_bytecode = True
from labs import PIPETTES, make_lab, ordinary_lab
from program import time_limit
from sheets import run


def largest_lab(rng):
    pipettes = {f"P{n}": (*settings, "0.5", "0.02") for n, settings in enumerate(PIPETTES)}
    tubes = {f"T{size}": (size, "10") for size in ["200", "1500", "15000", "50000"]}
    targets = {f"S{n}": (f"{10**rng.uniform(-5, 3):.9f}", rng.choice(["50", "1000", "5000"]), "10")
               for n in range(2000)}
    return ("10000", "0.5", "5", "25"), pipettes, tubes, targets


if __name__ == "__main__":
    rng = random.Random(1)
    results = [run(*make_lab(rng)) for _ in range(400)]
    met, intermediates = sum(len(names) for names, _, _ in results), sum(count for _, count, _ in results)
    print(f"400 labs: {met} targets met, with {intermediates} intermediates")
    # A planner that gave up on everything would keep every rule.
    assert met >= 1300 and intermediates >= 300
    assert len(run(*largest_lab(rng))[0]) == 2000

    # This is two runs, since the suggested tolerances are tried. The limit allows for a slow machine.
    with time_limit(15, "an ordinary request"):
        run(*ordinary_lab(rng))
