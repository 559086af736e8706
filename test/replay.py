#!/usr/bin/env python3
"""Follows the built program's printed sheets, for many made-up labs with target lines."""
import random
import sys

sys.dont_write_bytecode = True
from labs import PIPETTE_RANGES, Lab, Pipette, Target, Tube, example_lab, ordinary_targets, random_lab, serological_lab
from program import time_limit
from sheets import replay


def largest_lab(rng):
    pipettes = {f"P{n}": Pipette(*settings, relative_error="0.5", fixed_error="0.02")
                for n, settings in enumerate(PIPETTE_RANGES)}
    tubes = {f"T{capacity}": Tube(capacity, dead_volume="10") for capacity in ["200", "1500", "15000", "50000"]}
    targets = {f"S{n}": Target(f"{10**rng.uniform(-5, 3):.9f}", volume=rng.choice(["50", "1000", "5000"]), tolerance="10")
               for n in range(2000)}
    return Lab(example_lab().stock, pipettes, tubes, targets)


if __name__ == "__main__":
    rng = random.Random(1)
    outcomes = [replay(random_lab(rng)) for _ in range(400)]
    met = sum(len(outcome.met) for outcome in outcomes)
    intermediates = sum(outcome.intermediates for outcome in outcomes)
    print(f"400 labs: {met} targets met, with {intermediates} intermediates")
    # A planner that gave up on everything would keep every rule.
    assert met >= 1300 and intermediates >= 300
    assert len(replay(largest_lab(rng)).met) == 2000

    # This is two runs, since the suggested tolerances are tried. The limit allows for a slow machine.
    with time_limit(15, "an ordinary request"):
        replay(serological_lab().with_target_lines(ordinary_targets(rng)))
