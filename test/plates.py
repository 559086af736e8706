#!/usr/bin/env python3
"""Times whole plates of series on the example's bench, and replays their sheets."""
import sys

sys.dont_write_bytecode = True
from labs import Target, example_lab
from program import time_limit
from sheets import replay

# A plate should take about ten seconds or less. This allows for a slow machine.
LIMIT = 30


def plate(rows, points, volume, tolerance, **step):
    """Returns the stock that's drawn. The rows start at 100 µM, 99 µM and so on."""
    lab = example_lab()
    for row in range(rows):
        lab.add_series(f"R{row}_", Target(100 - row, volume, tolerance), points, **step)
    with time_limit(LIMIT, f"{rows} series of {points} points, {step}"):
        outcome = replay(lab)
    print(f"They draw {float(outcome.stock_drawn)} µL.")
    assert len(outcome.met) == rows * points
    return outcome.stock_drawn


if __name__ == "__main__":
    assert plate(rows=16, points=24, volume="50", tolerance="10", factor="2") <= 45

    # The same wells in other layouts. Each may take about 4% more than a search in full detail does.
    assert plate(rows=24, points=16, volume="50", tolerance="8", factor="2") <= 45
    assert plate(rows=16, points=24, volume="50", tolerance="10", factor="1.5") <= 39
    assert plate(rows=16, points=24, volume="50", tolerance="10", spacing=3) <= 149
    assert plate(rows=48, points=8, volume="200", tolerance="8", factor="3") <= 153
