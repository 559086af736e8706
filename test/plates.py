#!/usr/bin/env python3
"""Times whole plates of series on the example's bench, and replays their sheets."""
import sys
from fractions import Fraction as F

sys.dont_write_bytecode = True
from labs import add_series, curves_on_the_example
from program import time_limit
from sheets import run

# A plate should take about ten seconds or less. This allows for a slow machine.
LIMIT = 30


def plate(rows, points, volume, tolerance, **step):
    """Returns the stock that's drawn. The rows start at 100 µM, 99 µM and so on."""
    (stock, pipettes, tubes, targets), _ = curves_on_the_example("", 0, [])
    series = [add_series(targets, f"R{row}_", F(100 - row), points, volume, tolerance, **step) for row in range(rows)]
    with time_limit(LIMIT, f"{rows} series of {points} points, {step}"):
        met, _, drawn = run(stock, pipettes, tubes, targets, series)
    print(f"They draw {float(drawn)} µL.")
    assert len(met) == rows * points
    return drawn


if __name__ == "__main__":
    assert plate(16, 24, "50", "10", factor="2") <= 45

    # The same wells in other layouts. Each may take about 4% more than a search in full detail does.
    assert plate(24, 16, "50", "8", factor="2") <= 45
    assert plate(16, 24, "50", "10", factor="1.5") <= 39
    assert plate(16, 24, "50", "10", spacing=3) <= 149
    assert plate(48, 8, "200", "8", factor="3") <= 153
