#!/usr/bin/env python3
"""Gives made-up labs more and more stock on hand, and compares each sheet with the one without."""
import random
import re
import sys
from fractions import Fraction as F

sys.dont_write_bytecode = True
from labs import random_lab, random_lab_with_series
from program import ask, quantity
from sheets import check_order, follow_steps

PICOLITER = F(1, 10**6)
LARGEST = F(10**9)  # 1,000 L


def amounts(rng, sheet, stock):
    """Most are at an edge: the open vial gives nothing, leaves one vial to buy, or is just enough."""
    draw = re.search(r"draw at most (\S+ \w+)", sheet)
    dead, sold_by = stock.dead_volume, stock.sold_by or 0
    enough = dead + (quantity(draw[1]) if draw else 0)
    edges = [dead + PICOLITER, enough - (sold_by - dead), enough]
    others = [0, PICOLITER, round(enough * F(rng.random()), 6), LARGEST]
    return sorted({amount for amount in others + edges + [edge - PICOLITER for edge in edges] if amount >= 0})


def outside_stock(answer):
    return answer.exit_code, answer.errors, answer.sheet.split("\n\n", 1)[1]


def compare(rng, lab):
    """Returns how many different orders there were."""
    without = ask(lab)
    bench = follow_steps(without.sheet, lab)
    orders = []
    for on_hand in amounts(rng, without.sheet, lab.stock):
        answer = ask(lab, on_hand)
        with answer.shown_on_failure():
            assert outside_stock(answer) == outside_stock(without), "more than STOCK has changed"
            assert on_hand > 0 or answer.sheet == without.sheet
            orders.append(check_order(answer.sheet, bench, without.measure, lab.stock, on_hand))
            assert orders[-1] == min(orders), "more on hand made the order larger"
    return len(set(orders))


if __name__ == "__main__":
    rng = random.Random(2)
    counts = [compare(rng, random_lab(rng)) for _ in range(50)]
    counts += [compare(rng, random_lab_with_series(rng)) for _ in range(10)]
    partial = sum(count > 2 for count in counts)
    print(f"60 labs: {partial} had an order that was smaller but not nothing")
    # Labs that drew no stock would keep every rule.
    assert partial >= 30
