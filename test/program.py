"""Writes a lab's request, and runs the built program on it. This is a helper, and not a test."""
import os
import random
import re
import subprocess
from contextlib import contextmanager
from decimal import Decimal
from fractions import Fraction as F

from labs import series_of

# A lab's volumes are in µL, and its concentrations in µM, mg/L or 0.001x. Its request says the same
# in any units of the same kind.
PREFIXES = {prefix: F(1, 1000**n) for n, prefix in enumerate(["", "m", "µ", "n", "p", "f"])}
VOLUMES = {f"{prefix}L": PREFIXES[prefix] * 10**6 for prefix in ["", "m", "µ", "n"]}
MOLAR = {f"{prefix}M": size * 10**6 for prefix, size in PREFIXES.items()}
MASS = {f"{grams}g/{liters}L": PREFIXES[grams] / PREFIXES[liters] * 1000
        for liters, choices in [("", ["", "m", "µ", "n"]), ("m", "mµnp"), ("µ", "µn")] for grams in choices}
FOLD = {"x": F(1000)}
PERCENT = {"%": 1}


def quantity(text, units=VOLUMES):
    number, unit = re.fullmatch(r"([\d.]+) ?(\D+)", text).groups()
    return F(number) * units[unit]


def spell(rng, amount, units):
    unit = rng.choice(list(units))
    number = F(amount) / units[unit]
    typed = rng.choice([unit, unit.replace("µ", "u"), unit.replace("L", "l")])
    return f"{Decimal(number.numerator) / number.denominator:f}{rng.choice(['', ' '])}{typed}"


def request_text(rng, measure, stock, pipettes, tubes, targets, series):
    lines = []
    for form, entries in [
        ("stock {}: concentration {C}, error {P}, dead volume {V}" + (", sold by {V}" if stock[3] else ""), {"dye": stock}),
        ("pipette {}: range {V} to {V}, step {V}, error {P} + {V}", pipettes),
        ("tube {}: capacity {V}, dead volume {V}", tubes),
        ("target {}: concentration {C}, volume {V}, tolerance {P}", targets),
    ]:
        kinds = [{"C": measure, "V": VOLUMES, "P": PERCENT}[kind] for kind in re.findall(r"{(\w)}", form)]
        for name, values in entries.items():
            spelled = [spell(rng, value, units) for value, units in zip(values, kinds)]
            line = re.sub(r"{\w}", "{}", form).format(name, *spelled)
            if not (curve := series_of(name, series)):
                lines.append(line)
            elif name == curve.points[0]:
                step = f"factor {curve.factor}" if curve.factor else f"spacing {spell(rng, curve.spacing, measure)}"
                lines.append(f"series {curve.name}:{line.split(':')[1]}, {step}, points {len(curve.points)}")
    return "\n".join(lines)


def ask(stock, pipettes, tubes, targets, series, on_hand=None):
    """Returns the request's units of concentration, its text, and how the program answered."""
    rng = random.Random(str((stock, pipettes, tubes)))
    measure = rng.choice([MOLAR, MOLAR, MASS, MASS, FOLD])
    request = request_text(rng, measure, stock, pipettes, tubes, targets, series)
    if on_hand is not None:  # The stock's line is the first.
        request = request.replace("\n", f", on hand {spell(rng, on_hand, VOLUMES)}\n", 1)
    return measure, request, subprocess.run([os.environ["PROGRAM"]], input=request, capture_output=True, encoding="utf-8")


@contextmanager
def time_limit(seconds, job):
    """Fails if the program's runs in the block take that much CPU time in all."""
    started = os.times().children_user
    yield
    taken = os.times().children_user - started
    print(f"{job}: {taken:.1f} s")
    assert taken < seconds, f"{job} should take less than {seconds} s"
