"""Writes a lab's request, and runs the built program on it. This is a helper, and not a test."""
import os
import random
import re
import subprocess
from contextlib import contextmanager
from dataclasses import astuple, dataclass
from decimal import Decimal
from fractions import Fraction as F

# Each unit's size, in a lab's own units. A request may use any unit of the right kind.
PREFIXES = {prefix: F(1, 1000**n) for n, prefix in enumerate(["", "m", "µ", "n", "p", "f"])}
VOLUMES = {f"{prefix}L": PREFIXES[prefix] * 10**6 for prefix in ["", "m", "µ", "n"]}
MOLAR = {f"{prefix}M": size * 10**6 for prefix, size in PREFIXES.items()}
MASS = {f"{grams}g/{liters}L": PREFIXES[grams] / PREFIXES[liters] * 1000
        for liters, choices in [("", ["", "m", "µ", "n"]), ("m", "mµnp"), ("µ", "µn")] for grams in choices}
FOLD = {"x": F(1000)}
PERCENT = {"%": 1}


def quantity(text, units=VOLUMES):
    number, unit = re.fullmatch(r"([\d.]+) ?(\D+)", text).groups()
    return F(number) * units[unit]


def decimal_text(number):
    return f"{Decimal(number.numerator) / number.denominator:f}"


def request_text(rng, measure, lab, on_hand):
    def spell(amount, units=VOLUMES):
        unit = rng.choice(list(units))
        typed = rng.choice([unit, unit.replace("µ", "u"), unit.replace("L", "l")])
        return f"{decimal_text(F(amount) / units[unit])}{rng.choice(['', ' '])}{typed}"

    stock = lab.stock
    stock_line = (f"stock dye: concentration {spell(stock.concentration, measure)}, "
                  f"error {spell(stock.error, PERCENT)}, dead volume {spell(stock.dead_volume)}")
    if stock.sold_by:
        stock_line += f", sold by {spell(stock.sold_by)}"

    lines = []
    for name, pipette in lab.pipettes.items():
        lines.append(f"pipette {name}: range {spell(pipette.lowest)} to {spell(pipette.highest)}, "
                     f"step {spell(pipette.step)}, "
                     f"error {spell(pipette.relative_error, PERCENT)} + {spell(pipette.fixed_error)}")
    for name, tube in lab.tubes.items():
        lines.append(f"tube {name}: capacity {spell(tube.capacity)}, dead volume {spell(tube.dead_volume)}")
    for name, target in lab.targets.items():
        parts = (f"concentration {spell(target.concentration, measure)}, volume {spell(target.volume)}, "
                 f"tolerance {spell(target.tolerance, PERCENT)}")
        if not (series := lab.series_of(name)):
            lines.append(f"target {name}: {parts}")
        elif name == series.points[0]:
            step = f"factor {series.factor}" if series.factor else f"spacing {spell(series.spacing, measure)}"
            lines.append(f"series {series.name}: {parts}, {step}, points {len(series.points)}")

    if on_hand is not None:  # This is spelled last, so that it leaves the other lines as they'd be without it.
        stock_line += f", on hand {spell(on_hand)}"
    return "\n".join([stock_line, *lines])


def spelling_seed(lab):
    """Labs with the same stock and equipment get the same seed, and so the same kind of unit."""
    def texts(record):
        return tuple(None if amount is None else decimal_text(amount) for amount in astuple(record))

    pipettes = {name: texts(pipette) for name, pipette in lab.pipettes.items()}
    tubes = {name: texts(tube) for name, tube in lab.tubes.items()}
    return str((texts(lab.stock), pipettes, tubes))


@dataclass
class Answer:
    request: str
    measure: dict[str, F]  # the units of concentration that the request and the sheet may use
    sheet: str
    errors: str
    exit_code: int

    @contextmanager
    def shown_on_failure(self):
        try:
            yield
        except Exception:
            print(self.request, self.sheet, self.errors, sep="\n\n")
            raise


def ask(lab, on_hand=None):
    rng = random.Random(spelling_seed(lab))
    measure = rng.choice([MOLAR, MOLAR, MASS, MASS, FOLD])
    request = request_text(rng, measure, lab, on_hand)
    done = subprocess.run([os.environ["PROGRAM"]], input=request, capture_output=True, encoding="utf-8")
    return Answer(request, measure, done.stdout, done.stderr, done.returncode)


@contextmanager
def time_limit(seconds, job):
    """Fails if the program's runs in the block take that much CPU time in all."""
    started = os.times().children_user
    yield
    taken = os.times().children_user - started
    print(f"{job}: {taken:.1f} s")
    assert taken < seconds, f"{job} should take less than {seconds} s"
