"""Made-up labs for the scripts. This is a helper, and not a test.

Every amount is a Fraction. Volumes are in µL, concentrations in µM, mg/L or 0.001x, and errors and
tolerances in percent. The scripts' thresholds suit the labs that their seeds give, so a change to
the order of the random choices changes what they check.
"""
from dataclasses import dataclass, field, replace
from decimal import ROUND_HALF_UP, Context
from fractions import Fraction as F


class Amounts:
    """A record whose fields may be given as text or as whole numbers, and are kept as Fractions."""

    def __post_init__(self):
        for name, value in vars(self).items():
            setattr(self, name, None if value is None else F(value))


@dataclass
class Stock(Amounts):
    concentration: F
    error: F
    dead_volume: F
    sold_by: F | None


@dataclass
class Pipette(Amounts):
    lowest: F
    highest: F
    step: F
    relative_error: F
    fixed_error: F

    @property
    def top_setting(self):
        return self.highest - (self.highest - self.lowest) % self.step


@dataclass
class Tube(Amounts):
    capacity: F
    dead_volume: F


@dataclass
class Target(Amounts):
    concentration: F
    volume: F
    tolerance: F


@dataclass
class Series:
    name: str
    points: list[str]  # the names of the targets that the line stands for
    factor: str | None
    spacing: F | None

    def points_before(self, name):
        return self.points[:self.points.index(name)]


@dataclass
class Lab:
    stock: Stock
    pipettes: dict[str, Pipette]
    tubes: dict[str, Tube]
    targets: dict[str, Target] = field(default_factory=dict)  # including every series' points
    series: list[Series] = field(default_factory=list)

    def with_target_lines(self, targets):
        """Returns a lab with the same stock and equipment, and just these targets."""
        return Lab(self.stock, self.pipettes, self.tubes, dict(targets))

    def series_of(self, name):
        return next((series for series in self.series if name in series.points), None)

    def is_largest(self, pipette):
        return pipette.highest == max(other.highest for other in self.pipettes.values())

    def add_series(self, name, first, count, factor=None, spacing=None):
        """Adds the points from the target `first` on, as README.md defines them, and stops before any that's too fine."""
        points = []
        for n in range(count):
            value = first.concentration / F(factor)**n if factor else first.concentration - n * spacing
            if factor and n > 0:
                value = F(Context(6, ROUND_HALF_UP).divide(value.numerator, value.denominator))
            if value * 10**12 % 1:
                break
            points.append(f"{name}{n + 1}")
            self.targets[points[-1]] = replace(first, concentration=value)
        self.series.append(Series(name, points, factor, spacing))


def example_lab():
    """Returns the stock and equipment of examples/fluorescein.txt, with no targets."""
    return Lab(Stock("10000", error="0.5", dead_volume="5", sold_by="25"),
               pipettes={"P20": Pipette("2", "20", step="0.02", relative_error="0.5", fixed_error="0.1"),
                         "P200": Pipette("20", "200", step="0.2", relative_error="0.5", fixed_error="0.3"),
                         "P1000": Pipette("100", "1000", step="2", relative_error="0.5", fixed_error="2")},
               tubes={"small": Tube("1500", dead_volume="10"), "large": Tube("15000", dead_volume="100")})


def serological_lab():
    """Returns the example's lab with a coarse, larger pipette too."""
    lab = example_lab()
    lab.pipettes["serological"] = Pipette("1000", "10000", step="100", relative_error="2", fixed_error="0")
    return lab


def ordinary_targets(rng):
    """Many of these can't be met in the serological lab, and those take the most searching."""
    return {f"S{n}": Target(f"{10**rng.uniform(-3, 3):.6f}", rng.choice(["50", "1000", "12000"]), rng.choice("2345"))
            for n in range(96)}


# Lowest, highest and step. Some are coarse, fixed, or have steps that don't divide the range.
PIPETTE_RANGES = [("0.2", "2", "0.002"), ("0.5", "10", "0.2"), ("2", "20", "0.02"), ("20", "200", "1"),
                  ("50", "50", "50"), ("100", "1000", "2"), ("1000", "1000", "1"), ("500", "5000", "70")]


def random_lab(rng):
    """Returns any stock and equipment, with up to twelve target lines."""
    pick = rng.choice
    stock = Stock(pick(["10000", "2500", "73.3"]), error=pick(["0", "0.5", "2"]),
                  dead_volume=pick(["0", "5"]), sold_by=pick(["1", "25"]))
    if stock.dead_volume >= stock.sold_by:  # Such a vial would be refused, so this stock isn't sold by the vial.
        stock.sold_by = None
    pipettes = {f"P{n}": Pipette(*settings, relative_error=pick(["0", "0.3", "1", "3"]),
                                 fixed_error=pick(["0", "0.01", "0.1"]))
                for n, settings in enumerate(rng.sample(PIPETTE_RANGES, rng.randint(1, 4)))}
    tubes = {f"T{capacity}": Tube(capacity, dead_volume=pick(["0", "10", "60"]))
             for capacity in rng.sample(["200", "1500", "2000", "15000"], rng.randint(1, 3))}

    lab, decades = Lab(stock, pipettes, tubes), pick([1, 3, 7])
    for n in range(rng.randint(1, 12)):
        diluted = f"{float(stock.concentration) / 10**rng.uniform(0, decades):.8f}"
        lab.targets[f"S{n}"] = Target(pick([0, stock.concentration] + [diluted] * 12),
                                      volume=pick(["20", "130", "500", "1000", "1450"]),
                                      tolerance=pick(["1", "3", "5", "10", "25"]))
    return lab


def random_lab_with_series(rng):
    """Returns any stock and equipment, with up to three series and some target lines among them."""
    lab = random_lab(rng)
    lines, lab.targets = lab.targets, {}
    for name in "ABC"[:rng.randint(1, 3)]:
        if lines and rng.random() < 0.5:
            lab.targets.update([lines.popitem()])
        strongest = F(f"{float(lab.stock.concentration) / 10**rng.uniform(-0.3, 3):.7f}")
        count = rng.choice([2, 3, 4, 5, 6, 8, 12])
        spacing = round(strongest / count, 7)
        step = rng.choice([{"spacing": spacing}] * 3 + [
            {"factor": factor} for factor in ["1.01", "1.5", "2", "2", "3.162278", "10", "75", "1000"]])
        if "spacing" in step and rng.random() < 0.5:
            strongest = spacing * (count - 1)  # It ends in a blank.
        first = Target(strongest, volume=rng.choice(["20", "130", "500", "1450"]),
                       tolerance=rng.choice(["3", "5", "10", "25"]))
        lab.add_series(name, first, count, **step)
    return lab
