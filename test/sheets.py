"""Follows a printed sheet in exact fractions, and checks it. This is a helper, and not a test.

It shares nothing with the program, so it also covers reading the request and writing the sheet.
"""
import re
from dataclasses import dataclass, replace
from fractions import Fraction as F
from itertools import product

from program import PERCENT, ask, quantity


@dataclass
class Delivery:
    least: F = 0
    nominal: F = 0
    most: F = 0


@dataclass
class Contents:
    source: str | None
    low: F
    nominal: F
    high: F
    left: F = 0  # the least that can still be pipetted out. The stock's starts at 0, and goes below it.
    taken: F = 0  # the most that the tube took from its source


def follow_transfer(line, lab):
    """Returns the liquid, and how much of it is delivered."""
    total, liquid, name, setting, strokes = re.fullmatch(
        r"   Add (.+) of (.+): (.+) set to (\S+ \w+)(?:, (\d+) times)?", line).groups()
    pipette, setting, strokes = lab.pipettes[name], quantity(setting), int(strokes or 1)
    assert pipette.lowest <= setting <= pipette.highest and (setting - pipette.lowest) % pipette.step == 0, line
    assert quantity(total) == setting * strokes, line
    assert (strokes - 1) * pipette.top_setting < strokes * setting, f"too many strokes: {line}"
    assert strokes <= 50 or lab.is_largest(pipette), line
    off = setting * pipette.relative_error / 100 + pipette.fixed_error
    return liquid, Delivery((setting - off) * strokes, setting * strokes, (setting + off) * strokes)


def follow_steps(sheet, lab):
    """Returns what the stock and each new tube hold at the end, by their labels."""
    label, error = lab.stock.concentration, lab.stock.error
    bench = {"stock": Contents(None, label * (1 - error / 100), label, label * (1 + error / 100))}
    steps = re.findall(r"^(\d+)\. Make (.+) in a new tube \((.+)\)\n((?:   .*\n)+)", sheet, re.M)
    for number, name, tube_name, adds in steps:
        assert int(number) == len(bench) and name not in bench, f"{name} is misnumbered or made twice"
        transfers = [follow_transfer(line, lab) for line in adds.splitlines()]
        first_liquid, _ = transfers[0]
        _, diluent = transfers.pop(0) if first_liquid == "diluent" else (None, Delivery())
        [(source_name, dye)] = transfers or [(None, Delivery())]

        tube = lab.tubes[tube_name]
        assert dye.most + diluent.most <= tube.capacity, f"{name} overflows"
        source = bench[source_name or "stock"]
        source.left -= dye.most
        assert source is bench["stock"] or source.left >= 0, f"{source_name} runs dry"
        corners = [strength * poured / (poured + added) for strength, poured, added
                   in product([source.low, source.high], [dye.least, dye.most], [diluent.least, diluent.most])]
        nominal = source.nominal * dye.nominal / (dye.nominal + diluent.nominal)
        bench[name] = Contents(source_name, min(corners), nominal, max(corners),
                               left=dye.least + diluent.least - tube.dead_volume, taken=dye.most)
    return bench


def check_sources(bench, lab):
    """Checks where each standard's dye has been, and the order and the numbers of the steps."""
    def history(name):
        return [*history(bench[name].source), name] if name else []

    def standards(names):
        return [name.removeprefix("standard ") for name in names if name.startswith("standard")]

    order = [name for name in bench if not standards(history(name))]
    for target in lab.targets:
        if f"standard {target}" in bench:
            tubes = history(f"standard {target}")
            series = lab.series_of(target)
            earlier = series.points_before(target) if series else []
            assert set(standards(tubes[:-1])) <= set(earlier), f"{target} is drawn from the wrong standard"
            order += [name for name in tubes if name not in order]
    assert order == list(bench), "the steps are out of order"
    intermediates = [name for name in bench if name.startswith("intermediate")]
    assert intermediates == [f"intermediate {n + 1}" for n in range(len(intermediates))]


def check_range(text, name, bench, measure):
    low, high = (quantity(end, measure) for end in text.split(" to "))
    real = bench[name]
    assert low <= real.low and real.high <= high, f"{name} can leave its range"
    assert low >= real.low * F("0.998") and high <= real.high * F("1.002"), f"{name}'s range is loose"
    return low, high


def check_tree(sheet, bench, measure):
    """Returns how many intermediates there are."""
    path, drawn_sources, intermediates = ["stock"], {}, []
    for indent, name, printed_range in re.findall(r"^([│ ]*)[├└]─ ([^:\n]+)(?:: (.+))?$", sheet, re.M):
        path[len(indent) // 3 + 1:] = [name]
        drawn_sources[name] = path[-2]
        if name.startswith("intermediate"):
            check_range(printed_range, name, bench, measure)
            intermediates.append(name)

    sources = {name: contents.source for name, contents in bench.items() if contents.source}
    assert drawn_sources == (sources if set(sources.values()) - {"stock"} else {}), "the tree doesn't match the steps"
    assert set(intermediates) <= set(sources.values()), "an intermediate is made for nothing"
    return len(intermediates)


def check_targets(sheet, bench, measure, lab):
    """Returns the names of the targets that are met."""
    met = set()
    for name, target in lab.targets.items():
        wanted, volume, tolerance = target.concentration, target.volume, target.tolerance
        _, asked, nominal, printed_range, usable, status = re.split(r"  +", re.search(rf"^{name}  .*", sheet, re.M)[0])
        concentration, share = asked.split(" ±")
        assert (quantity(concentration, measure), quantity(share, PERCENT)) == (wanted, tolerance), asked
        if status == "met":
            met.add(name)
            real = bench[f"standard {name}"]
            for end in check_range(printed_range, f"standard {name}", bench, measure):
                assert abs(end - wanted) <= wanted * tolerance / 100, f"{name} isn't met"
            assert abs(quantity(nominal, measure) - real.nominal) <= real.nominal * F("0.0005"), nominal
            assert max(volume, real.left * F("0.998")) <= quantity(usable.removeprefix("at least ")) <= real.left
        else:
            reason = re.search(rf"^{name}: (.*)", sheet, re.M)[1]
            is_too_strong = wanted > lab.stock.concentration
            is_too_large = all(volume + tube.dead_volume > tube.capacity for tube in lab.tubes.values())
            assert status == "NOT MET" and ("stronger than" in reason) == is_too_strong
            assert ("no tube holds" in reason) == (is_too_large and not is_too_strong)
    return met


def check_order(sheet, bench, measure, stock, on_hand=0):
    """Returns the volume that's ordered."""
    dead, sold_by = stock.dead_volume, stock.sold_by
    printed_label, printed_error = re.match(r"STOCK\ndye, (.+) \((?:taken as exact|±(.+)%)\)\n", sheet).groups("0")
    assert (quantity(printed_label, measure), F(printed_error)) == (stock.concentration, stock.error)

    drawn = -bench["stock"].left
    lines = sheet.split("\n\n")[0].split("\n", 2)[2]
    if not drawn:
        assert lines == "None is needed."
        return 0

    printed_on_hand, advice, order, count, size, printed_draw, printed_dead, in_each, carry_over = re.fullmatch(
        r"(?:On hand: (\S+ \w+)\. (.+)\.\n)?"
        r"Order (?:nothing|(\S+ \w+)(?: \((\d+) vials of (.+)\))?)\. The steps draw at most (\S+ \w+)"
        r"(?:, and (\S+ \w+)( in each vial)? is dead volume)?\.(\nWhen a vial .*)?", lines).groups()
    assert (printed_on_hand and quantity(printed_on_hand)) == (on_hand or None)
    assert not on_hand or advice == ("Use it first" if on_hand > dead else "That's all dead volume")
    ordered, printed_draw, printed_dead = map(quantity, [order or "0 L", printed_draw, printed_dead or "0 L"])
    assert 0 <= printed_draw - drawn < F("0.001") and printed_dead == dead
    lacking = printed_draw - max(on_hand - dead, 0)
    if lacking <= 0:
        vials = 0
        assert not order
    elif sold_by:
        vials = ordered / sold_by
        assert vials % 1 == 0 and (vials - 1) * (sold_by - dead) < lacking <= vials * (sold_by - dead)
    else:
        vials = 1
        assert ordered % 1 == 0 and 0 <= ordered - lacking - dead < 1

    if vials > 1:
        assert (int(count), quantity(size)) == (vials, sold_by)
    else:
        assert not count
    uses_several = vials + (on_hand > dead) > 1
    assert (bool(in_each), bool(carry_over)) == (uses_several and dead > 0, uses_several)
    return ordered


@dataclass
class Outcome:
    met: set[str]
    intermediates: int
    stock_drawn: F


def replay(lab):
    """Asks for the lab's sheet and checks all of it, and then tries any tolerances that it suggests."""
    answer = ask(lab)
    sheet, measure = answer.sheet, answer.measure
    with answer.shown_on_failure():
        bench = follow_steps(sheet, lab)
        check_sources(bench, lab)
        intermediates = check_tree(sheet, bench, measure)
        met = check_targets(sheet, bench, measure, lab)
        check_order(sheet, bench, measure, lab.stock)
        assert len(bench) == 1 + len(met) + intermediates
        assert (answer.exit_code, answer.errors) == (0 if len(met) == len(lab.targets) else 1, "")

    # A suggested tolerance is at the edge of what's possible, which is where a slip would show.
    if suggested := dict(re.findall(r"^(\S+): .* but (.+)% can be met", sheet, re.M)):
        loosened = {name: replace(target, tolerance=suggested.get(name, target.tolerance))
                    for name, target in lab.targets.items()}
        assert replay(lab.with_target_lines(loosened)).met >= set(suggested), answer.request
    return Outcome(met, intermediates, -bench["stock"].left)
