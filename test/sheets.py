"""Follows a printed sheet in exact fractions, and checks it. This is a helper, and not a test.

It shares nothing with the program, so it also covers reading the request and writing the sheet.
"""
import re
from dataclasses import make_dataclass
from fractions import Fraction as F
from itertools import product

from labs import series_of
from program import PERCENT, ask, quantity

# `left` is the least that can still be pipetted out. The stock's starts at 0, and goes below it.
# `taken` is the most that the tube took from its source.
Contents = make_dataclass("Contents", ["source", "low", "nominal", "high", "left", "taken"])


def follow_transfer(line, pipettes):
    """Returns the liquid, and the least, the nominal and the most that's delivered."""
    total, liquid, pipette, setting, strokes = re.fullmatch(
        r"   Add (.+) of (.+): (.+) set to (\S+ \w+)(?:, (\d+) times)?", line).groups()
    lowest, highest, step, percent, fixed = map(F, pipettes[pipette])
    setting, strokes = quantity(setting), int(strokes or 1)
    assert lowest <= setting <= highest and (setting - lowest) % step == 0, line
    assert quantity(total) == setting * strokes, line
    assert (strokes - 1) * (highest - (highest - lowest) % step) < strokes * setting, f"too many strokes: {line}"
    assert strokes <= 50 or highest == max(F(other[1]) for other in pipettes.values()), line
    off = setting * percent / 100 + fixed
    return liquid, ((setting - off) * strokes, setting * strokes, (setting + off) * strokes)


def follow_steps(sheet, stock, pipettes, tubes):
    """Returns what the stock and each new tube hold at the end."""
    label, error = map(F, stock[:2])
    bench = {"stock": Contents(None, label * (1 - error / 100), label, label * (1 + error / 100), 0, 0)}
    for number, name, tube, adds in re.findall(r"^(\d+)\. Make (.+) in a new tube \((.+)\)\n((?:   .*\n)+)", sheet, re.M):
        assert int(number) == len(bench) and name not in bench, f"{name} is misnumbered or made twice"
        transfers = [follow_transfer(line, pipettes) for line in adds.splitlines()]
        diluent = transfers.pop(0)[1] if transfers[0][0] == "diluent" else (0, 0, 0)
        [(source_name, dye)] = transfers or [(None, (0, 0, 0))]

        capacity, dead = map(F, tubes[tube])
        assert dye[2] + diluent[2] <= capacity, f"{name} overflows"
        source = bench[source_name or "stock"]
        source.left -= dye[2]
        assert source is bench["stock"] or source.left >= 0, f"{source_name} runs dry"
        corners = [c * v / (v + d) for c, v, d in product([source.low, source.high], dye[::2], diluent[::2])]
        nominal = source.nominal * dye[1] / (dye[1] + diluent[1])
        bench[name] = Contents(source_name, min(corners), nominal, max(corners), dye[0] + diluent[0] - dead, dye[2])
    return bench


def check_sources(bench, targets, series):
    """Checks where each standard's dye has been, and the order and the numbers of the steps."""
    def history(name):
        return [*history(bench[name].source), name] if name else []

    def standards(names):
        return [name.removeprefix("standard ") for name in names if name.startswith("standard")]

    order = [name for name in bench if not standards(history(name))]
    for target in targets:
        if f"standard {target}" in bench:
            tubes = history(f"standard {target}")
            curve = series_of(target, series)
            earlier = curve.points[:curve.points.index(target)] if curve else []
            assert set(standards(tubes[:-1])) <= set(earlier), f"{target} is drawn from the wrong standard"
            order += [name for name in tubes if name not in order]
    assert order == list(bench), "the steps are out of order"
    intermediates = [name for name in bench if name.startswith("intermediate")]
    assert intermediates == [f"intermediate {n + 1}" for n in range(len(intermediates))]


def check_range(text, name, bench, measure):
    low, high = (quantity(end, measure) for end in text.split(" to "))
    real = bench[name]
    assert low <= real.low and real.high <= high, f"{name} can leave its range"
    assert low >= real.low * F("0.998") and high <= real.high * F("1.002"), f"{name}'s range is loose"
    return low, high


def check_tree(sheet, bench, measure):
    """Returns how many intermediates there are."""
    path, drawn_sources, intermediates = ["stock"], {}, []
    for indent, name, printed_range in re.findall(r"^([│ ]*)[├└]─ ([^:\n]+)(?:: (.+))?$", sheet, re.M):
        path[len(indent) // 3 + 1:] = [name]
        drawn_sources[name] = path[-2]
        if name.startswith("intermediate"):
            check_range(printed_range, name, bench, measure)
            intermediates.append(name)

    sources = {name: contents.source for name, contents in bench.items() if contents.source}
    assert drawn_sources == (sources if set(sources.values()) - {"stock"} else {}), "the tree doesn't match the steps"
    assert set(intermediates) <= set(sources.values()), "an intermediate is made for nothing"
    return len(intermediates)


def check_targets(sheet, bench, measure, stock, tubes, targets):
    """Returns the names of the targets that are met."""
    met = set()
    for name, values in targets.items():
        wanted, volume, tolerance = map(F, values)
        _, asked, nominal, printed_range, usable, status = re.split(r"  +", re.search(rf"^{name}  .*", sheet, re.M)[0])
        concentration, share = asked.split(" ±")
        assert (quantity(concentration, measure), quantity(share, PERCENT)) == (wanted, tolerance), asked
        if status == "met":
            met.add(name)
            real = bench[f"standard {name}"]
            for end in check_range(printed_range, f"standard {name}", bench, measure):
                assert abs(end - wanted) <= wanted * tolerance / 100, f"{name} isn't met"
            assert abs(quantity(nominal, measure) - real.nominal) <= real.nominal * F("0.0005"), nominal
            assert max(volume, real.left * F("0.998")) <= quantity(usable.removeprefix("at least ")) <= real.left
        else:
            reason = re.search(rf"^{name}: (.*)", sheet, re.M)[1]
            assert status == "NOT MET" and ("stronger than" in reason) == (wanted > F(stock[0]))
            is_too_large = all(volume + F(dead) > F(size) for size, dead in tubes.values())
            assert ("no tube holds" in reason) == (is_too_large and wanted <= F(stock[0]))
    return met


def check_order(sheet, bench, measure, stock, on_hand=0):
    """Returns the volume that's ordered."""
    label, error, dead, sold_by = (F(value or 0) for value in stock)
    printed_label, printed_error = re.match(r"STOCK\ndye, (.+) \((?:taken as exact|±(.+)%)\)\n", sheet).groups("0")
    assert (quantity(printed_label, measure), F(printed_error)) == (label, error)

    drawn = -bench["stock"].left
    lines = sheet.split("\n\n")[0].split("\n", 2)[2]
    if not drawn:
        assert lines == "None is needed."
        return 0

    printed_on_hand, advice, order, count, size, printed_draw, printed_dead, in_each, carry_over = re.fullmatch(
        r"(?:On hand: (\S+ \w+)\. (.+)\.\n)?"
        r"Order (?:nothing|(\S+ \w+)(?: \((\d+) vials of (.+)\))?)\. The steps draw at most (\S+ \w+)"
        r"(?:, and (\S+ \w+)( in each vial)? is dead volume)?\.(\nWhen a vial .*)?", lines).groups()
    assert (printed_on_hand and quantity(printed_on_hand)) == (on_hand or None)
    assert not on_hand or advice == ("Use it first" if on_hand > dead else "That's all dead volume")
    ordered, printed_draw, printed_dead = map(quantity, [order or "0 L", printed_draw, printed_dead or "0 L"])
    assert 0 <= printed_draw - drawn < F("0.001") and printed_dead == dead
    lacking = printed_draw - max(on_hand - dead, 0)
    if lacking <= 0:
        vials = 0
        assert not order
    elif sold_by:
        vials = ordered / sold_by
        assert vials % 1 == 0 and (vials - 1) * (sold_by - dead) < lacking <= vials * (sold_by - dead)
    else:
        vials = 1
        assert ordered % 1 == 0 and 0 <= ordered - lacking - dead < 1

    if vials > 1:
        assert (int(count), quantity(size)) == (vials, sold_by)
    else:
        assert not count
    uses_several = vials + (on_hand > dead) > 1
    assert (bool(in_each), bool(carry_over)) == (uses_several and dead > 0, uses_several)
    return ordered


def run(stock, pipettes, tubes, targets, series=()):
    """Returns the names of the targets that were met, and the intermediates and stock that they took."""
    measure, request, done = ask(stock, pipettes, tubes, targets, series)
    sheet = done.stdout
    try:
        bench = follow_steps(sheet, stock, pipettes, tubes)
        check_sources(bench, targets, series)
        intermediates = check_tree(sheet, bench, measure)
        met = check_targets(sheet, bench, measure, stock, tubes, targets)
        check_order(sheet, bench, measure, stock)
        assert len(bench) == 1 + len(met) + intermediates
        assert (done.returncode, done.stderr) == (0 if len(met) == len(targets) else 1, "")
    except Exception:
        print(request, sheet, done.stderr, sep="\n\n")
        raise

    # A suggested tolerance is at the edge of what's possible, which is where a slip would show.
    if suggested := dict(re.findall(r"^(\S+): .* but (.+)% can be met", sheet, re.M)):
        loosened = {name: (*values[:2], suggested.get(name, values[2])) for name, values in targets.items()}
        assert run(stock, pipettes, tubes, loosened)[0] >= set(suggested), request
    return met, intermediates, -bench["stock"].left
