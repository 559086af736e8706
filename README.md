# dilute

This command plans a set of dye standards from one concentrated stock, using only volumes that your pipettes can be set to. It adds intermediate tubes where a direct transfer would be too small to measure well. It prints the steps to follow at the bench, a guaranteed concentration range for each tube, and how much stock to order.

## A first run

Describe your stock, your equipment and the standards that you want in a file, such as lab.txt:

```
stock fluorescein: concentration 10 mM, error 0.5%, sold by 25 uL
pipette P20: range 2 uL to 20 uL, step 0.02 uL, error 0.5% + 0.1 uL
pipette P1000: range 100 uL to 1000 uL, step 2 uL, error 0.5% + 2 uL
tube microtube: capacity 1.5 mL, dead volume 10 uL
target A: concentration 200 uM, volume 500 uL, tolerance 5%
target B: concentration 1 uM, volume 500 uL, tolerance 8%
```

Then build the program, and give it that file:

    stet build
    tmp/main lab.txt

It prints this sheet:

```
STOCK
fluorescein, 10 mM (±0.5%)
Order 25 µL. The steps draw at most 15.5966 µL.

TREE
stock
├─ intermediate 1: 95.98 µM to 103.8 µM
│  └─ standard B
└─ standard A

STEPS
Add the diluent first. Mix each tube well before going on.
1. Make intermediate 1 in a new tube (microtube)
   Add 496 µL of diluent: P1000 set to 496 µL
   Add 5 µL of stock: P20 set to 5 µL
2. Make standard A in a new tube (microtube)
   Add 506 µL of diluent: P1000 set to 506 µL
   Add 10.32 µL of stock: P20 set to 10.32 µL
3. Make standard B in a new tube (microtube)
   Add 510 µL of diluent: P1000 set to 510 µL
   Add 5.16 µL of intermediate 1: P20 set to 5.16 µL

TARGETS
Target  Wanted      Nominal    Guaranteed range       Usable volume      Status
A       200 µM ±5%  199.9 µM   194.3 µM to 205.6 µM   at least 501.6 µL  met
B       1 µM ±8%    0.9996 µM  0.9299 µM to 1.074 µM  at least 500.4 µL  met
```

With no file, it reads standard input. It exits with 0 if every target is met, 1 if one isn't, 2 if the request can't be read, and 3 if the sheet can't be written. A target that isn't met gets no steps and uses no stock. The sheet says why, and suggests a tolerance that can be met if it finds one.

There's a [longer request](examples/fluorescein.txt) in examples/, with [its sheet](examples/fluorescein.sheet.txt).

## The request

Write one stock line, and a line for each pipette, tube size and target or series, in any order. A line that begins with `#` is a comment. A line ends at a line feed, a carriage return or the usual pair. A comment that holds any other line break (U+000B, U+000C, U+0085, U+2028 or U+2029) is refused.

| Line | Part | Meaning |
|-|-|-|
| stock | concentration | What the label says. The stock's name is optional. |
| | error | How far off the label may be. Without it, the label is taken as exact. |
| | dead volume | What a pipette can't get out of each vial. Without it, 0. |
| | sold by | The size of one vial, which has to be more than the dead volume. The order is the fewest vials that cover the most that the steps can draw. Without it, the order is one container, rounded up to 1 µL. |
| | on hand | How much of the same stock is in your one open vial. It may be more than `sold by`. Without it, 0. |
| pipette | range, step | Its settings. A fixed pipette has one volume, as in `range 50 uL`, and needs no step. |
| | error | The most that one stroke can be off: a percentage of the setting, a volume, or both. |
| tube | capacity | The most that may go in. Give less than the brim if you need room to mix. |
| | dead volume | What a pipette can't get out. Without it, 0. |
| target | concentration | 0 makes a blank. |
| | volume | How much you need to be able to pipette out. |
| | tolerance | How far from the concentration it may be, either way. |
| series | concentration | The first point's, which can't be 0. |
| | factor, spacing | One or the other. Each point is the one before divided by the factor, which is from 1.01 to 1000, or is weaker by the spacing. |
| | points | How many, from 2 to 24. |
| | volume, tolerance | As for a target. They apply to each point. |

Volumes are in L, mL, uL or nL. Concentrations are molar (M, mM, uM, nM, pM, fM), by mass (mg/mL to pg/mL, g/L to ng/L, ug/uL, ng/uL) or relative (`100x`), and a target's has to be of the same kind as the stock's. You can write µ for u.

### Stock that you already have

Add `on hand` to the stock's line:

    stock: concentration 10 mM, sold by 25 uL, on hand 50 uL

The order then counts only what you have to buy, or says "Order nothing." if you have enough:

    On hand: 50 µL. Use it first.
    Order 50 µL (2 vials of 25 µL). The steps draw at most 90.9 µL.
    When a vial has too little for a stroke, pipette what's left into the next.

Give all that's in the open vial. It keeps the stock's dead volume like any other, so with `dead volume 5 uL`, 50 µL on hand gives 45 µL, and 5 µL or less gives nothing. The sheet then says "That's all dead volume." in place of "Use it first.", and the rest of STOCK is as if you had none.

### A series

One line can ask for a whole calibration curve:

    series S: concentration 100 uM, factor 2, points 8, volume 200 uL, tolerance 5%
    series L: concentration 80 uM, spacing 20 uM, points 5, volume 200 uL, tolerance 5%

A series stands for the targets S1, S2 and so on. With a factor, each later point is worked out exactly from the first, and then rounded half up to six significant digits. With a spacing, a last point of 0 is a blank.

A series' standards may be made from any of its earlier ones, directly or through intermediates, which often saves stock. With the longer request's equipment, S draws 7.3 µL, where eight target lines draw 22.3 µL. You still get each standard's whole volume, and its "Usable volume" is what's left after all draws. A target line is never made from a standard, and nothing is drawn from it, so use target lines for check samples.

## How it plans

A pipette usually makes at most ten strokes for one liquid. It may make up to fifty where that meets a target that would otherwise be unmet, or at least halves the stock of its own target or series. Your largest pipette has no limit.

If all your pipettes are fixed, any target that can be met through one intermediate, with at most ten strokes for each liquid, is met. Swapping two target lines never changes the stock that's drawn, and the order of the tube lines doesn't matter. [NOTES.md](NOTES.md) has the rest of the rules.

## What's proved, and what's only tested

The guarantees assume that the stock and every stroke are within the errors that you gave, that tubes are mixed well, that volumes add up, and that no dye is lost or strays from tube to tube.

These are **proved**, whatever the pipettes deliver within those errors:
- Every transfer is a volume that its pipette can be set to.
- The real concentration in each tube is inside the range that's worked out for it.
- What you have on hand and the order cover all that's drawn from the stock, with a dead volume left in each vial, and one vial fewer wouldn't cover the most that can be drawn. For the same steps, having more on hand never makes the order larger.

These are **checked on every run**, wholly or in part, and it's proved that any plan that gets past the checks keeps them. A step or a change that fails a check is dropped, or stops the program before it prints anything.
- Only your own pipettes and tubes are used, and only your largest pipette makes more than fifty strokes for one liquid.
- No tube overflows, or gives more than it holds above its dead volume.
- A target is met only if its whole range is within tolerance, and its whole volume is left after all that's drawn from it.
- Nothing is drawn from a target line's standard, and dye that has been in a series' standard reaches no standards but that series' later ones.
- Compared with typing every point as a target line, using series never loses a target, and draws no more stock if the same targets are met.
- A target that's met as the only target line, with no series, is also met among any others. So is one that's given its suggested tolerance. If it took at most fifty strokes for each liquid as the only line, it's still met when you list a pipette that's larger than all your others.

The rest is **only tested**, apart from some proofs about single functions. That includes reading the request, working out a series' points, writing the sheet, the exit codes and the speed. It also includes that the search meets any target at all, how little stock it takes, the other rules under "How it plans", and that what you have on hand changes only the STOCK section. The scripts in test/ write requests for hundreds of made-up labs, and follow the printed sheets in exact fractions.

## Known limits

The search doesn't try every plan:
- It can miss a target that's only just possible, or take several times the stock that a target needs. It never uses two pipettes for one liquid.
- A target that's met only through another's intermediate can be lost when that other target changes.
- It can use a long run of strokes where a shorter one would do, such as 25 strokes of a P200 in place of five of a P1000.
- For a series, it tries only a few concentrations for intermediates, and mostly makes consecutive points from one tube, so it can miss a better plan.
- Asking for less volume can lose a series' point, though the same steps would do.
- Listing a larger pipette can lose a point that's met only as part of its series, or triple a series' stock.
- A series can make far more of a point than is needed, such as 6.8 mL for 1 mL.

The sheet doesn't warn of these:
- When a vial has too little for a stroke, you pipette what's left into the next. The order can count on carrying over less than any pipette can be set to.
- A vial is assumed to have room for all that's carried over, so one large stroke can mean pooling dozens of small vials.
- Your largest pipette can be asked for hundreds of strokes.
- A check sample can be made from the same intermediate as a series. A slip in making that tube moves them all alike, so the check sample wouldn't show it.

Large requests are slow:
- A 384-well plate of series takes about ten seconds and 140 MB. To keep to that, in a request with more than six series of 24 points, or 24 of twelve, a series is searched more coarsely if all its points can be met as target lines. That can cost a few percent more stock.
- Points that can't be met as target lines take longer. A plate of such series, or eight series with most of their points unmet, can take up to a minute.
