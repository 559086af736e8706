# dilute

Plans a set of dye standards from one concentrated stock, using only volumes that your pipettes can be set to. It adds intermediate tubes where a direct transfer would be too small to measure well, and prints bench steps, a guaranteed concentration range for each tube, and how much stock to order.

    stet build
    tmp/main examples/fluorescein.txt

That prints [this sheet](examples/fluorescein.sheet.txt). With no file, it reads standard input. It exits with 0 if every target is met, 1 if one isn't, 2 if the request can't be read, and 3 if the sheet can't be written.

## The request

Write one stock line, and a line for each pipette, tube size and target or series, in any order. A line that begins with `#` is a comment. A line ends at a line feed, a carriage return or the usual pair. A comment that holds any other line break (U+000B, U+000C, U+0085, U+2028 or U+2029) is refused.

    stock fluorescein: concentration 10 mM, error 0.5%, dead volume 5 uL, sold by 25 uL
    pipette P20: range 2 uL to 20 uL, step 0.02 uL, error 0.5% + 0.1 uL
    pipette P1000: range 100 uL to 1000 uL, step 2 uL, error 0.5% + 2 uL
    tube microtube: capacity 1.5 mL, dead volume 10 uL
    target A: concentration 2 uM, volume 500 uL, tolerance 6%

| Line | Part | Meaning |
|-|-|-|
| stock | concentration | What the label says. The stock's name is optional. |
| | error | How far off the label may be. Without it, the label is taken as exact. |
| | dead volume | What a pipette can't get out of each vial. Without it, 0. |
| | sold by | The size of one vial, which has to be more than the dead volume. The order is the fewest vials that cover the most that the steps can draw. Without it, the order is one container, rounded up to 1 µL. |
| | on hand | How much of the same stock is in your one open vial. It may be more than `sold by`. Without it, 0. |
| pipette | range, step | Its settings. A fixed pipette has one volume, as in `range 50 uL`, and needs no step. |
| | error | The most that one stroke can be off: a percentage of the setting, a volume, or both. |
| tube | capacity | The most that may go in. Give less than the brim if you need room to mix. |
| | dead volume | What a pipette can't get out. Without it, 0. |
| target | concentration | 0 makes a blank. |
| | volume | How much you need to be able to pipette out. |
| | tolerance | How far from the concentration it may be, either way. |
| series | concentration | The first point's, which can't be 0. |
| | factor, spacing | One or the other. Each point is the one before divided by the factor, which is from 1.01 to 1000, or is weaker by the spacing. |
| | points | How many, from 2 to 24. |
| | volume, tolerance | As for a target. They apply to each point. |

Volumes are in L, mL, uL or nL. Concentrations are molar (M, mM, uM, nM, pM, fM), by mass (mg/mL to pg/mL, g/L to ng/L, ug/uL, ng/uL) or relative (`100x`), and a target's has to be of the same kind as the stock's. You can write µ for u.

A pipette usually makes at most ten strokes for one liquid. It may make up to fifty where that meets a target that would otherwise be unmet, or at least halves the stock of its own target or series. Your largest pipette has no limit.

No standard takes stock if one step from an intermediate's spare liquid would make it, within the usual limit of strokes. Swapping two target lines never changes the stock that's drawn. If all your pipettes are fixed, any target that can be met through one intermediate, with at most ten strokes for each liquid, is met.

A target that isn't met gets no steps and uses no stock. The sheet says why, and suggests a tolerance that can be met if it finds one.

## Stock that you already have

    stock: concentration 10 mM, sold by 25 uL, on hand 50 uL

The order then counts only what you have to buy, or says "Order nothing." if you have enough:

    On hand: 50 µL. Use it first.
    Order 50 µL (2 vials of 25 µL). The steps draw at most 90.9 µL.
    When a vial has too little for a stroke, pipette what's left into the next.

Give all that's in the open vial. It keeps the stock's dead volume like any other, so with `dead volume 5 uL`, 50 µL on hand gives 45 µL, and 5 µL or less gives nothing. The sheet then says "That's all dead volume." in place of "Use it first.", and the rest of STOCK is as if you had none. What you have on hand changes only the STOCK section.

## A series

    series S: concentration 100 uM, factor 2, points 8, volume 200 uL, tolerance 5%
    series L: concentration 80 uM, spacing 20 uM, points 5, volume 200 uL, tolerance 5%

A series stands for the targets S1, S2 and so on. With a factor, each later point is worked out exactly from the first, and then rounded half up to six significant digits. With a spacing, a last point of 0 is a blank.

Its standards may be made from any of its earlier ones, directly or through intermediates, which often saves stock. On the example's bench, S draws 7.3 µL, where eight target lines draw 22.3 µL. You still get each standard's whole volume, and its "Usable volume" is what's left after all draws. Nothing is drawn from a target line's standard, and no target line is made from a series' standard, so use target lines for independent check samples.

A 384-well plate of series takes about ten seconds or less, since a request with more than six series of 24 points, or 24 of twelve, is searched more coarsely, which can cost a few percent of the stock. A series with a point that can't be met as a target line still gets the full search, so a plate of those takes about half a minute.

## How sure it is

The guarantees assume that the stock and every stroke are within the errors that you gave, that tubes are mixed well, that volumes add up, and that no dye is lost or strays from tube to tube. When a vial has too little for a stroke, you pipette what's left into the next, and a vial is assumed to have room for what's carried over.

**Proved** (src/guarantees.stet), whatever the pipettes deliver within those errors, to the picoliter:
- Every transfer is a volume that its pipette can be set to.
- The real concentration in each tube is inside the range that's worked out for it.
- What you have on hand and the order together cover all that's drawn from the stock, with a dead volume left in each vial, counting the open one. One vial fewer wouldn't cover the most that can be drawn, and nothing is ordered if you have enough.
- For the same steps, having more on hand never makes the order larger.

**Checked on every step** as it's added to the plan. A step that failed would stop the program before it printed anything. It's proved that the check is enough for these:
- Only your own pipettes and tubes are used.
- No tube overflows, or gives more than it holds above its dead volume.
- A target is met only if its whole range is within tolerance, and its whole volume is there to use after all that's drawn from it.
- Nothing is drawn from a target line's standard. Dye that has been in a series' standard reaches no other standard but that series' later ones, even through intermediates. A check sample may still be made from the same intermediate as a series.

**Proved about the search,** as long as it finishes without stopping the program (src/proofs/):
- Compared with typing every point as a target line, using series never loses a target, and draws no more stock if the same targets are met. The program plans the target lines first, and drops any change that fails this check.
- A target that's met by itself is met among any others, with the same stock, pipettes and tubes. So is one that's given its suggested tolerance.
- A target that's met by itself, with at most fifty strokes for each liquid, is still met when you list a pipette that's larger than all your others.
- Only your largest pipette makes more than fifty strokes for one liquid.

The last pass, which makes standards from spare liquid, isn't proved to keep these rules. Its result is checked on every run, and the program would stop if a target were lost or the stock went up.

"By itself" means as the only target line, with no series. A point that's met only as part of its series isn't covered, and listing a larger pipette can lose it. A target that's met only through another's intermediate can be lost when that one changes. That the search meets any target at all is only tested.

**Proved of one function each.** That the rest of the program uses these answers properly is only tested.
- A request is accepted only if every target is in the stock's kind of unit.
- A transfer has no more strokes than its pipette needs. Where the usual limit applies, only your largest pipette makes more than ten.
- The first try at a target line's standard makes at most twice what's needed, which is your volume plus the tube's dead volume. You may get a later try's instead, which can be far larger.
- The steps list each tube once, and before any tube that's made from it.
- Rounding for the sheet never narrows a range, takes a met target's range out of tolerance, or overstates what's left of a standard.

**Only tested:**
- That every target you list is read, or the request is refused, whichever line breaks it has.
- Reading numbers and units, and working out a series' points and which targets they are. The proofs start from the numbers as they were read. Each unit's size is compared with what its SI prefixes say.
- Writing the sheet's text, and the exit codes. test/replay.py writes requests for 400 made-up labs in every unit, and follows the printed sheets in exact fractions. It checks the settings, strokes, volumes, ranges, tree and order again, and tries each suggested tolerance. test/series.py does that for 150 labs with series, checks where each standard's dye has been and when each intermediate is made, and compares them with target lines.
- That what you have on hand changes only the STOCK section, though the search is never given that amount. test/on_hand.py gives 60 labs several amounts each, checks each order, and compares the rest of the sheet and the exit code.
- That no stock is taken where one step from an intermediate would do, that a target line takes no more stock than it does by itself, and that the order of the target lines doesn't change the stock. test/thrift.py checks these on 190 labs' sheets, trying every setting of every pipette for such a step.
- That fixed pipettes meet what one intermediate can. The test builds targets from two known steps.
- The time for a plate of series, which test/plates.py takes in five layouts.
- Finding a plan, and choosing among plans. The tests check that the order of the tubes doesn't matter, that another tube never loses a standard that can be made in one step, that a larger pipette doesn't double the stock that a target takes by itself, that the usual limit of ten strokes is passed only to meet a target or halve its stock, and that a plan takes no more stock than making each standard straight from it. The search isn't exhaustive. It can miss a target that's only just possible, take several times the stock for one, or use a long run of strokes where a shorter one would do. It also never uses two pipettes for one liquid.
- How much a series saves, and that it adds no tube or long run that doesn't pay. Its search tries only a few concentrations for intermediates, and mostly makes consecutive points from one tube, so it can miss a better plan. Listing a larger pipette can triple a series' stock.
