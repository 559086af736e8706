# Reviews

## 2027-01-08, after `on hand`
I found one small bug, which wastes a little stock. I found no setting that can't be made, wrong range, overflow, dry tube, short order or panic.

The inputs below are added to the stock, pipette and tube lines of examples/fluorescein.txt. "The serological pipette" is:

    pipette serological: range 1 mL to 10 mL, step 0.1 mL, error 2%

### What I tried
- `on hand` at 0, at and just above the dead volume, at 1,000 L, without `sold by`, twice, and misspelled in a dozen ways.
- The example cut short at every byte, doubled, with other line endings, with a BOM, in UTF-16, through a link and piped into the program again. Also a folder, a missing file and a full disk.
- 8,000 random requests at the limits, from 1 pL to 1,000 L, with stock errors and tolerances from 0 to 100%. Each got a sheet or a refusal.
- About 600 ordinary labs with series, followed in exact fractions by test/replay.py's checks, and again with the tube lines reversed. In ten, the checks stopped at a point near the finest concentration that can be held, whose "Nominal" or range was coarser than that script allows. The rest passed.
- About 5,400 series with one thing changed: another pipette, tube, point or target line, a looser tolerance, half the volume, or the same series twice.
- About 25,000 requests that mix series and target lines, for each line's stock and each tube's size. Two showed the bug.
- Series of up to 24 points, with up to eight pipettes and seven tubes. The slowest took 12 s.

### Bug: beside two series, a target line can take more stock than it would straight from the stock

    series S: concentration 200 uM, factor 10, points 8, volume 5 mL, tolerance 8%
    series T: concentration 10 uM, factor 5, points 6, volume 5 mL, tolerance 4%
    target Q: concentration 5 uM, volume 50 uL, tolerance 5%

**The right answer:** Q takes at most 3.6175 µL of stock. NOTES.md says "A target line never takes more stock than the recipe that's found for it straight from the stock", and with Q alone the program finds that recipe: 3.5 µL of stock in 7 mL.

**What it did:** It makes intermediate 1 from 5 µL of stock (at most 5.125 µL) and 10 mL of diluent, and uses it for Q alone, which is 60.8 µL of it, undiluted. That's 42% more stock for Q, and one more tube. The vials are the same here, but without `sold by` the order is 134 µL where 133 µL would do.

The same happens with the serological pipette and these lines. Q gets an intermediate of its own that draws 5.125 µL, where Q alone draws 3.3964 µL.

    series S: concentration 1 uM, factor 2, points 4, volume 1 mL, tolerance 5%
    series T: concentration 100 uM, factor 3, points 8, volume 5 mL, tolerance 8%
    target Q: concentration 75 uM, volume 50 uL, tolerance 5%

### For the owner to decide
The rules allow each of these, but each could hurt a user.

1. **A larger pipette can still cost a series a standard.** Rule 7 covers only a target that's met by itself. `series S: concentration 200 uM, factor 10, points 8, volume 1 mL, tolerance 6%` is wholly met, with at most 49 strokes for a liquid. With the serological pipette, S8 is NOT MET, and the order goes from two vials to three. Of 1,034 series, two lost a point this way. Should rule 7 cover a whole series?
2. **A larger pipette can nearly triple a series' stock.** `series S: concentration 1 uM, factor 2, points 8, volume 500 uL, tolerance 5%` draws 7.3159 µL, with 15 strokes of P1000 for one liquid. With the serological pipette it draws 19.5568 µL and takes one more tube, though those 15 strokes would be allowed, since they halve the stock. Of the 1,034, thirteen took 1.8 to 3 times the stock.
3. **Asking for less can lose a point.** `series S: concentration 100 uM, factor 4, points 7, volume 5 mL, tolerance 4%` is wholly met. With `volume 2.5 mL`, S7 is NOT MET, though the same steps would do.
4. **A check sample can share an intermediate with its curve.** With `series S: concentration 1 uM, factor 2, points 4, volume 200 uL, tolerance 8%` and `target QC: concentration 300 nM, volume 200 uL, tolerance 8%`, all five come from intermediate 1. A slip in making that tube moves them all alike, so QC wouldn't show it.
5. **The order can count on less than any pipette can be set to.** With `on hand 5.3 uL` and `target A: concentration 1 uM, volume 500 uL, tolerance 3.5%`, the steps draw up to 20.2 µL and one vial is ordered, which gives 20 µL. The rest depends on carrying over 0.3 µL, and the smallest pipette starts at 2 µL.
6. **A vial is assumed to have room for any amount.** `target A: concentration 5 mM, volume 1400 uL, tolerance 5%` takes one stroke of 712 µL from stock that's sold by 25 µL, so some 36 vials have to be pooled in one. The sheet doesn't warn of it.
7. **The largest pipette's strokes have no limit.** With P20 as the only pipette, `target A: concentration 10 uM, volume 10 mL, tolerance 5%` is met with 510 strokes of diluent.

## 2027-01-08, second review
I looked where the first review didn't: at whether a sheet keeps NOTES.md's rules on choosing a plan, at targets with a known answer, and at many series at once. I found two bugs. One orders more stock than is needed, and one is slow. I found no setting that can't be made, wrong range, overflow, dry tube or panic.

The inputs are again added to the stock, pipette and tube lines of examples/fluorescein.txt, unless they have their own.

### What I tried
- 12,000 ordinary requests, on benches with up to six pipettes and four tubes. I followed each sheet in floating point, and looked for one step that could be swapped for a better one: from a spare intermediate, with a shorter run of strokes, or with less liquid. The swaps below were checked again in exact fractions.
- 9,775 targets built from a known plan of one to four steps, each with a tenth more tolerance than that plan needs. All but 51 were met.
- 2,703 requests with the pipette lines reversed, and with the target or series lines reversed. The 1,116 with no series were also tried with smaller pipettes added, a better stock, a looser tolerance, and every target twice. None lost a target.
- The time for up to 128 series or 10,000 target lines, for a bench of twelve pipettes and eight tubes, and for 80 kinds of request with eight series of twelve points.
- Volumes with a decimal comma, an exponent, a thousands space, a sign, capitals or a comment after them. Each was refused with its line's number.

### Bug 1: a standard is made from the stock though an intermediate has enough to spare

    pipette F50: range 50 uL, error 0.5%
    target B: concentration 200 uM, volume 50 uL, tolerance 2%
    target C: concentration 200 uM, volume 1000 uL, tolerance 2%

**The right answer:** 3 vials, for a draw of 50.25 µL. NOTES.md says "An intermediate that has enough to spare is used before the stock is", and README.md says that the lines may come in any order. With the two target lines swapped, the program prints that plan, and makes both standards from intermediate 1.

**What it did:** It orders 6 vials, for a draw of 100.5 µL. Step 1 makes the same intermediate, which has over 1 mL to spare after C. Step 2 then makes B from another 50 µL of stock.

It also happens with the example's own pipettes, and with no tie:

    target B: concentration 200 uM, volume 50 uL, tolerance 2%
    target C: concentration 100 uM, volume 5000 uL, tolerance 10%

This orders 8 vials (152.757 µL), and makes C from the stock while over 4.7 mL of intermediate 1 is left unused. Three strokes of P1000 at 874 µL from that intermediate, and three of diluent, give C at 97.3 to 102.8 µM. That takes 6 vials (100.8 µL).

Of the 12,000 requests, 54 had such a standard, and five of those had a series.

### Bug 2: a 384-well plate of series takes two minutes
Sixteen lines like this one, named R0_ to R15_, at 100, 99 and so on down to 85 µM:

    series R0_: concentration 100 uM, factor 2, points 24, volume 50 uL, tolerance 10%

**The right answer:** A sheet in seconds. One such series takes 2.7 s, and 384 such points as target lines take 0.1 s. The ticket for series asked for "a few seconds" for eight series of twelve points.

**What it did:** It printed nothing for 122 s on an idle machine, and then a sheet with every point met. With every series at 100 µM, four take 24 s, eight take 58 s and sixteen take 90 s.

Eight series of twelve points can miss the ticket's aim too. With `concentration 100 uM, factor 3, points 12, volume 20 uL, tolerance 5%` they take 14 s. The slowest that I found was `concentration 10 uM, factor 10, points 12, volume 10 uL, tolerance 4%`, at 24 s.

### For the owner to decide
README.md or NOTES.md allows each of these, or says nothing of it.

1. **A long run of strokes can be needless.** `target B: concentration 75 nM, volume 100 uL, tolerance 8%` gets 4.865 mL of diluent in 25 strokes of P200. Five of P1000 at 974 µL meet it with the same stock. With F50 from bug 1, `series S: concentration 10 uM, factor 10, points 6, volume 1000 uL, tolerance 5%` has three intermediates that each take 50 strokes of P200. Should each long run have to pay its way, and not just the plan as a whole?
2. **A series can make several times too much, for nothing.** `series S: concentration 5 uM, factor 5, points 4, volume 1000 uL, tolerance 8%` makes 6.8 mL of S4, in eight strokes. From the same S1, 15.34 µL and two strokes of 952 µL make 1.9 mL, in three. About 360 of the 12,000 had a point at over twice the volume that's needed, where a recipe within that limit took no more strokes. The worst was 21 mL for 1 mL.
3. **Fixed pipettes can lose an easy target, and then the suggested tolerance is far too loose.** This whole request is NOT MET, "but 13.4% can be met". Two steps of 1 mL in 2 mL meet it to within 1%, and the program finds them if A is the first point of a series with factor 3.

       stock: concentration 9 mM
       pipette F: range 1 mL, error 0.3%
       tube T: capacity 5 mL, dead volume 50 uL
       target A: concentration 1 mM, volume 1 mL, tolerance 5%

4. **A comment that ends in a lone carriage return hides the next line.** In a file whose other lines end in line feeds, a target after `# standards` and a carriage return is left off the sheet, with no warning and exit 0.
