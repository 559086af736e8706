# Reviews

## 2027-01-08, after `on hand`
I found one small bug, which wastes a little stock. I found no setting that can't be made, wrong range, overflow, dry tube, short order or panic.

The inputs below are added to the stock, pipette and tube lines of examples/fluorescein.txt. "The serological pipette" is:

    pipette serological: range 1 mL to 10 mL, step 0.1 mL, error 2%

### What I tried
- `on hand` at 0, at and just above the dead volume, at 1,000 L, without `sold by`, twice, and misspelled in a dozen ways.
- The example cut short at every byte, doubled, with other line endings, with a BOM, in UTF-16, through a link and piped into the program again. Also a folder, a missing file and a full disk.
- 8,000 random requests at the limits, from 1 pL to 1,000 L, with stock errors and tolerances from 0 to 100%. Each got a sheet or a refusal.
- About 600 ordinary labs with series, followed in exact fractions by test/replay.py's checks, and again with the tube lines reversed. In ten, the checks stopped at a point near the finest concentration that can be held, whose "Nominal" or range was coarser than that script allows. The rest passed.
- About 5,400 series with one thing changed: another pipette, tube, point or target line, a looser tolerance, half the volume, or the same series twice.
- About 25,000 requests that mix series and target lines, for each line's stock and each tube's size. Two showed the bug.
- Series of up to 24 points, with up to eight pipettes and seven tubes. The slowest took 12 s.

### Bug: beside two series, a target line can take more stock than it would straight from the stock

    series S: concentration 200 uM, factor 10, points 8, volume 5 mL, tolerance 8%
    series T: concentration 10 uM, factor 5, points 6, volume 5 mL, tolerance 4%
    target Q: concentration 5 uM, volume 50 uL, tolerance 5%

**The right answer:** Q takes at most 3.6175 µL of stock. NOTES.md says "A target line never takes more stock than the recipe that's found for it straight from the stock", and with Q alone the program finds that recipe: 3.5 µL of stock in 7 mL.

**What it did:** It makes intermediate 1 from 5 µL of stock (at most 5.125 µL) and 10 mL of diluent, and uses it for Q alone, which is 60.8 µL of it, undiluted. That's 42% more stock for Q, and one more tube. The vials are the same here, but without `sold by` the order is 134 µL where 133 µL would do.

The same happens with the serological pipette and these lines. Q gets an intermediate of its own that draws 5.125 µL, where Q alone draws 3.3964 µL.

    series S: concentration 1 uM, factor 2, points 4, volume 1 mL, tolerance 5%
    series T: concentration 100 uM, factor 3, points 8, volume 5 mL, tolerance 8%
    target Q: concentration 75 uM, volume 50 uL, tolerance 5%

### For the owner to decide
The rules allow each of these, but each could hurt a user.

1. **A larger pipette can still cost a series a standard.** Rule 7 covers only a target that's met by itself. `series S: concentration 200 uM, factor 10, points 8, volume 1 mL, tolerance 6%` is wholly met, with at most 49 strokes for a liquid. With the serological pipette, S8 is NOT MET, and the order goes from two vials to three. Of 1,034 series, two lost a point this way. Should rule 7 cover a whole series?
2. **A larger pipette can nearly triple a series' stock.** `series S: concentration 1 uM, factor 2, points 8, volume 500 uL, tolerance 5%` draws 7.3159 µL, with 15 strokes of P1000 for one liquid. With the serological pipette it draws 19.5568 µL and takes one more tube, though those 15 strokes would be allowed, since they halve the stock. Of the 1,034, thirteen took 1.8 to 3 times the stock.
3. **Asking for less can lose a point.** `series S: concentration 100 uM, factor 4, points 7, volume 5 mL, tolerance 4%` is wholly met. With `volume 2.5 mL`, S7 is NOT MET, though the same steps would do.
4. **A check sample can share an intermediate with its curve.** With `series S: concentration 1 uM, factor 2, points 4, volume 200 uL, tolerance 8%` and `target QC: concentration 300 nM, volume 200 uL, tolerance 8%`, all five come from intermediate 1. A slip in making that tube moves them all alike, so QC wouldn't show it.
5. **The order can count on less than any pipette can be set to.** With `on hand 5.3 uL` and `target A: concentration 1 uM, volume 500 uL, tolerance 3.5%`, the steps draw up to 20.2 µL and one vial is ordered, which gives 20 µL. The rest depends on carrying over 0.3 µL, and the smallest pipette starts at 2 µL.
6. **A vial is assumed to have room for any amount.** `target A: concentration 5 mM, volume 1400 uL, tolerance 5%` takes one stroke of 712 µL from stock that's sold by 25 µL, so some 36 vials have to be pooled in one. The sheet doesn't warn of it.
7. **The largest pipette's strokes have no limit.** With P20 as the only pipette, `target A: concentration 10 uM, volume 10 mL, tolerance 5%` is met with 510 strokes of diluent.
