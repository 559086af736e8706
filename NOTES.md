# Notes

## Open questions
There are none.

## Rules that must always hold
1. I'm never told to set a pipette to a volume that it can't be set to.
2. No tube overflows, even if every stroke delivers too much.
3. No tube is asked for more than it holds, even if it was filled short and every stroke takes too much.
4. The real concentration in each tube is inside the range that's printed for it.
5. A target is marked met only if its whole range is within tolerance, and I get all the volume that I asked for after all that's drawn from it, even if it was filled short and every stroke takes too much.
6. My stock doesn't run out. What I can pipette out of my open vial and those that I order covers all that the steps can draw, and ordering one vial fewer wouldn't.
7. Listing a pipette that's larger than all my others never loses a target that was met by itself with at most fifty strokes for each liquid.
8. My check samples stay independent. Nothing is ever drawn from a target line's standard, and dye that has been in a series' standard reaches no standard outside that series.
9. Compared with typing every point as a target line, using series never loses a target, and draws no more stock if the same targets are met.
10. What I have on hand changes only the STOCK section, and never the steps, the targets that are met or the exit code.
11. Having more on hand never makes the order larger.
12. No standard takes stock when one ordinary step from a spare intermediate would make it.
13. Every target that I list is on the sheet, or the request is refused.
14. A target line, with the intermediates that only it uses, never takes more stock than it does by itself, or than the recipe found for it straight from the stock.

## Other rules

### Reading the request
- A number is refused, and never rounded, if it's finer than 0.001 nL, 0.0001%, 10⁻¹⁸ M or g/L, or 10⁻¹⁵x, or above 1,000 L, 100%, 10,000 M or g/L, or 10,000,000x.
- Zeros at the end of a number's decimal places don't count, so `points 8.0` is 8.
- A request is refused if two lines of one kind share a name, if a pipette's error is as large as its lowest setting, or if a tube's dead volume is as large as its capacity.

### The bench
- A pipette's steps count from the bottom of its range, so 0.5 to 10 µL in steps of 0.2 µL gives 0.5, 0.7, 0.9 and so on.
- A pipette's error is a hard limit, in either direction. Errors never cancel: every stroke may be off by its whole error, the same way.
- Each liquid goes in at one setting, in as few strokes as its pipette allows.
- There's no limit on tubes of any size, or on diluent.

### Planning a standard
- A target that's stronger than the stock's label is met by undiluted stock if that's within its tolerance.
- A standard is made at up to twice the volume that's needed. More is made only if that saves stock, or if no other way is found, or in a series if it saves a tube or work elsewhere.
- A standard goes in the smallest tube that suits its recipe, and "the volume that's needed" includes the least dead volume of any tube that holds it, and all that's drawn from it. A larger tube is used if it saves enough liquid.
- Target lines are planned from the weakest to the strongest. Of two with the same concentration, the tighter is planned first, then the larger, and then it goes by name.
- A target line's usual plan is the one that's found with all the pipettes and the usual limit of strokes. It takes as few new intermediates as can be found, and then the chain of them that takes the least stock. The standard's own recipe is a balance of little liquid, few strokes, a narrow range and a small tube, even where it's made straight from the stock, so it needn't take strictly the least stock.
- Other plans are looked for with fifty strokes, and without the larger pipettes. They're tried from the shortest run of strokes up, and each replaces the plan so far only if it at least halves the stock, even with more intermediates. A suggested tolerance may need one of them.

### Planning a series
- A series is planned as a whole, to save stock, and its points are made as target lines unless that finds a better plan. It needn't take strictly the least stock. One more tube has to save about 13% of it, and one more stroke about 1%. For equal stock, it takes fewer tubes, even at many more strokes.
- One more met point is worth any amount of stock.
- An intermediate whose dye hasn't been in a standard may be shared by any series and target lines.
- An unmet point's suggested tolerance is the one that it would get as a target line, so its series may manage a tighter one.

### Using spare liquid (rule 12)
- A standard also takes stock through intermediates that only it uses.
- An ordinary step keeps to the usual limit of strokes, and leaves every other step as it is. Later steps aren't reworked, so a point stays on the stock if moving it would put a later point out of tolerance.
- If an intermediate can't serve them all, the standards that take the most stock come first.
- Volumes that differ by less than one part in 100,000 count as the same step.

### The sheet
- The steps make the intermediates first, and then the standards in the request's order. But an intermediate whose dye has been in a standard comes just before the first standard that needs it. Intermediates are numbered in the order of the steps.
- TREE appears whenever a tube is made from another.
- STOCK says that the dead volume is "in each vial" whenever more than one vial is used, counting the open one if it holds more than its dead volume.
- Ranges are printed to four significant digits, rounded outward, with more if four would seem to pass the tolerance. Settings are printed exactly.
