# Notes

## Open questions
- **Should rule 13 also rework the tubes that are made from a point?** For now it doesn't. A point stays on the stock if taking it from an intermediate would put a later point out of tolerance, even where other steps for that later point would mend it.

## Rules that must always hold
1. I'm never told to set a pipette to a volume that it can't be set to.
2. No tube overflows, even if every stroke delivers too much.
3. No tube is asked for more than it holds, even if it was filled short and every stroke takes too much.
4. The real concentration in each tube is inside the range that's printed for it.
5. A target is marked met only if its whole range is within tolerance, and I get all the volume that I asked for.
6. My stock doesn't run out. What I can pipette out of my open vial and those that I order covers all that the steps can draw, and ordering one vial fewer wouldn't.
7. Listing a pipette that's larger than all my others never loses a target that was met by itself with at most fifty strokes for each liquid.
8. I get a met standard's whole volume after all that's drawn from it, even if it was filled short and every stroke takes too much.
9. Dye that has been in a standard reaches no standard outside its series, so that my check samples stay independent.
10. Compared with typing every point as a target line, using series never loses a target, and draws no more stock if the same targets are met.
11. What I have on hand changes only the STOCK section, and never the steps, the targets that are met or the exit code.
12. Having more on hand never makes the order larger.
13. No standard takes stock when one ordinary step from a spare intermediate would make it.
14. Every target that I list is on the sheet, or the request is refused.
15. A target line, with the intermediates that only it uses, never takes more stock than the recipe found for it straight from the stock.

## Other rules
- A target that can't be kept within tolerance isn't made. It gets no steps, and adds nothing to the order.
- A pipette's steps count from the bottom of its range, so 0.5 to 10 µL in steps of 0.2 µL gives 0.5, 0.7, 0.9 and so on.
- A pipette's error is a hard limit, in either direction. Errors never cancel: every stroke may be off by its whole error, the same way.
- Target lines are planned from the weakest to the strongest. Each one's usual plan takes as few new intermediates as can be found, and then the chain of them that takes the least stock. The standard's own recipe is a balance of little liquid, few strokes, a narrow range and a small tube, even where it's made straight from the stock, so it needn't take strictly the least stock.
- Of two targets with the same concentration, the tighter is planned first, then the larger, and then it goes by name. So swapping two target lines never changes the stock that's drawn.
- The search needn't be exhaustive. But when all my pipettes are fixed, any target that can be met through one intermediate, with at most ten strokes for each liquid, is met.
- In rule 13, a standard also takes stock through intermediates that only it uses. An ordinary step keeps to the usual limit of strokes, and leaves every other step as it is, so all that's made from a point has to be met still. If an intermediate can't serve them all, the standards that take the most stock come first. Volumes that differ by less than one part in 100,000 count as the same step.
- Nothing is ever drawn from a target line's standard.
- A standard is made at up to twice the volume that's needed. More is made only if that saves stock, or if no other way is found, or in a series if it saves a tube or work elsewhere.
- A target line, with the intermediates that only it uses, takes no more stock among others than by itself.
- A target that's met by itself is also met among others, and so is one that's given the suggested tolerance. One that's met only through another target's intermediate can be lost when that target changes.
- Each liquid goes in with one pipette at one setting, in as few strokes as that pipette allows.
- Ten strokes for one liquid is the usual limit. Any pipette may make up to fifty, where that meets a target that would otherwise be unmet, or at least halves the stock of its own target or series. The largest pipette has no limit.
- A target line's usual plan is the one that's found with all the pipettes and the usual limit. Others are looked for with fifty strokes, and without the larger pipettes. They're tried from the shortest run of strokes up, and each replaces the plan so far only if it at least halves the stock, even with more intermediates. A suggested tolerance may need one of them.
- A standard goes in the smallest tube that suits its recipe, and "the volume that's needed" includes the least dead volume of any tube that holds it, and all that's drawn from it. A larger tube is used if it saves enough liquid. The order of the tube lines doesn't matter.
- A series' standard may be made from any earlier standard of that series, directly or through intermediates.
- A series is planned as a whole, to save stock. It needn't take strictly the least, and doesn't add tubes or many strokes to save a few percent. For equal stock, it takes fewer tubes, even at many more strokes. One more tube has to save about 13% of the stock, and one more stroke about 1%.
- In a request with more than six series of 24 points, or 24 of twelve, a series is searched more coarsely if all its points are met as target lines. That can take a few percent more stock, and brings a 384-well plate within about ten seconds.
- One more met point is worth any amount of stock.
- A series' points are made as target lines unless a better plan is found. An intermediate whose dye hasn't been in a standard may be shared by any series and target lines.
- An unmet point's suggested tolerance is the one that it would get as a target line, so its series may manage a tighter one.
- The steps make the intermediates first, and then the standards in the request's order. But an intermediate whose dye has been in a standard comes just before the first standard that needs it. Intermediates are numbered in the order of the steps.
- TREE appears whenever a tube is made from another. "Usable volume" is what's left after all draws.
- STOCK says that the dead volume is "in each vial" whenever more than one vial is used, counting the open one if it holds more than its dead volume.
- There's no limit on tubes of any size, or on diluent.
- A target that's stronger than the stock's label is met by undiluted stock if that's within its tolerance.
- Ranges are printed to four significant digits, rounded outward, with more if four would seem to pass the tolerance. Settings are printed exactly.
- A number is refused, and never rounded, if it's finer than 0.001 nL, 0.0001%, 10⁻¹⁸ M or g/L, or 10⁻¹⁵x, or above 1,000 L, 100%, 10,000 M or g/L, or 10,000,000x.
- Zeros at the end of a number's decimal places don't count, so `points 8.0` is 8.
- A request is refused if two lines of one kind share a name, if a pipette's error is as large as its lowest setting, or if a tube's dead volume is as large as its capacity.
