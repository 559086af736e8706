# Notes

## Open questions
- **Should a standard that can't be kept within tolerance be made anyway?** SPEC.md doesn't say. The stock is expensive, so such a target is marked not met, gets no steps and adds nothing to the order.
- **Where do a pipette's steps start?** They're counted from the bottom of its range, so 0.5 to 10 µL in steps of 0.2 µL gives 0.5, 0.7, 0.9 and so on.
- **Is a pipette's error a limit or a standard deviation?** A guarantee needs a limit, so it's taken as the most that any one stroke can be off, in either direction.

## Rules that must always hold
1. I'm never told to set a pipette to a volume that it can't be set to.
2. No tube overflows, even if every stroke delivers too much.
3. No tube is asked for more than it holds, even if it was filled short and every stroke takes too much.
4. The real concentration in each tube is inside the range that's printed for it.
5. A target is marked met only if its whole range is within tolerance, and I get all the volume that I asked for.
6. The stock that I order doesn't run out.
