# Notes

## Open questions
- **How big is a slide?** The spec gives no sizes. It's a standard 75 by 25 mm slide with cells of 0.5 mm, etched 50 µm deep. A channel is 10 to 400 µm wide, so that two in neighboring cells never touch, and an inlet has 0 to 10,000 mbar.
- **Does "always keep" cover later edits?** It's taken to. A channel, an inlet or an outlet is refused inside a zigzag's gap, and so is a larger gap that a zigzag wouldn't keep.
- **Which target does folding approach, if several outlets have one?** All of them: it lowers the sum of their squared errors, so one outlet may get worse while the others gain more.
- **In what format are the paths exported?** As SVG, at true size.

## Rules that must always hold
1. What flows into a junction flows out of it. The figures on the screen add up, to within one in their last digit.
2. No blend is stronger than the strongest inlet, or weaker than the weakest.
3. Nothing flows in a dead end.
4. A zigzag always keeps the required number of empty cells from other channels, inlets and outlets.
5. Folding stays inside the marked area, and never leaves the blends further from their targets.
6. My design isn't lost: a refused edit changes nothing, and a saved slide opens as I left it.
