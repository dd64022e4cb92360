# Notes

## Open questions
None.

## Rules that must always hold
1. What flows into a junction flows out of it. The figures on the screen add up, to within one in their last digit.
2. No blend is stronger than the strongest inlet, or weaker than the weakest.
3. Nothing flows in a dead end.
4. A zigzag always keeps the required number of empty cells from other channels, inlets and outlets, even from one that was folded in the same press.
5. A press of `z` either brings the blends closer to their targets or changes nothing, and it changes nothing outside the marked area.
6. My design isn't lost: a refused edit changes nothing, and a saved slide opens as I left it.

## Other rules
- The slide is 75 by 25 mm, with cells of 0.5 mm, and is etched 50 µm deep. A channel is 10 to 400 µm wide, and an inlet has 0 to 10,000 mbar.
- Lines that share a cell are joined. Lines in neighboring cells aren't.
- The gap counts empty cells, diagonally too, and starts at 1. A new zigzag's own turns keep it too, but a gap that's raised later doesn't apply between them, even if `z` shortens the zigzag.
- A channel, an inlet or an outlet is refused inside a zigzag's gap, and so is a larger gap that a zigzag wouldn't keep.
- A zigzag stands on a straight stretch of one width inside the area, with a straight lead of the gap plus one link at each end. Erasing any of that unfolds it first.
- Closer means a lower sum of the outlets' squared errors, so one outlet may get worse while the others gain more.
- Each `z` makes the one change that helps most: a new zigzag, or a new length for one that's wholly in the area, or its removal. Length comes in steps of 1 mm, so a target may be missed slightly.
- Where no one change helps, `z` makes the best two that it finds to help together. They're one step for undo and redo, and the message gives their net length, which is "Folded in 0.0 mm" if they cancel.
- The same slide and area always give the same fold. On a slide of up to 200 channels, a press takes under five seconds.
- On a larger slide, `z` samples the lengths to save time, and may overlook the best one.
- A flow under 0.0005 nL/s shows as none, with no direction, blend or travel time.
- Only a flow under 0.0000005 nL/s is left out of an arrival time.
- An inlet that liquid is pushed back into is flagged, and adds no sample.
- The panel of wells has five rows. It lists such inlets first, then outlets, then other inlets, and always has the well at the cursor.
- The slide is saved within a second of showing a change, before a fold or Ctrl-Z, and on exit. A file that another program has changed isn't overwritten. A slide that can't be saved on exit is printed, and the exit code is 1.
- If another program deletes or replaces the file, there's no warning until the next change, which can't be saved.
- An export replaces the last one, but never the slide's own file. A slide that has no file yet is saved first.
