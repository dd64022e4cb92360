# Notes

## Rules that must always hold
1. What flows into a junction flows out of it. The figures on the screen add up, to within one in their last digit.
2. No blend is stronger than the strongest inlet, or weaker than the weakest.
3. Nothing flows in a dead end.
4. A zigzag always keeps the required number of empty cells from other channels, even one that was folded in the same press, and from every cell that an inlet or outlet takes up. So `p` refuses a size that would bring a well into that gap.
5. A press of `z` either brings the blends closer to their targets or changes nothing, and it changes nothing outside the marked area.
6. My design isn't lost, whatever stops a change or touches its file: saving carries on, a refused edit changes nothing, and a saved slide opens as I left it.
7. An outlet says UNMIXED whenever it, or any split that feeds it, is over the limit.
8. Spread never grows along a channel, and `d` changes no flow, time or blend.
9. `f` keeps the gap, and changes nothing outside the marked area.
10. `s` leaves nothing unmixed, or changes nothing.
11. The export and the screen show every well at the size that I set.
12. Setting the wells' size changes no flow, time, blend or spread.
13. A change of width is exported where I drew it.
14. `e` warns exactly when a well reaches another channel or well.
15. Channels that no well is joined to never stop `z`, `f` or `s`.

## Other rules
- The slide is 75 by 25 mm, with cells of 0.5 mm, and is etched 50 µm deep. A channel is 10 to 400 µm wide, and an inlet has 0 to 10,000 mbar.
- Lines that share a cell are joined. Lines in neighboring cells aren't.
- The gap counts empty cells, diagonally too, and starts at 1. A new zigzag's own turns keep it too, but a gap that's raised later doesn't apply between them, even if `z` shortens the zigzag.
- A channel is refused inside a zigzag's gap, and so is an inlet or an outlet that would take up any cell there. So is a larger gap, or a larger size of well, that would leave a zigzag too close. `z` and `f` keep the gap from every cell that a well takes up, even on the well's own channel.
- A zigzag stands on a straight stretch of one width inside the area, with a straight lead of the gap plus one link at each end. Erasing any of that unfolds it first.
- Closer means a lower sum of the outlets' squared errors, so one outlet may get worse while the others gain more.
- Each `z` makes the one change that helps most: a new zigzag, or a new length for one that's wholly in the area, or its removal. Length comes in steps of 1 mm, so a target may be missed slightly.
- Where no one change helps, `z` makes the best two that it finds to help together. They're one step for undo and redo, and the message gives their net length, which is "Folded in 0.0 mm" if they cancel.
- The same slide and area always give the same fold. On a slide of up to 200 channels, a press takes under five seconds.
- On a larger slide, `z` samples the lengths to save time, and may overlook the best one.
- A flow under 0.0005 nL/s shows as none, with no direction, blend or travel time.
- Only a flow under 0.0000005 nL/s is left out of an arrival time.
- An inlet that liquid is pushed back into is flagged, and adds no sample.
- The panel of wells has five rows. It lists such inlets first, then outlets, then other inlets, and always has the well at the cursor. If some outlets don't fit, those that say UNMIXED get the rows.
- The slide is saved within a second of showing a change, before `z`, `f`, `s` or Ctrl-Z, and on exit. A file that another program has changed isn't overwritten.
- If another program deletes or replaces the file, there's no warning until the next change, which can't be saved, or the exit.
- On any exit, with or without an edit, a slide that can't be saved, or whose file another program has changed or deleted, is copied to rescued-1.json in the current folder, or the first higher number that's free. Standard error names the copy, and the exit code is 1 unless a signal ended the program. The slide is printed only if the copy fails too. In no other case is there a copy.
- After a signal, a press of `z`, `f` or `s` that's under way finishes first. The program has five minutes for that and the last save.
- The copy replaces no file, and never takes the slide's own name, even if that file was deleted. A file counts as changed if its contents differ, if it can't be read any more, or if another program made it after this one started without it.
- In the export, each link is black at its own width, from the middle of one cell to the middle of the next. It passes the middle only at a tip, by half its width, and at a bend or a junction, as far as the far wall of the widest link at right angles to it.
- An export replaces the last one, but never the slide's own file. A slide that has no file yet is saved first.

### The wells' size
- `p` asks for the diameter of every inlet and outlet, including later ones (0.4 to 3.0 mm, in steps of 0.1). It's saved, and is one step for undo. New slides, the example and older files have 0.4.
- The export has a whole circle of that diameter for each well, centered on its cell, even where that passes the slide's edge.
- A well takes up every cell that its circle reaches into. Touching a cell's edge doesn't count.
- From 0.6 mm, where a well outgrows its own cell, those cells are shaded and dotted. Channels, symbols, labels, the marked area's edge and the cursor show on the shading, and the cursor's panel doesn't call it bare plastic.
- A well may reach over the slide's edge, into another well, or over any channel but a zigzag. It joins a channel only at its own cell, and lengths are measured from there.
- A well reaches another channel if it takes up a cell of one that isn't joined to its own cell by links with both ends in cells that it takes up. It reaches another well if their circles overlap, and touching doesn't count. `e` then writes the same file, but warns, and names the topmost such well, and of those the leftmost. No edit is refused for it, and no figure changes.

### Spread
- `d` asks for the sample's diffusivity D (1 to 10,000 µm²/s, whole, or `none`), and after a number, for the largest spread allowed (0.1 to 50, in steps of 0.1, at first 1.0). Both are saved, and undo as one step. `none` keeps the limit for next time.
- New slides, the example and older files have `none`. Then no spread shows, `v` skips that view, and `f` and `s` only say to press `d`.
- Spread is in percentage points, shown like ±25.4, and only where a blend shows. Both tables, the cursor's panel and a view of `v` give it, for a channel at its far end.
- What an inlet feeds in has no spread. Where streams meet, the spread squared is the mean, weighted by flow, of each stream's spread² + (its blend − the merged blend)². Each channel that leaves starts with that, and each length of width w, passed in time t, multiplies it by exp(−π²Dt/w²).
- A place is unmixed if its spread, as shown, is over the limit, and it's an outlet or liquid leaves it by two or more channels whose flows show. The hole of a pushed-back inlet isn't a channel. Such a place stands out on the slide, and the cursor's panel says UNMIXED there.
- In the panel of wells, an outlet says UNMIXED if it's unmixed, or if flows that show lead to it from an unmixed place. The word shows in full at 80 columns, and takes the arrival time's place if the line wouldn't fit.

### Folding and slowing to mix
- `f` lengthens the channel at the cursor by one change in the marked area: a new zigzag, or more length for one that's wholly inside. It adds the least that brings the channel's spread within the limit, or failing that, the least that shows the lowest spread. Blends may move. The message gives the length added and the new spread.
- `f` never stops or reverses a flow that shows, in a channel or through a well's hole. So it won't push back an inlet that's partway along a channel.
- If the channel is still, already within the limit or can't be improved, `f` changes nothing, and says which.
- Where a new zigzag would do as well as a longer one, `f` adds a new one. One that it lengthens is folded afresh, with today's gap between its turns, and may move along its stretch. The cursor stays where it is, even if the channel no longer passes there.
- `z` looks only at blends, and never changes a zigzag that `f` made or lengthened, even after reopening. Erasing one works as usual.
- `s` lowers the highest inlet's pressure in steps of 0.1 mbar, but never to 0. The others keep their proportion to it, rounded to the nearest 0.1, halves up. It takes the highest step that it finds to leave nothing unmixed, no outlet newly dry, and no outlet's blend moved by more than 0.1 on the screen. The message gives the new highest pressure.
- If nothing is unmixed, `s` says so. If it finds no such step, it changes nothing, and names the unmixed place with the largest spread.
- `f` and `s` are each one step for undo, and take under five seconds on a slide of up to 200 channels.
