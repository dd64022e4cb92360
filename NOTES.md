# Notes

## Rules that must always hold
1. What flows into a junction flows out of it. The figures on the screen add up, to within one in their last digit.
2. No blend is stronger than the strongest inlet, or weaker than the weakest.
3. Nothing flows in a dead end.
4. A zigzag keeps the required number of empty cells from other channels, even one that was folded in the same press, and from every cell that a well takes up, even on its own channel. A channel, a well, a size of well or a gap that would break this is refused.
5. `z` and `f` change nothing outside the marked area.
6. `z` brings the blends closer to their targets, or changes nothing.
7. `s` leaves nothing unmixed, or changes nothing.
8. Channels that no well is joined to never stop `z`, `f` or `s`.
9. An outlet says UNMIXED whenever it, or any split that feeds it, is over the limit.
10. Spread never grows along a channel.
11. Neither `d` nor `p` changes a flow, a time or a blend, and `p` changes no spread.
12. The export and the screen show every well at the size that I set, and a change of width is exported where I drew it.
13. `e` warns exactly when a well reaches another channel or well.
14. My design isn't lost, whatever stops a change or touches its file: saving carries on, a refused edit changes nothing, and a saved slide opens as I left it.

## Other rules

### The slide and its figures
- The slide is 75 by 25 mm, with cells of 0.5 mm, and is etched 50 µm deep. A channel is 10 to 400 µm wide, and an inlet has 0 to 10,000 mbar.
- Lines that share a cell are joined. Lines in neighboring cells aren't.
- A flow under 0.0005 nL/s shows as none, with no direction, blend or travel time. Only one under 0.0000005 nL/s is left out of an arrival time.
- An inlet that liquid is pushed back into is flagged, and adds no sample.
- The panel of wells has five rows. It lists such inlets first, then outlets, then other inlets, and always has the well at the cursor. If some outlets don't fit, those that say UNMIXED get the rows.
- Each use of `d`, `p`, `z`, `f` or `s` is one step for undo and redo. What `d` and `p` set is saved with the slide.

### Wells
- The diameter goes in steps of 0.1 mm, and applies to later wells too. A file that gives none has 0.4.
- A well takes up every cell that its circle reaches into. Touching a cell's edge doesn't count.
- The shading of those cells is dotted too. Channels, symbols, labels, the marked area's edge and the cursor show on it, and the cursor's panel doesn't call it bare plastic.
- A well may reach over the slide's edge, into another well, or over any channel but a zigzag.
- A well reaches another channel if it takes up a cell of one that isn't joined to its own cell by links with both ends in cells that it takes up. It reaches another well if their circles overlap, and touching doesn't count. `e` still exports, and its warning names the topmost such well, and of those the leftmost.

### Zigzags
- The gap counts empty cells, diagonally too, and starts at 1. A zigzag's own turns keep the gap that it was folded with. One that's raised later doesn't apply between them, even if `z` shortens the zigzag.
- A zigzag stands on a straight stretch of one width inside the area, with a straight lead of the gap plus one link at each end. Erasing any of that unfolds it first.
- A change is a new zigzag, or a new length for one that's wholly in the area, or its removal. Length comes in steps of 1 mm, so a target may be missed slightly.
- For `z`, closer means a lower sum of the outlets' squared errors, so one outlet may get worse while the others gain more.
- After two changes, `z` gives their net length, which is "Folded in 0.0 mm" if they cancel.
- The same slide and area always give the same fold.
- On a slide of up to 200 channels, a press of `z`, `f` or `s` takes under five seconds. On a larger one, `z` samples the lengths to save time, and may overlook the best one.

### Spread
- `d` asks for the sample's diffusivity D (1 to 10,000 µm²/s, whole, or `none`), and after a number, for the largest spread allowed (0.1 to 50, in steps of 0.1, at first 1.0). `none` keeps the limit for next time.
- New slides, the example and a file that gives no diffusivity have `none`. Then no spread shows, `v` skips that view, and `f` and `s` only say to press `d`.
- A spread shows only where a blend does. Both tables, the cursor's panel and a view of `v` give it, for a channel at its far end.
- What an inlet feeds in has no spread. Where streams meet, the spread squared is the mean, weighted by flow, of each stream's spread² + (its blend − the merged blend)². Each channel that leaves starts with that, and each length of width w, passed in time t, multiplies it by exp(−π²Dt/w²).
- It's the spread as shown that's compared with the limit. At an unmixed place, the cursor's panel says UNMIXED.
- In the panel of wells, UNMIXED shows in full at 80 columns, and takes the arrival time's place if the line wouldn't fit.

### Folding and slowing to mix
- `f` makes one change that lengthens the channel at the cursor. If none brings the spread within the limit, it adds the least that shows the lowest spread. The message gives the length added and the new spread.
- `f` never stops or reverses a flow that shows, in a channel or through a well's hole. So it won't push back an inlet that's partway along a channel.
- If the channel is still, already within the limit or can't be improved, `f` changes nothing, and says which.
- Where a new zigzag would do as well as a longer one, `f` adds a new one. One that it lengthens is folded afresh, with today's gap between its turns, and may move along its stretch, away from the cursor.
- A zigzag that `f` made or lengthened counts as `f`'s, even after reopening.
- `s` takes the highest pressure that it finds to do, and never 0. The message gives that pressure.
- If nothing is unmixed, `s` says so. If it finds no pressure that will do, it names the unmixed place with the largest spread.

### Files
- The slide is saved within a second of showing a change, before `z`, `f`, `s` or Ctrl-Z, and on exit. One that has no file yet is saved before an export too.
- A file that another program has changed isn't overwritten, and there's no warning until the next change, which can't be saved, or the exit. It counts as changed if it's gone, if its contents differ, if it can't be read any more, or if another program made it after this one started without it.
- A rescued copy is made on any exit, with or without an edit, but only if the slide can't be saved or its file has changed. It replaces no file, and never takes the slide's own name, even if that file was deleted. Standard error names it, and the exit code is 1 unless a signal ended the program. The slide is printed only if the copy fails too.
- After a signal, a press of `z`, `f` or `s` that's under way finishes first. The program has five minutes for that and the last save.
- In the export, each link is black at its own width, from the middle of one cell to the middle of the next. It passes the middle only at a tip, by half its width, and at a bend or a junction, as far as the far wall of the widest link at right angles to it. Each well is a whole circle, centered on its cell.
