# Reviews

## 2027-01-09, at a648ecd
**No bug found.** Everything below went through the built program.

### What was tried
- About 580 random slides, with up to twelve steps each of `z`, `f`, `s`, `g`, `p`, drawing, erasing and undo, reopening and exporting after every step. A separately written model checked the gap (from large wells too), the marked area, the export, that `z` came closer, that `f` added the least, and that `s` took the highest step (up to 20 mbar).
- On 130 of those, the table of junctions and wells (1,639 rows) and every shaded cell, against that model.
- `p` with 22 odd answers, a well in a corner, no colors, and terminals from 1 by 1 to 400 by 100.
- Files that were empty, cut short, doubled, misspelled or out of range, reached through links, deleted or replaced in use, or open twice. An export onto the slide's own file, a missing folder, Ctrl-C in a question, and a closed terminal.
- Meshes that cover the slide, 1,752 zigzags, and a gradient tree with nine outlets. The slowest press took about 3 s.
- `s` with and without an unconnected mesh that makes it sample. It overlooked nothing, though only nine of those slides had a step that would do.

### For the owner to decide
README.md or NOTES.md allows each of these, but each could hurt a user. The worst come first. The tee has channels 2,12 → 60,12 → 60,38 → 2,38 and 60,25 → 90,25, all 100 µm wide, with inlets of 20 mbar (100% at 2,12 and water at 2,38) and an outlet at 90,25.

1. **A well over another channel gives no warning.** On the tee at 3.0 mm, draw 91,20 → 91,30, with an inlet of 100% and 50 mbar at the top and an outlet at the bottom. The tee's outlet still shows 50.0%, and `e` says only "Exported". On the real slide, pure sample pours into that outlet's hole. The ticket accepts the figures. Should the screen or `e` point out such a well?
2. **Unmixed liquid that divides at a pushed-back inlet isn't flagged.** On the tee with D at 400, erase the outlet, go on from 90,25 to an outlet at 149,25 at 10 µm, and put a water inlet of 1 mbar at 62,25. There 72.416 nL/s arrives at ±48.7, and only 0.012 goes on, so the outlet could get nearly any blend. It shows 50.0% without UNMIXED, and `s` says "Nothing is unmixed." The inlet does say BACKFLOW. Should its hole count as a branch of a split?
3. **Work can be lost once another program touches the file.** Change the file from outside, edit the slide, and close the terminal: the screen said "Not saved", but the only copy is printed to a terminal that's gone. Or delete the file while it's open, and press `q` with no edit: the exit code is 0, nothing is said, and the slide is gone. Should it save a copy under another name?
4. **UNMIXED can be out of sight.** On the tee with D at 400, replace the outlet with six, on branches from 65,25, 70,25 … 90,25 down to row 35. The panel lists five and "…". The sixth is fed through unmixed splits, but it has no red block, and its row in the table says 50.0% and ±0.0. It says UNMIXED only with the cursor on it. Five pushed-back inlets hide every outlet in the same way. Should the table have the flag?
5. **`z` says that nothing would help where it didn't try everything.** On 2 of 94 slides that it could improve, it took a pair of zigzags. With an unconnected mesh added, to pass 200 channels, it said "No zigzag in the marked area would bring the blends closer." Should it say that it tried no pairs?
6. **A well at the edge runs off the exported page.** An inlet of 3.0 mm at 0,0 is a whole circle in the file, but it passes the page's top and left by 1.25 mm, so a viewer or a cutter may crop it. Should the page grow?
7. **A trickle can swamp an arrival time.** Draw 2,2 → 6,2 at 400 µm, from an inlet of 1 mbar to an outlet. Add a bypass 3,2 → 3,40 → 5,40 → 5,2, at 400 µm but for 10 µm on its first, last and bottom two links. The outlet shows 3.97 s, though 99.97% of its liquid arrives in 0.21 s. Is the mean still the figure that's wanted?
8. **Folding first can lock the wells' size.** After README.md's walk through the example, `p` refuses 1.6, and even 0.9, without saying which zigzag is in the way. Setting 1.6 first works, and meets both targets. This is the open question in NOTES.md.

## 2027-01-09, at 65939b1
**Three bugs found,** by looking where the review above didn't. Each was seen in the built program. The tee is the one above.

### Bugs, worst first
1. **The export shortens a narrow part of a channel, so the etched slide gives another blend.**
   - Input: draw the tee at 400 µm. With the pen at 10 µm, draw over 20,12 → 21,12 and 20,38 → 23,38, to make two necks. Press `e`.
   - Right answer: necks of 500 and 1,500 µm in the drawing. README.md says that the export is at true size, and the outlet's 74.2% is worked out from those lengths. Nothing there or in NOTES.md says that they differ.
   - What it did: the black shape has necks of 100 and 1,100 µm, since each wide part's square end covers 200 µm of the neck. By the same physics, that shape gives 89.5%. There's no warning. Milder necks are off too: with 200 µm channels and necks of 20 µm, two and six cells long, the screen says 69.9% and the shape gives 71.6%. (The shape was measured from the SVG's points, widths and line caps, as no viewer was at hand.)
2. **`z` panics on a slide with two closed loops that have no well.**
   - Input: start with `--example`, and type these in turn, where ␣ is Space and ⏎ is Enter.
     - `JJJjjjLlll␣JJjjLLKKkkHH␣` draws a loop from 10,20 to 20,32.
     - `i⏎100⏎JJjjLLi⏎⏎HHo35⏎` gives it two inlets and an outlet.
     - `mHKKkkz` folds a zigzag on its left side.
     - `LxJJjjxLLx` erases those three wells.
     - `HHKKKk␣ljhk␣` draws a small loop from 10,16 to 11,17.
     - `z`
   - Right answer: "No zigzag in the marked area would bring the blends closer." It says that without the small loop, and neither loop carries any flow.
   - What it did: "A bug stopped the last change", and on quitting, `Panic at src/rates.stet:189 "pressures and widths are bounded"`. The slide is unchanged. Few slides will hit this: a second loop of six links panicked too, but those of eight, ten and twelve didn't.
3. **After that panic, the slide can stop being saved for the rest of the session.**
   - Input: as in 2, but for the last `z`, wait two seconds and type `p1.6⏎zu` in one burst. Then draw a line, and quit. It takes an edit just before the panic and another just after, with no timed save between them. That burst failed 10 times in 10, and never with a wait of 1.2 s before the `u`.
   - Right answer: the edits are saved (NOTES.md, rule 6), since no other program touched the file.
   - What it did: it says `Not saved: "chip.json": it has changed since it was read` from then on. The file gets no later edit, and `q` prints the slide and exits with 1.

### What else was tried
- 400 sessions of random keys on overlapping loops, with function keys, pasted text, the tables, the questions and resizing mixed in. None panicked, and each exported the same drawing after reopening.
- 32 odd answers to `i`, `o`, `g` and `d`.
- SIGKILL a second after an edit, with a question, the keys or the tables open, or a key held down. Four other signals, and a closed terminal with SIGHUP ignored. No edit was lost.
- File names that are very long, not UTF-8 or have control characters, a private file, and a folder that's renamed in use. Exports to a folder, a pipe and a hard link to the slide. `TERM` unset or dumb.
- `z` on meshes of far more than 200 channels that have room for zigzags. The slowest, with half of the slide solid mesh, took 10.5 s.

### For the owner to decide
These come on top of the eight above.

9. **An export replaces another slide's file without a word.** Run with `chip.json --export other.json`, where other.json holds a slide, and press `e`. That slide is gone. Should `e` refuse to replace a file that isn't an SVG?
10. **A channel of one link between two junctions can't be picked.** Draw 2,4 → 20,4 and 2,5 → 20,5, and join them by 10,4 → 10,5. The cursor's panel never describes that link, and it has no arrow, so its direction is named only in the table. `X` refuses it, and `x` cuts the long channel too. Should there be a way to pick it?
