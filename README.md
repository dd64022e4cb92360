# Tiny Channel Mixer

This terminal program helps you design a plastic slide whose hair-thin channels mix a sample with water. You draw the channels, and give each inlet a pressure and a concentration. It shows the direction, flow, travel time and blend in every channel, and folds zigzags in an area that you mark, to bring the outlets toward their target blends. It can also show whether the streams have really mixed, and fold or slow them until they have. When the design is ready, it exports the channel paths as an SVG drawing at true size.

## Try the example
Build the program, and start a new file from the example. The file mustn't exist yet.

    stet build
    tmp/main chip.json --example

Both outlets get 50% of sample, and they want 40% and 68%.

1. Type `Km` to mark one corner of an area.
2. Type `LLLLLLJJjj` to move to the opposite corner.
3. Press `z` twice. Each press folds a zigzag, and then both outlets say "on target".
4. Press `e` to export the drawing to channels.svg, and `q` to quit.

To carry on with that slide, run `tmp/main chip.json`. If the file doesn't exist, you start from a bare slide.

## Keys
| Key | What it does |
|-|-|
| Arrows or `h j k l` | Move a cell, or five with Shift |
| `n` | Go to the next inlet or outlet |
| Space | Lower or lift the pen |
| `w`, `W` | Set the pen's width, and give it to the channel at the cursor |
| `i`, `o` | Add or change an inlet, or an outlet and its target |
| `p` | Set the diameter of every inlet and outlet, from 0.4 to 3.0 mm |
| `m`, `z`, `g` | Mark a corner, fold a zigzag, and set the gap that zigzags keep |
| `d` | Set the sample's diffusivity, and the largest spread allowed |
| `f`, `s` | Fold the channel at the cursor in the marked area, or slow the inlets, until the streams mix |
| `x`, `X` | Erase what's at the cursor, or its whole channel |
| `u`, `r` | Undo and redo |
| `v`, `t` | Change the labels, and show tables |
| `e` | Export the drawing |
| `?`, `q` | List every key, and quit |

## Designing a slide
**Wells.** Inlets and outlets are wells, which start 0.4 mm across. Make them fit your tubing with `p`. From 0.6 mm, the cells that they take up are shaded. Set the size before you fold, because zigzags keep their gap from all of those cells, and `p` refuses a size that would come too close to one.

**Meeting the targets.** Each `z` makes the one change to a zigzag that helps the blends most. If no change helps alone, it makes the best two that it finds to help together.

**Mixing.** Real streams run side by side until diffusion evens them out. Give the sample's diffusivity with `d` to see each stream's spread, such as ±25.4, which is how uneven it is in percentage points. A red block marks a split or an outlet whose spread is over your limit. An outlet says UNMIXED if it's such a place or is fed through one, and then its blend can't be trusted. There are two ways to mend that:

- `f` adds the least length that brings one channel within the limit, which may move the blends. `z` can then bring them back. It looks only at blends, and leaves `f`'s zigzag alone.
- `s` keeps the blends to within 0.1, and lowers the pressures instead. The highest comes down in steps of 0.1 mbar, and the others keep their proportion to it.

**Saving.** The slide is saved as you work. If the last save fails, or another program has changed or deleted the file, the slide is rescued when the program ends. It goes to rescued-1.json in the current folder, or to the next number that's free.

**Exporting.** `e` writes channels.svg, or the file that you name with `--export FILE`, and replaces the last export. Black is what's etched. The wells have the size that you set, and a channel changes its width at the middle of the cell where you drew the change.

## Limits
The figures come from a model, which differs from a real slide in these ways:

- The liquid is modeled as water in steady laminar flow through rectangular channels, and outlets are open to the air. Blends are worked out as if the liquid mixed completely at each junction.
- Spread is an estimate. It allows only for diffusion across a channel's width, at the slowest rate, and not for which side each stream is on.
- Unmixed liquid that divides at a pushed-back inlet isn't flagged, because that inlet's hole doesn't count as a branch of a split.
- An arrival time is the mean time from the inlets, weighted by flow, and it counts flows that are too small to show. So a trickle through a long channel can make it much longer than most of the liquid takes.
- Every length is measured between the cells' middles. A narrow channel that leaves a wide one's side really starts at that one's wall, so it's shorter than the figures take it to be, by up to 200 µm at each such end.
- A well joins a channel only at its own cell, and lengths are measured from there. A real hole opens any channel that it covers, and the figures don't allow for that. So `e` warns if a well's circle overlaps another's, or if the well takes up a cell of a channel that isn't joined to its own cell under the hole, even its own channel on the way back.
- A junction under a well's hole isn't checked. Channels that meet there count as joined to the well, though the real hole takes the junction's place.

The searches don't try everything:

- `z` can stop short where it would take three changes at once, or a pair that it didn't try. It samples the pairs unless there are few, and tries none on a slide of more than 200 channels.
- `s` tries every step of 0.1 mbar unless the pressure is high or the slide is large. Then it samples them, most closely where the streams begin to mix, and may overlook one that would do.

Take care with these as you edit and export:

- The cursor can't pick a channel of one link between two junctions, so look for it in the table.
- `--export` replaces any file but the slide's own.
- A well at the slide's edge runs off the exported page.

## What's proved
The proofs cover rules that the figures and the slide obey, for every slide. They don't show that a figure has the right value, or that the keys, the screen and the export use it rightly. "What's only tested" lists those jobs.

These are about the flow:

- The flow into each junction equals the flow out, and the table has the same figure under In and Out.
- Each flow and blend is rounded to the nearest last digit. A junction's flows, up to four, then still add up to within one in that digit.
- No blend is stronger than the strongest inlet or weaker than the weakest, even after rounding. Merging two streams keeps the amount of sample, but for rounding.
- Nothing flows in a dead end, even one that branches or has loops. A dead end is any group of channels that meets the other channels, inlets and outlets at one place at most.
- Each inlet has the pressure that it was given, and each outlet has none.
- The editor's flow is always the one that's worked out from its current slide.
- A spread is given just where a blend is, and only if the sample has a diffusivity.
- The places that count as unmixed are exactly the outlets and splits whose spread is over the limit. A split is where liquid leaves by two or more channels, with flows large enough to show.
- An outlet is flagged UNMIXED if it's such a place, or if flows large enough to show lead to it from one.
- Setting the sample with `d` changes no channel, inlet or outlet, and no pressure, flow, blend or arrival time.
- Setting the wells' size changes no flow, time, blend or spread.

These are about the slide itself:

- A well takes up exactly the cells that its circle reaches into, and touching an edge doesn't count.
- The search for a well that reaches another channel or well finds one exactly when there is one. It takes the topmost, and of those the leftmost.
- After any edit, each zigzag keeps the gap from every cell that a well takes up, and from everything etched but its own path and its leads. The leads are just the straight links that carry its two ends out of the gap. The path and the leads are always etched.
- All that a fold etches counts as a zigzag, so the gap applies to it. When you erase a channel, a zigzag loses its gap only if all of it is erased.
- Etching, placing a well and setting the wells' size are refused only if they'd reach into the gap around a zigzag or around the stretch that it replaced. Erasing links is refused only for a zigzag's path or leads. Such a refusal leaves the slide as it was.
- A fold, by `z` or `f`, changes no inlet, no outlet, and neither their size nor the gap.
- `s` changes no channel, no zigzag, and not the gap, the sample or the wells' size. Scaling the pressures keeps their proportions, to the nearest 0.1 mbar with halves up.

## What's checked as it runs
No result gets past these checks, but that the code passes them is only tested.

The program stops with an internal error unless these hold, and a fold that's stopped leaves the slide as it was:

- When flows are nudged so that the junctions balance exactly, none moves by more than 0.000003 nL/s times the number of junctions, tips, inlets and outlets.
- A spread never grows along a channel.
- A fold, by `z` or `f`, changes no link outside the marked area.
- `z` changes no zigzag that's marked as `f`'s.

A search drops what it has found unless these hold:

- A fold by `z` lowers the sum of the squared errors of the blends on the screen.
- A fold by `f` lowers the channel's spread, and stops or reverses no flow that shows.
- A step of `s` leaves nothing unmixed, no outlet newly dry, and no outlet's blend moved by more than 0.1.

## What's only tested
- **The channels.** Tests check that the drawing is traced into the right channels, with the right volumes. Their resistances are compared with published values.
- **The figures.** The pressures, flows, blends, times and spreads, and the tables' rows, are compared with a cell-by-cell model, apart from the spread column, which has examples. So it's only tested that the right streams are merged, and that the figure under In and Out is the junction's total.
- **The screen.** Tests check that arrows point downstream, that dead ends show no flow, that the cursor's panel lists a junction's own flows, and that no outlet says UNMIXED without cause.
- **The edits.** Tests check that each key makes the edit that it should, that undo takes it back, that the wells' circles have the size that you set, and that `d` keeps that size.
- **The zigzags.** Tests check the search for room, the spacing of a zigzag's own turns, that it has the teeth that were planned, and that it still counts as a zigzag after other edits.
- **`z`.** Its best change is compared with trying every length, and its best two with drawing every pair, on small slides. Pairing each target with its outlet's blend is only tested.
- **`f`.** What it adds is compared with drawing every change. Tests check that it compares each channel with itself before and after, that it marks its zigzags, and that the file keeps the mark.
- **`s`.** Its step is compared with drawing every step, on small slides. Tests check that it scales the pressures from the highest one, and does nothing else to the inlets and outlets.
- **All three searches.** Tests check how long a press takes, and that channels with no well never stop one.
- **Saving.** Saving and the rescued copy are tested with simulated bugs, signals, crashes, power losses and failing disks.
- **The export.** Its black is compared with a rectangle for each link. Tests check that `e` warns of the well that the search finds.
