# Tiny Channel Mixer

Draw hair-thin channels on a plastic slide, in a terminal, and see the direction, flow, travel time and blend in each. Mark an area, and it folds zigzags there to bring the outlets toward their target blends. It also shows whether the streams have mixed, and can fold or slow them until they have.

    stet build
    tmp/main chip.json --example    # start a new file from an example
    tmp/main chip.json              # carry on, or start from a bare slide

In the example, both outlets get 50%, and want 40% and 68%. Type `Km` to mark a corner, `LLLLLLJJjj` to reach the opposite one, and `z` twice. Then `e` exports the paths at true size to channels.svg, or to the file that `--export` names. The slide is saved as you work. If that fails when the program ends, or another program has changed or deleted its file, the slide goes to rescued-1.json in the current folder, or the next number that's free.

| Key | What it does |
|-|-|
| Arrows or `h j k l` | Move a cell, or five with Shift |
| Space | Lower or lift the pen |
| `w`, `W` | Set the pen's width, and give it to the channel at the cursor |
| `i`, `o` | Add or change an inlet, or an outlet and its target |
| `p` | Set the diameter of every inlet and outlet, from 0.4 to 3.0 mm |
| `m`, `z`, `g` | Mark a corner, fold a zigzag, and set the gap that zigzags keep |
| `d` | Set the sample's diffusivity, and the largest spread allowed |
| `f`, `s` | Fold the channel at the cursor in the marked area, or slow the inlets, until the streams mix |
| `x`, `u` | Erase, and undo |
| `v`, `t` | Change the labels, and show tables |
| `?`, `q` | List every key, and quit |

Each `z` makes the one change that helps most, or if none does, two that help together. It can still stop short where it would take three at once, or a pair that it didn't try: it samples the pairs unless there are few, and tries none on a slide of more than 200 channels.

Inlets and outlets are wells, which start 0.4 mm across. Make them fit your tubing with `p`. The export has them at that size, and from 0.6 mm the cells that they take up are shaded. **A well joins a channel only at its own cell,** and lengths are measured from there. A real hole opens any channel that it covers, and the figures don't allow for that. So `e` warns if a well's circle overlaps another's, or if the well takes up a cell of a channel that isn't joined to its own cell under the hole, even its own channel on the way back. **A junction under a well's hole isn't checked:** channels that meet there count as joined to the well, though the real hole takes the junction's place.

Zigzags keep their gap from all of a well's cells, so set the size before you fold: `p` refuses one that would come too close to a zigzag.

In the export, black is what's etched, and a channel changes its width at the middle of the cell where you drew the change. The figures measure every length between the cells' middles. **A narrow channel that leaves a wide one's side really starts at that one's wall,** so it's shorter than the figures take it to be, by up to 200 µm at each such end.

The liquid is modeled as water in steady laminar flow through rectangular channels. Outlets are open to the air. Blends are worked out as if the liquid mixed completely at each junction.

Real streams run side by side until diffusion evens them out. Give the sample's diffusivity with `d` to see each stream's spread, such as ±25.4, which is how uneven it is in percentage points. **Spread is an estimate:** it allows only for diffusion across a channel's width, at the slowest rate, and not for which side each stream is on. A red block marks a split or an outlet whose spread is over your limit. An outlet says UNMIXED if it's such a place or is fed through one, and then its blend can't be trusted.

`f` adds the least length that brings one channel within the limit, which may move the blends. `z` can then bring them back, and leaves that zigzag alone. `s` keeps the blends, and lowers the pressures instead. It tries every step of 0.1 mbar unless the pressure is high or the slide is large. Then it samples them, most closely where the streams begin to mix, and may overlook one that would do.

An arrival time is the mean time from the inlets, weighted by flow, and it counts flows that are too small to show. So a trickle through a long channel can make it much longer than most of the liquid takes.

## What's proved
The proofs cover rules that the figures and the slide obey. They don't show that a figure has the right value, that the drawing is traced into the right channels, that a key makes the edit it should, or that the screen and the export show the result. Those are only tested.

These are about the flow:

- The flow into each junction equals the flow out. The table has the same figure under In and Out. That this figure is the junction's total is only tested.
- Each flow and blend is rounded to the nearest last digit. A junction's flows, up to four, then still add up to within one in that digit. That the cursor's panel lists a junction's own flows is only tested.
- No blend is stronger than the strongest inlet or weaker than the weakest, even after rounding. Merging two streams keeps the amount of sample, but for rounding. That the right streams are merged is only tested.
- Nothing flows in a dead end, even one that branches or has loops. A dead end is any group of channels that meets the other channels, inlets and outlets at one place at most.
- Each inlet has the pressure that it was given, and each outlet has none.
- The editor's flow is always the one that's worked out from its current slide.
- A spread is given just where a blend is, and only if the sample has a diffusivity.
- The places that count as unmixed are exactly the outlets and splits whose spread is over the limit. A split is where liquid leaves by two or more channels, with flows large enough to show. The hole of an inlet that liquid is pushed back into doesn't count as a channel.
- An outlet is flagged UNMIXED if it's such a place, or if flows large enough to show lead to it from one. That no other outlet is flagged is only tested.
- Setting the sample with `d` changes no channel, inlet or outlet, and no pressure, flow, blend or arrival time. That it keeps the wells' size is only tested.
- Setting the wells' size changes no flow, time, blend or spread.

These are about the slide itself:

- A well takes up exactly the cells that its circle reaches into, and touching an edge doesn't count. That the circle has the size that you set is only tested.
- The search for a well that reaches another channel or well finds one exactly when there is one, and takes the topmost, and of those the leftmost. That `e` then warns of it, and that the circles have the size that you set, is only tested.
- After any edit, each zigzag keeps the gap from every cell that an inlet or outlet takes up, and from everything etched but its own path and its leads. The leads are just the straight links that carry its two ends out of the gap. The path and the leads are always etched. The spacing of a zigzag's own turns is only tested.
- All that a fold etches counts as a zigzag, so the gap applies to it. When you erase a channel, a zigzag loses its gap only if all of it is erased. That it still counts as a zigzag after other edits, and has the teeth that were planned, is only tested.
- Etching, placing an inlet or outlet, and setting the wells' size are refused only if they'd reach into the gap around a zigzag or around the stretch that it replaced. Erasing links is refused only for a zigzag's path or leads. Such a refusal leaves the slide as it was.
- A fold, by `z` or `f`, changes no inlet, no outlet, and neither their size nor the gap.
- `s` changes no channel, no zigzag, and not the gap, the sample or the wells' size. Scaling the pressures keeps their proportions, to the nearest 0.1 mbar with halves up. That `s` scales them from the highest one, and does nothing else to the inlets and outlets, is only tested.

## What's checked as it runs
No result gets past these checks, but that the code passes them is only tested.

- Flows are worked out from the pressures, and then nudged so that the junctions balance exactly. No flow is nudged by more than 0.000003 nL/s times the number of junctions, tips, inlets and outlets. Otherwise it stops with an internal error.
- A fold, by `z` or `f`, changes no link outside the marked area. Otherwise it stops with an internal error, and the slide stays as it was.
- A fold by `z` is dropped unless it lowers the sum of the squared errors of the blends on the screen. Pairing each target with its outlet's blend is only tested.
- `z` changes no zigzag that's marked as `f`'s. Otherwise it stops with an internal error. That `f` marks them, and that the file keeps the mark, is only tested.
- A spread never grows along a channel. Otherwise it stops with an internal error.
- A fold by `f` is dropped unless it lowers the channel's spread, and stops or reverses no flow that shows. That each channel is compared with itself, before and after, is only tested.
- `s` takes a step only if it leaves nothing unmixed, no outlet newly dry, and no outlet's blend moved by more than 0.1.

## What's only tested
- Tracing the drawing into channels, their volumes, and their resistances (against published values).
- The values of the pressures, flows, blends, times and spreads, and the tables' rows (against a cell-by-cell model, apart from the spread column, which has examples).
- The screen, including that arrows point downstream and that dead ends show no flow.
- Finding room for a zigzag, and choosing the best one (against trying every length) or the best two (against drawing every pair, on small slides).
- That `f` adds the least (against drawing every change), and that `s` takes the highest step (against drawing every step, on small slides).
- That channels with no well never stop `z`, `f` or `s`.
- How long a press of `z`, `f` or `s` takes.
- Undo, saving and the rescued copy (with simulated bugs, signals, crashes, power losses and failing disks), and the export (its black against a rectangle for each link).
