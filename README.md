# Tiny Channel Mixer

Draw hair-thin channels on a plastic slide, in a terminal, and see the direction, flow, travel time and blend in each. Mark an area, and it folds zigzags there to bring the outlets toward their target blends.

    stet build
    tmp/main chip.json --example    # start a new file from an example
    tmp/main chip.json              # carry on, or start from a bare slide

In the example, both outlets get 50%, and want 40% and 68%. Type `Km` to mark a corner, `LLLLLLJJjj` to reach the opposite one, and `z` twice. Then `e` exports the paths at true size to channels.svg, or to the file that `--export` names. The slide is saved as you work.

| Key | What it does |
|-|-|
| Arrows or `h j k l` | Move a cell, or five with Shift |
| Space | Lower or lift the pen |
| `w`, `W` | Set the pen's width, and give it to the channel at the cursor |
| `i`, `o` | Add or change an inlet, or an outlet and its target |
| `m`, `z`, `g` | Mark a corner, fold a zigzag, and set the gap that zigzags keep |
| `x`, `u` | Erase, and undo |
| `v`, `t` | Change the labels, and show tables |
| `?`, `q` | List every key, and quit |

The liquid is modeled as water in steady laminar flow through rectangular channels. It mixes completely at each junction, and outlets are open to the air.

## What's proved
- The flow into each junction equals the flow out. Rounded for the screen, up to four such flows still add up to within one in the last digit.
- No blend is stronger than the strongest inlet or weaker than the weakest, even after rounding.
- A channel carries nothing if one end has no inlet or outlet and no other flowing channel. That covers dead ends that branch. Those with a loop in them are only tested.
- After any edit, each zigzag keeps the gap from every inlet and outlet, and from everything etched but itself and its straight leads. That those leads belong to its own channel is only tested.
- A refusal to etch, to erase or to place an inlet or outlet leaves the slide as it was.

## What's checked or tested
Each fold is checked as it's made, and is dropped unless the blends on the screen get closer to their targets overall.

The rest is only tested: tracing the drawing into channels, resistances (against published values), pressures (against a cell-by-cell model), the values of blends and times, folding only inside the marked area, the screen, saving (with simulated crashes) and the export.
