#!/usr/bin/env python3
"""Opens, folds, slows, edits, exports and saves slides that are covered in channels or wells."""
import os
import time

from mixer import MARK_ALL, barely_diffusing, inlet, line, outlet, read_slide, run, slide_of, start
from mixer import wait_for, write_slide


def mesh(spacing):
    """Returns a mesh of the widest and narrowest channels, at the highest pressure."""
    across = [line((0, y), (149, y), 400 if y % 3 else 10) for y in range(0, 50, spacing)]
    down = [line((x, 0), (x, 49), 400 if x % 7 else 10) for x in range(0, 150, spacing)]
    wells = [inlet(0, 0, 100, 10000), inlet(0, 49, 0, 10000), outlet(149, 0, 30)]
    return slide_of(across + down, wells)


def faint_mesh():
    """Returns a mesh whose flows fade to nothing, so that rounding strands some."""
    slide = mesh(1)
    for each in slide["lines"]:
        each["width"] = 10
    slide["wells"] = [inlet(0, 0, 100, 0.1), outlet(0, 49, 30), outlet(0, 2, 30)]
    return slide


def count_in_export(text):
    with open("channels.svg") as drawing:
        return drawing.read().count(text)


for name, slide, zigzags in [("full", mesh(1), 0), ("open", mesh(8), 1), ("faint", faint_mesh(), 0)]:
    write_slide(slide)
    started = time.monotonic()
    run(MARK_ALL + b"z\x1bo\rtteq")
    print(f"the {name} mesh took {time.monotonic() - started:.1f} s")
    saved = read_slide()
    assert len(saved["zigzags"]) == zigzags
    assert len(saved["wells"]) == count_in_export("<circle") == 4


def draining_mesh(last_column):
    """Returns a full mesh on the left, whose sample and water leave by one channel on the right."""
    lines = [line((0, y), (last_column, y), 100) for y in range(50)]
    lines += [line((x, 0), (x, 49), 100) for x in range(last_column + 1)]
    lines += [line((last_column, 25), (149, 25), 100)]
    wells = [inlet(0, 0, 100, 10000), inlet(0, 49, 0, 10000), outlet(149, 25, 30)]
    return barely_diffusing(slide_of(lines, wells, gap=0))


# The cursor is on that last channel. Half a slide of room is the most work for f, and three cells
# are too little to show in the spread.
for last_column, zigzags in [(75, 1), (145, 0)]:
    write_slide(draining_mesh(last_column))
    started = time.monotonic()
    run(MARK_ALL + b"mhKKKKkkkkfsvvvvttq")
    print(f"mixing {last_column} columns of mesh took {time.monotonic() - started:.1f} s")
    assert len(read_slide()["zigzags"]) == zigzags

# Every cell has a well of the largest size.
slide = mesh(1)
slide["wells"] = [inlet(0, y, 2 * y) for y in range(50)]
slide["wells"] += [outlet(x, y, 30) for x in range(1, 150) for y in range(50)]
write_slide(slide)
started = time.monotonic()
run(b"p3\r" + MARK_ALL + b"zeq")
print(f"a slide full of large wells took {time.monotonic() - started:.1f} s")
assert read_slide()["well_diameter"] == 3
assert count_in_export("r='1500'") == 150 * 50

# No well reaches anything, so e has to look at every one.
for diameter, spacing in [(0.5, 1), (3, 6)]:
    slide = {**mesh(1), "well_diameter": diameter}
    slide["wells"] = [outlet(x, y, 30) for x in range(0, 150, spacing) for y in range(0, 50, spacing)]
    write_slide(slide)
    started = time.monotonic()
    child, terminal = start()
    wait_for(terminal, b"pen up")
    os.write(terminal, b"e")
    wait_for(terminal, b"Exported to channels.svg.")
    os.close(terminal)
    os.waitpid(child, 0)
    print(f"exporting {len(slide['wells'])} wells took {time.monotonic() - started:.1f} s")
