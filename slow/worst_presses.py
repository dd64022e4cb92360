#!/usr/bin/env python3
"""Checks that z, f and s take under five seconds on the hardest slides of up to 200 channels.

This measures time with little to spare, so run it alone, in an empty folder, with the built
program's path in PROGRAM.
"""
import os
import random
import sys

sys.path.append(os.path.join(os.path.dirname(__file__), "..", "test"))
from mixer import knot, line, outlet, press_f, press_s, press_z, serpentine
from mixer import unmixed_knot, unmixed_serpentine


def drawn(rng, has_large_wells=False):
    """Returns a knot whose box has any mix of zigzags, dry outlets and empty room."""
    gap = rng.choice([0, 0, 0, 1, 1, 2, 5, 10, 20])
    slide = knot(gap, rng.choice([2, 10, 20]))
    rows = range(gap + 2, rng.choice([0, 12, 25, 48 - gap]), gap + 2)
    slide["lines"] += [line((7, y), (147, y), 100) for y in rows]
    for turn, y in enumerate(rows[1:]):
        x = 7 if turn % 2 else 147
        slide["lines"].append(line((x, y - gap - 2), (x, y), 100))
    tooth_spacing = (gap + 1) * rng.choice([2, 3, 10])
    slide["zigzags"] = [
        {"start": {"x": x, "y": y}, "axis": "horizontal", "pitch": gap + 1, "swings": [-1]}
        for y in rows
        for x in range(gap + 9, 145 - 2 * gap, tooth_spacing)
    ]
    overhang = 3 if has_large_wells else 0
    below = range((rows[-1] if rows else 0) + gap + 1 + overhang, 49)
    slide["wells"] += [outlet(x, y, 30) for x in range(7, rng.choice([7, 7, 70])) for y in below]
    return {**slide, "well_diameter": 3} if has_large_wells else slide


# No zigzag changes these slides' blends, so each press tries all that it can.
press_z(knot(0, 20), "the knot")
press_z(serpentine(0, 2, 2), "the serpentine")
for seed in range(60):
    press_z(drawn(random.Random(seed)), f"slide {seed}")

press_f(unmixed_serpentine(0, 2, 2), "the serpentine", 0, 2)
press_s(unmixed_serpentine(0, 2, 2), "the serpentine")
for seed in range(60):
    slide = unmixed_knot(drawn(random.Random(seed)))
    press_f(slide, f"slide {seed}", 149, 0)
    press_s(slide, f"slide {seed}")

# Each search for room has to keep clear of all the cells that the wells take up.
for seed in range(60):
    slide = drawn(random.Random(seed), has_large_wells=True)
    press_z(slide, f"slide {seed} with large wells")
    press_f(unmixed_knot(slide), f"slide {seed} with large wells", 149, 0)
