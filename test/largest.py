#!/usr/bin/env python3
"""Opens, folds, edits, exports and saves slides that are covered in channels."""
import json
import time

from mixer import line, run


def mesh(spacing):
    """Returns a mesh of the widest and narrowest channels, at the highest pressure."""
    across = [line((0, y), (149, y), 400 if y % 3 else 10) for y in range(0, 50, spacing)]
    down = [line((x, 0), (x, 49), 400 if x % 7 else 10) for x in range(0, 150, spacing)]
    wells = [
        {"cell": {"x": 0, "y": 0}, "well": {"inlet": {"pressure": 10000, "concentration": 100}}},
        {"cell": {"x": 0, "y": 49}, "well": {"inlet": {"pressure": 10000, "concentration": 0}}},
        {"cell": {"x": 149, "y": 0}, "well": {"outlet": {"target": 30}}},
    ]
    return {"gap": 1, "lines": across + down, "wells": wells, "zigzags": []}


def faint_mesh():
    """Returns a mesh whose flows fade to nothing, so that rounding strands some."""
    slide = mesh(1)
    for each in slide["lines"]:
        each["width"] = 10
    slide["wells"][0]["well"]["inlet"]["pressure"] = 0.1
    slide["wells"][1]["well"] = {"outlet": {"target": 30}}
    slide["wells"][2]["cell"] = {"x": 0, "y": 2}
    return slide


for name, slide, zigzags in [("full", mesh(1), 0), ("open", mesh(8), 1), ("faint", faint_mesh(), 0)]:
    with open("chip.json", "w") as file:
        json.dump(slide, file)
    started = time.monotonic()
    run(b"HKm" + b"L" * 30 + b"J" * 10 + b"z\x1bo\rtteq")
    print(f"the {name} mesh took {time.monotonic() - started:.1f} s")
    with open("chip.json") as file, open("channels.svg") as drawing:
        saved = json.load(file)
        assert len(saved["zigzags"]) == zigzags
        assert len(saved["wells"]) == drawing.read().count("<circle") == 4
