#!/usr/bin/env python3
"""Checks that no press of z, f or s takes five seconds, on slides of up to 200 channels."""
from mixer import inlet, knot, line, outlet, press_f, press_s, press_z, serpentine, slide_of
from mixer import unmixed_knot, unmixed_serpentine


def mesh():
    across = [line((10, y), (130, y), 100) for y in range(4, 45, 5)]
    down = [line((x, 4), (x, 44), 100) for x in range(10, 131, 15)]
    wells = [inlet(10, 4, 100), inlet(10, 44, 0), outlet(130, 4, 70), outlet(130, 44, 45)]
    return slide_of(across + down, wells)


# The last press is the one that has to look for a pair, and finds none.
slide, presses = mesh(), 0
while (folded := press_z(slide, "the mesh")) != slide:
    slide, presses = folded, presses + 1
print(f"the mesh took {presses} presses")
assert presses > 0

# slow/worst_presses.py has harder ones.
press_z(knot(1, 20), "the knot")
press_z(serpentine(1, 3, 4), "the serpentine")

# f tries every length. No step mixes these slides, so s tries all that it can.
for name, slide, cursor in [
    ("the knot", unmixed_knot(knot(1, 20)), (149, 0)),
    ("the serpentine", unmixed_serpentine(0, 4, 2), (0, 2)),
]:
    assert press_f(slide, name, *cursor)["zigzags"][-1]["is_for_mixing"]
    assert press_s(slide, name) == slide

# Of this slide's 100,000 steps, only the lowest two mix.
slowed = press_s(unmixed_serpentine(0, 48, 2), "one long channel")
assert [each["well"]["inlet"]["pressure"] for each in slowed["wells"][:2]] == [0.2, 0.2]
