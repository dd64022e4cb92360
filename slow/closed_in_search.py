#!/usr/bin/env python3
"""Closes the terminal during a long press of z, on a slide whose file was deleted.

This keeps every core busy, which would upset the gate's timings. Run it as worst_presses.py says.
"""
import os
import signal
import sys
import time

sys.path.append(os.path.join(os.path.dirname(__file__), "..", "test"))
from mixer import MARK_ALL, inlet, line, outlet, read_slide, slide_of, start, wait_for, write_slide

# The left half is solid mesh, which is slow to solve, and the right has room for many zigzags.
lines = [line((0, y), (149 if y % 4 == 2 else 75, y), 100) for y in range(50)]
lines += [line((x, 0), (x, 49), 100) for x in range(76)]
lines += [line((x, 2), (x, 46), 100) for x in range(79, 150, 4)]
wells = [inlet(0, 0, 100), inlet(0, 49, 0), outlet(149, 2, 30), outlet(149, 46, 30)]
write_slide(slide_of(lines, wells, gap=0))

child, terminal = start()
wait_for(terminal, b"pen up")
os.write(terminal, MARK_ALL + b"m?")
wait_for(terminal, b"Quit.")
os.remove("chip.json")
os.write(terminal, b"?z")
time.sleep(1)
os.close(terminal)
closed = time.monotonic()

assert os.waitstatus_to_exitcode(os.waitpid(child, 0)[1]) == -signal.SIGHUP
print(f"it ended {time.monotonic() - closed:.1f} s after the terminal closed")
assert read_slide("rescued-1.json")["wells"] == wells
